// Tells whether two objects are built in the same way, even on different sheets.
import codec
import sha256
import ./construction { Construction }
import ./dependence { bases_of }
import ./recipe { Id, Side }

// This leaves out names, hiding, positions, the steps that the object isn't built on, and the order
// in which curves were drawn or their points picked, unless it turns a ray round. The `givens` are
// points that can't stand in for each other. Fingerprints are saved, so the way they're made
// mustn't change.
pub fn fingerprint(construction: Construction, object: Id, givens: [Id]) -> Text {
  steps = construction.steps[..object + 1]
  needed = bases_of(construction, [object])
  var prints = List<Text>.filled(steps.size, ""), placed = Map<Text, Int>()
  for id, step in steps {
    if not needed.has(id) { continue }
    var outline = if givens.find(id) is some(place) {
      "given {place}"
    } else {
      outline_of(construction, id, prints)
    }

    // Two points that are placed in the same way still move apart.
    if step.recipe.is_movable() {
      edit count = placed.get_or_insert(outline, 0)
      count += 1
      outline.add(" #{count}")
    }

    prints[id] = codec.hex(sha256.sha256(outline))
  }

  prints[object]
}

// How one step is made from its parents, whose fingerprints are in `prints`.
fn outline_of(construction: Construction, id: Id, prints: [Text]) -> Text {
  match construction.steps[id].recipe {
    :free(_) => "free"
    :rider(curve, _) => "on {prints[curve]}"
    :line(from, to) => "line {pair(prints[from], prints[to])}"
    :ray(from, to) => "ray {prints[from]} {prints[to]}"
    :segment(from, to) => "segment {pair(prints[from], prints[to])}"
    :circle(center, from, to) => "circle {prints[center]} {pair(prints[from], prints[to])}"
    :crossing(one, other, branch) => {
      side = match branch {
        :away_from(known) => "away from {prints[known]}"
        :toward(known) => "toward {prints[known]}"
        :on(Side { from, to, marker, is_same }) => {
          "side {pair(prints[from], prints[to])} {prints[marker]} {is_same}"
        }
        :first | :second => "{(branch == :first) != is_flipped(construction, one, other, prints)}"
      }

      "crossing {pair(prints[one], prints[other])} {side}"
    }
  }
}

fn pair(one: Str, other: Str) -> Text {
  if one <= other { "{one} {other}" } else { "{other} {one}" }
}

// Whether the sorting in `pair` swaps the first crossing of these curves with the second.
fn is_flipped(construction: Construction, one: Id, other: Id, prints: [Text]) -> Bool {
  lines = [one, other].filter(curve => construction.sort_of(curve) == :line)
  match lines.flat_map(line => construction.steps[line].recipe.parents())[..] {
    [] => prints[one] > prints[other]
    [from, to] => prints[from] > prints[to]
    else => false
  }
}
