// What a construction's objects and steps are called.
import ../rules/construction { Construction }
import ../rules/figure { Figure, choose }
import ../rules/geometry { crossings }
import ../rules/recipe { Id, Side }

// Points are run together, as in "AB", unless a longer name would make that hard to read.
pub fn points(construction: Construction, ids: [Id]) -> Text {
  names = ids.map(id => construction.steps[id].name)
  names.join(if names.all(name => name.char_count() == 1) { "" } else { "–" })
}

// A circle is called by its center and its radius.
pub fn title(construction: Construction, id: Id) -> Text {
  match construction.steps[id].recipe {
    :line(from, to) => "line {points(construction, [from, to])}"
    :ray(from, to) => "ray {points(construction, [from, to])}"
    :segment(from, to) => "segment {points(construction, [from, to])}"
    :circle(center, from, to) => {
      "circle ({construction.steps[center].name}, {points(construction, [from, to])})"
    }
    else => construction.steps[id].name
  }
}

pub fn describe(construction: Construction, id: Id) -> Text {
  match construction.steps[id].recipe {
    :free(_) => "Free point"
    :rider(curve, _) => "Slides on {title(construction, curve)}"
    :crossing(one, other, branch) => {
      besides = match branch {
        :away_from(known) => ", away from {title(construction, known)}"
        :toward(known) => ", nearer to {title(construction, known)}"
        :on(Side { from, to, marker, is_same }) => {
          (line, name) = (points(construction, [from, to]), title(construction, marker))
          if is_same {
            ", on the same side of {line} as {name}"
          } else {
            ", on the other side of {line} from {name}"
          }
        }
        :first | :second => ""
      }

      "Where {title(construction, one)} meets {title(construction, other)}{besides}"
    }
    :line(from, to) => "Line {points(construction, [from, to])}"
    :ray(from, to) => "Ray {points(construction, [from, to])}"
    :segment(from, to) => "Segment {points(construction, [from, to])}"
    :circle(center, from, to) => {
      "Circle about {title(construction, center)}, radius {points(construction, [from, to])}"
    }
  }
}

// Why a step is undefined, if it is.
pub fn absence(construction: Construction, figure: Figure, id: Id) -> Text? {
  :undefined(cause) = figure.shapes[id] else return none
  if cause != id {
    return "Undefined: it depends on {title(construction, cause)}"
  }

  match construction.steps[id].recipe {
    :crossing(one, other, branch) => match crossings(
      try figure.curve(one),
      try figure.curve(other),
    ) {
      none => "Undefined: they don't cross"
      some(pair) if choose(pair, branch, figure.shapes) is none =>
        "Undefined: no single crossing is on that side"
      else => "Undefined: it's past an end"
    }
    :rider(_, _) => "Undefined: it's past an end"
    else => "Undefined: its points coincide"
  }
}

// A sentence on all that's missing from the figure, if anything is.
pub fn losses(construction: Construction, figure: Figure) -> Text? {
  var vanished = List<Text>(), dependents = 0
  for id, shape in figure.shapes {
    :undefined(cause) = shape else continue
    if cause == id { vanished.push(title(construction, id)) } else { dependents += 1 }
  }

  if vanished.is_empty() { return none }
  rest = if dependents == 0 {
    ""
  } else {
    ", and {dependents.with_noun("dependent object", "dependent objects")}"
  }

  "Vanished for now: {vanished.join(", ")}{rest}."
}
