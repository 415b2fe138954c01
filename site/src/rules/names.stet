// The names of points.
import ./construction { Construction }

// In characters.
pub const longest_name = 12

const alphabet = "ABCDEFGHIJKLMNOPQRSTUVWXYZ"

// The first name that's free, out of A to Z, then A1 to Z1, and so on.
pub fn next_name(construction: Construction) -> Text {
  claim not construction.has_name(result)

  var round = 0
  loop {
    for letter in alphabet.chars {
      name = if round == 0 { "{letter}" } else { "{letter}{round}" }
      if not construction.has_name(name) { return name }
    }

    round += 1
  }
}
