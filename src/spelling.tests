// Draws the ways in which one name can arrive when it's typed or pasted.
import random
import unicode

fn char_with(property: Str, edit rng: random.Rng) -> Char {
  ranges = unicode.property_ranges(property) else panic("it's a Unicode property")
  at = 2 * rng.below(ranges.size / 2)
  Char.of(u32(rng.between(ranges[at], ranges[at + 1]))) else panic("it's a character")
}

fn invisible(edit rng: random.Rng) -> Text {
  if rng.chance(0.3) { "{char_with("Default_Ignorable_Code_Point", edit rng)}" } else { "" }
}

// Returns text, which may be empty, that shows nothing but space.
pub fn blank(edit rng: random.Rng) -> Text {
  var text = invisible(edit rng)
  for _ in 0..rng.below(3) {
    text.add("{char_with("White_Space", edit rng)}{invisible(edit rng)}")
  }

  text
}

// Returns text that a person would read as `name`. Its case, its spacing, its invisible characters
// and the way that its accents are encoded may all differ. It never begins with a line break, since
// such a cell is refused as a ditto mark.
pub fn respelled(name: Str, edit rng: random.Rng) -> Text {
  var text = blank(edit rng).replace("\n", " ").replace("\r", " ")
  letters = if rng.chance(0.5) { unicode.nfd(name) } else { unicode.nfc(name) }
  for letter in letters.chars {
    if letter == ' ' {
      text.add("{char_with("White_Space", edit rng)}{blank(edit rng)}")
    } else {
      text.push_char(if rng.chance(0.5) { unicode.upper_char(letter) } else { letter })
      text.add(invisible(edit rng))
    }
  }

  text + blank(edit rng)
}
