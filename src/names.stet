// Ids, conditions and column names are compared as a person would read them. Text that's pasted
// from a web page or a PDF often has invisible characters and unusual spaces.
import unicode

// Two names have the same key if they differ only in case, spacing or invisible characters.
pub fn key(name: Str) -> Text {
  var visible = ""
  for c in name.chars {
    if not unicode.is_default_ignorable(c) { visible.push_char(c) }
  }

  unicode.name_key(unicode.words(visible).join(" "))
}

pub fn is_blank(text: Str) -> Bool { text.chars.all(is_blank_char) }

pub fn is_blank_char(c: Char) -> Bool { c.is_space() or unicode.is_default_ignorable(c) }
