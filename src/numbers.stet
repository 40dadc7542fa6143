// When two part numbers, or two section numbers, count as the same.
import unicode

// Numbers have the same key if they differ only in case, in invisible characters, in their kind of
// dash, or in the kind or length of a run of spaces.
pub fn number_key(number: Str) -> Text {
  var plain = ""
  for c in number.chars {
    if is_blank(c) {
      plain.push(' ')
    } else if is_dash(c) {
      plain.push('-')
    } else if not is_invisible(c) {
      plain.push_char(c)
    }
  }

  unicode.name_key(unicode.words(plain).join(" "))
}

// Saving trims a number, so that alone doesn't change one that an earlier release saved.
pub fn is_new_number(saved: Str?, number: Str) -> Bool {
  not (saved is some(it) and unicode.trim(it) == unicode.trim(number))
}

// Unicode doesn't count an empty Braille cell as a space, but it's drawn as one.
fn is_blank(c: Char) -> Bool { c.is_space() or c == '\u{2800}' }

// The others are a hyphen bullet and two minus signs.
fn is_dash(c: Char) -> Bool {
  unicode.category(c) is :dash_punctuation or c is '\u{2043}' | '\u{2212}' | '\u{2D7}'
}

// The last is what's left of a picture in text that's pasted from a document.
fn is_invisible(c: Char) -> Bool {
  unicode.is_default_ignorable(c) or unicode.category(c) is :control | :format or c == '\u{FFFC}'
}
