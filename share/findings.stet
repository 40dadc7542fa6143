// What an engineer's verdict is about, and what it can say.

// A section is checked against the design as it first was, and against each change, by its number.
pub type Subject = original | change(Int)

pub table Finding | label: Str {
  still_right     | "Still right"
  needs_rewrite   | "Needs a rewrite"
}

pub fn change_code(number: Int) -> Text { "DC-{number}" }

pub fn Subject.label(self) -> Text {
  match self {
    :original => "Original design"
    :change(number) => change_code(number)
  }
}
