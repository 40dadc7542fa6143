// What an engineer's verdict is about, and what it can say.
import ./bands { Status }

// A section is checked against the design as it first was, and against each change, by its number.
pub type Subject = original | change(Int)

pub table Finding | label: Str {
  still_right     | "Still right"
  needs_rewrite   | "Needs a rewrite"
}

// Whoever objects, or overturns an objection, has to say why.
pub fn Finding.needs_note(self, current: Status) -> Bool {
  self is :needs_rewrite or current is :wrong
}

pub fn change_code(number: Int) -> Text { "DC-{number}" }

pub fn Subject.label(self) -> Text {
  match self {
    :original => "Original design"
    :change(number) => change_code(number)
  }
}
