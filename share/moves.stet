// The moves that a section's wordings have had. A form remembers how many there had been when it
// was opened, and can then tell what has become of its wording.
import ./bands { Serial }

pub data Move { from: Serial, to: Serial }

// Gives where the wording begins now, that began at `first_serial` after `seen` of the moves.
pub fn follow(first_serial: Serial, all: [Move], seen: Int) -> Serial {
  var first = first_serial
  for i, move in all {
    if i >= seen and move.from == first { first = move.to }
  }

  first
}
