// The moves that a section's wordings have had. A form remembers how many there had been when it
// was opened, and can then tell what has become of its wording.
import ./bands { Serial }
import ./pumps { Pumps }

pub data Move { from: Serial, to: Serial }

// Gives where the wording begins now, that began at `first_serial` after `seen` of the moves.
pub fn follow(first_serial: Serial, all: [Move], seen: Int) -> Serial {
  var first = first_serial
  for i, move in all {
    if i >= seen and move.from == first { first = move.to }
  }

  first
}

// Whether either end of the range has been moved since. If so, a wording that has the same range
// now may be another one.
pub fn has_shifted(range: Pumps, all: [Move], seen: Int) -> Bool {
  for i, move in all {
    if i >= seen and (move.from == range.first or move.from == range.last + 1) { return true }
  }

  false
}
