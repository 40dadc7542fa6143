// What a person had in front of them when they opened a form. The form sends it back with its save,
// which is refused if it's out of date. Engineers and writers depend on different things, and each
// form's address holds just its own.
import ./moves { Move, has_shifted }
import ./pumps { Pumps }

// How far a section had got: its latest revision, of any wording, and how many moves it had had. A
// check-in depends on all of that, so it's out of date as soon as the section's version is another.
pub data Version { revision: Int, move_count: Int }

// A wording's range, once its section had had `move_count` moves. Revising and moving depend only
// on that, so a colleague's work on the rest of the section doesn't stop them.
pub data OpenedRange { pumps: Pumps, move_count: Int }

// `present` is the range of the wording that now has the first of these pumps.
pub fn OpenedRange.is_unchanged(self, present: Pumps, moves: [Move]) -> Bool {
  present == @pumps and not has_shifted(@pumps, moves, @move_count)
}
