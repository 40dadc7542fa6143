// Correcting where a wording begins.
import calls
import server/backend { Tx, User }
import ../share/bands { Serial }
import ../share/pumps { Pumps }
import ./records
import ./state { permit, State }

// The ranges that a wording and the one before it had, when the writer opened the form, and
// how many moves the section had had.
pub data Neighbors { earlier: Pumps, later: Pumps, move_count: Int }

// Gives the later wording a new first serial.
export mutation move(
  user: User,
  edit db: State,
  edit tx: Tx,
  id: Text,
  opened: Neighbors,
  to: Serial,
  reason: records.Reason,
) {
  permit(tx, :write)
  if db.section(user, id).is_retired {
    fail calls.invalid("This section has been retired. Restore it first.")
  }

  from = opened.later.first
  if from == 1 {
    fail calls.invalid("The first wording always begins at serial 1.")
  }

  if opened.earlier.last != from - 1
      or db.unchanged_span(id, opened.earlier, opened.move_count) is none
      or db.unchanged_span(id, opened.later, opened.move_count) is none {
    fail calls.invalid(
      "This wording's range, or the one before it, changed after you opened the form, so nothing was moved. What you typed is still here."
    )
  }

  check_serial(opened, to)
  passed = Pumps { first: min(from, to), last: max(from, to) - 1 }
  reopening = db.reopening(id, passed, if to > from { from - 1 } else { from })
  db.apply_deed(tx, id, :moved(from, to, reason), reopening: reopening)
}

fn check_serial(opened: Neighbors, to: Serial) {
  if to == opened.later.first {
    fail calls.invalid("This wording already begins at {to}.", field: "to")
  }

  if to <= opened.earlier.first or to > opened.later.last {
    fail calls.invalid(
      "Both wordings have to keep a pump, so enter a serial from {opened.earlier.first + 1} to {opened.later.last}.",
      field: "to",
    )
  }
}
