// Correcting where a wording begins.
import calls
import server/backend { Tx, User }
import ../share/bands { Serial }
import ../share/findings { Subject }
import ../share/opened { OpenedRange }
import ../share/pumps { Pumps }
import ./records
import ./state { permit, Span, State }

// Gives the later of two neighboring wordings a new first serial.
export mutation move(
  user: User,
  edit db: State,
  edit tx: Tx,
  id: Text,
  earlier: OpenedRange,
  later: OpenedRange,
  to: Serial,
  reason: records.Reason,
) {
  // The two wordings still had the ranges that were opened, and they now meet at `to`, each with
  // the revision that it had. So the pumps in between have the words from the other side.
  claim if succeeds {
    any revision: Int {
      (old db).is_span(id, Span { revision, pumps: earlier.pumps }) and every serial: Serial {
        db.shows(id, revision, serial) == (earlier.pumps.first <= serial < to)
      }
    }
  }

  claim if succeeds {
    any revision: Int {
      (old db).is_span(id, Span { revision, pumps: later.pumps }) and every serial: Serial {
        db.shows(id, revision, serial) == (to <= serial <= later.pumps.last)
      }
    }
  }

  claim if succeeds {
    earlier.pumps.first < to <= later.pumps.last and to != later.pumps.first
  }

  // It takes no revision number, and every other pump has the same words, verdicts and status.
  claim db.latest_revision(id) == (old db).latest_revision(id)
  claim if succeeds {
    every serial: Serial {
      if (serial < to) == (serial < later.pumps.first) {
        db.is_as_it_was(old db, id, serial)
          and db.status_for(id, serial) == (old db).status_for(id, serial)
      }
    }
  }

  // The pumps in between keep their objections, get each one that stood for any pump of the wording
  // that they join, and get no others.
  claim if succeeds {
    joined = if to > later.pumps.first { earlier.pumps } else { later.pumps }
    every serial: Serial {
      every subject: Subject {
        if (serial < to) != (serial < later.pumps.first) {
          db.objection_stands(id, subject, serial)
            == ((old db).objection_stands(id, subject, serial)
              or (old db).stands_for_any(id, subject, joined))
        }
      }
    }
  }

  // So no move gives a pump words that are objected to, and leaves the objection behind.
  claim if succeeds {
    every revision: Int {
      every subject: Subject {
        if (old db).stands_against(id, subject, revision) {
          db.stands_against(id, subject, revision)
        }
      }
    }
  }

  permit(tx, :write)
  if db.section(user, id).is_retired {
    fail calls.invalid("This section has been retired. Restore it first.")
  }

  from = later.pumps.first
  if from == 1 {
    fail calls.invalid("The first wording always begins at serial 1.")
  }

  if earlier.pumps.last != from - 1
      or db.unchanged_span(id, earlier) is none
      or db.unchanged_span(id, later) is none {
    fail calls.invalid(
      "This wording's range, or the one before it, changed after you opened the form, so nothing was moved. What you typed is still here."
    )
  }

  check_serial(earlier.pumps, later.pumps, to)
  if db.revision(user, id, 1).first_serial != 1 {
    panic("a section's first wording begins at serial 1")
  }

  passed = Pumps { first: min(from, to), last: max(from, to) - 1 }
  gaining = if to > from { earlier.pumps } else { later.pumps }
  handover = db.handover(id, passed, gaining)
  spec handed = handover
  db.apply_deed(tx, id, :moved(from, to, reason), handover: handover)
  prove db.adds_just(old db, id, handed)
  prove every serial: Serial {
    every subject: Subject {
      if passed.has(serial) {
        db.objection_stands(id, subject, serial)
          == ((old db).objection_stands(id, subject, serial)
            or (old db).stands_for_any(id, subject, gaining))
      }
    }
  } by {
    state.handover_stands(old db, db, id, gaining, passed, handed, serial, subject)
  }

  prove every serial: Serial {
    if not passed.has(serial) {
      db.is_as_it_was(old db, id, serial)
        and db.status_for(id, serial) == (old db).status_for(id, serial)
    }
  } by {
    prove every revision: Int {
      db.shows(id, revision, serial) == (old db).shows(id, revision, serial)
    }

    state.same_verdicts_stand(old db, db, id, serial)
    prove db.is_as_it_was(old db, id, serial)
    prove every subject: Subject {
      db.has_to_clear(id, subject, serial) == (old db).has_to_clear(id, subject, serial)
        and db.status_against(id, subject, serial) == (old db).status_against(id, subject, serial)
    }
  }
}

fn check_serial(earlier: Pumps, later: Pumps, to: Serial) {
  if to == later.first {
    fail calls.invalid("This wording already begins at {to}.", field: "to")
  }

  if to <= earlier.first or to > later.last {
    fail calls.invalid(
      "Both wordings have to keep a pump, so enter a serial from {earlier.first + 1} to {later.last}.",
      field: "to",
    )
  }
}
