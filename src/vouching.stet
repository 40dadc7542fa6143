// The heart of the app: which changes a section has to be cleared for, and what the verdicts on
// them add up to.
import ../share/bands { Band, Mark, Serial, Status }
import ../share/findings { Finding, Subject }
import ./records { Change, Verdict }

// One step in the design that a section has to be checked against, and the verdict that stands.
pub data Checkpoint { subject: Subject, first_serial: Serial, verdict: Verdict? }

pub fn Checkpoint.status(self) -> Status {
  match @verdict?.finding {
    none => :unchecked
    some(:still_right) => :confirmed
    some(:needs_rewrite) => :wrong
  }
}

// `changes` has every change with its number. `verdicts` has those on one revision, oldest first.
pub fn checkpoints(
  part_ids: [Text],
  writer_ids: [Text],
  changes: [(Int, Change)],
  verdicts: [Verdict],
) -> List<Checkpoint> {
  // There's one for the original design, one for each change that counts, and no others.
  claim every serial: Serial {
    every subject: Subject {
      (any point in result { point.subject == subject and point.first_serial <= serial })
        == (subject is :original or any entry in changes {
          subject == :change(entry.0) and bears_on(entry.1, part_ids, writer_ids, serial)
        })
    }
  }

  claim every point in result {
    (point.status() is :confirmed) == last_word_is(:still_right, point.subject, verdicts)
      and (point.status() is :wrong) == last_word_is(:needs_rewrite, point.subject, verdicts)
  }

  var points = changes
    .filter(((_, change)) => part_ids.has(change.part_id) and still_counts(change, writer_ids))
    .map(((number, change)) => checkpoint(:change(number), change.first_serial, verdicts))
  points.push(checkpoint(:original, 1, verdicts))
  points
}

// Nobody's withdrawal counts for their own section. Otherwise they could clear one by withdrawing a
// change first, and writing about its part afterward.
fn still_counts(change: Change, writer_ids: [Text]) -> Bool {
  withdrawal = change.withdrawal else return true
  writer_ids.has(withdrawal.engineer_id)
}

fn checkpoint(subject: Subject, first_serial: Serial, verdicts: [Verdict]) -> Checkpoint {
  claim result.first_serial == first_serial
  claim (result.status() is :confirmed) == last_word_is(:still_right, subject, verdicts)
  claim (result.status() is :wrong) == last_word_is(:needs_rewrite, subject, verdicts)

  Checkpoint { subject, first_serial, verdict: verdicts.last_where(it => it.subject == subject) }
}

pub fn band(
  part_ids: [Text],
  writer_ids: [Text],
  changes: [(Int, Change)],
  verdicts: [Verdict],
) -> Band {
  // A section is confirmed for a pump just when the original design, and every change to its parts
  // up to that pump, has been cleared.
  claim every serial: Serial {
    (result.at(serial) is :confirmed)
      == (last_word_is(:still_right, :original, verdicts) and every entry in changes {
        if bears_on(entry.1, part_ids, writer_ids, serial) {
          last_word_is(:still_right, :change(entry.0), verdicts)
        }
      })
  }

  // It's wrong just when an objection stands to any of those.
  claim every serial: Serial {
    (result.at(serial) is :wrong)
      == (last_word_is(:needs_rewrite, :original, verdicts) or any entry in changes {
        bears_on(entry.1, part_ids, writer_ids, serial)
          and last_word_is(:needs_rewrite, :change(entry.0), verdicts)
      })
  }

  points = checkpoints(part_ids, writer_ids, changes, verdicts)
  Band(points.map(point => Mark { first_serial: point.first_serial, status: point.status() }))
}

spec fn bears_on(change: Change, part_ids: [Text], writer_ids: [Text], serial: Serial) -> Bool {
  part_ids.has(change.part_id)
    and change.first_serial <= serial
    and not (change.withdrawal is some(withdrawal) and not writer_ids.has(withdrawal.engineer_id))
}

pub spec fn last_word_is(finding: Finding, subject: Subject, verdicts: [Verdict]) -> Bool {
  any i in 0..verdicts.size {
    verdicts[i].subject == subject
      and verdicts[i].finding == finding
      and every later in i + 1..verdicts.size { verdicts[later].subject != subject }
  }
}

// ## The harm that must never happen

// Nobody is told to trust words that no engineer has vouched for, whichever parts the writer lists.
pub proof fn never_confirmed_unread(
  part_ids: [Text],
  writer_ids: [Text],
  changes: [(Int, Change)],
  verdicts: [Verdict],
  serial: Serial,
) {
  claim if band(part_ids, writer_ids, changes, verdicts).at(serial) is :confirmed {
    any verdict in verdicts { verdict.finding is :still_right }
  }
}

// A doubt about one pump is never lost on a later one, which has the same changes built in.
pub proof fn doubt_carries_on(any_band: Band, earlier: Serial, later: Serial) {
  claim if earlier <= later and any_band.at(later) is :confirmed {
    any_band.at(earlier) is :confirmed
  }
}
