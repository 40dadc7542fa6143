// The heart of the app: which changes a wording has to be cleared for, and what the verdicts on
// them add up to.
import ../share/bands { Band, Mark, Serial, Status }
import ../share/findings { Finding, Subject }
import ../share/pumps { Pumps }
import ./records { Change, Section, Verdict }

// The verdict that a pump shows on some subject, and the revision that it was given on. It needn't
// be the last that the pump was given, since a move can bring another.
pub data ShownVerdict { verdict: Verdict, revision: Int }

// One step in the design that a wording has to be checked against, and the verdict that stands.
pub data Checkpoint { subject: Subject, first_serial: Serial, shown: ShownVerdict? }

pub fn Checkpoint.status(self) -> Status {
  match @shown?.verdict.finding {
    none => :unchecked
    some(:still_right) => :confirmed
    some(:needs_rewrite) => :wrong
  }
}

// Gives those of one batch of a wording's pumps. `part_ids` are the wording's, and `changes` has
// every change with its number.
pub fn checkpoints(
  section: Section,
  part_ids: [Text],
  changes: [(Int, Change)],
  batch: Pumps,
  shown_verdicts: Map<Subject, ShownVerdict>,
) -> List<Checkpoint> {
  // There's one for the original design, one for each change up to the last pump that counts or has
  // an objection over it, and no others.
  claim every serial: Serial {
    every subject: Subject {
      (any point in result { point.subject == subject and point.first_serial <= serial })
        == (subject is :original or any entry in changes {
          subject == :change(entry.0)
            and entry.1.first_serial <= min(serial, batch.last)
            and (bears_on(entry.1, section, part_ids) or is_objected_to(subject, shown_verdicts))
        })
    }
  }

  claim every point in result {
    (point.status() is :confirmed) == is_cleared(point.subject, shown_verdicts)
      and (point.status() is :wrong) == is_objected_to(point.subject, shown_verdicts)
  }

  var points = changes
    .filter(((number, change)) => {
      change.first_serial <= batch.last
        and (counts(change, section, part_ids)
          or shown_verdicts.get(:change(number))?.verdict.finding == :needs_rewrite)
    })
    .map(((number, change)) => checkpoint(:change(number), change.first_serial, shown_verdicts))
  points.push(checkpoint(:original, 1, shown_verdicts))
  points
}

fn checkpoint(
  subject: Subject,
  first_serial: Serial,
  shown_verdicts: Map<Subject, ShownVerdict>,
) -> Checkpoint {
  claim result.first_serial == first_serial
  claim (result.status() is :confirmed) == is_cleared(subject, shown_verdicts)
  claim (result.status() is :wrong) == is_objected_to(subject, shown_verdicts)

  Checkpoint { subject, first_serial, shown: shown_verdicts.get(subject) }
}

// Nobody's withdrawal counts for their own section. Otherwise they could clear one by withdrawing a
// change first, and writing about its part afterward.
pub fn counts(change: Change, section: Section, part_ids: [Text]) -> Bool {
  if not part_ids.has(change.part_id) { return false }
  withdrawal = change.withdrawal else return true
  section.writer_ids.has(withdrawal.engineer_id)
}

pub fn band(points: [Checkpoint]) -> Band {
  // A pump is wrong just when an objection stands over a step that it has.
  claim every serial: Serial {
    (result.at(serial) is :wrong)
      == any point in points { point.first_serial <= serial and point.status() is :wrong }
  }

  // It's confirmed just when every step that it has is cleared.
  claim every serial: Serial {
    (result.at(serial) is :confirmed)
      == every point in points { point.first_serial > serial or point.status() is :confirmed }
  }

  Band(points.map(point => Mark { first_serial: point.first_serial, status: point.status() }))
}

pub spec fn bears_on(change: Change, section: Section, part_ids: [Text]) -> Bool {
  part_ids.has(change.part_id)
    and not (change.withdrawal is some(it) and not section.writer_ids.has(it.engineer_id))
}

pub spec fn is_objected_to(subject: Subject, shown_verdicts: Map<Subject, ShownVerdict>) -> Bool {
  shown_verdicts.get(subject) is some(shown) and shown.verdict.finding is :needs_rewrite
}

pub spec fn is_cleared(subject: Subject, shown_verdicts: Map<Subject, ShownVerdict>) -> Bool {
  shown_verdicts.get(subject) is some(shown) and shown.verdict.finding is :still_right
}
