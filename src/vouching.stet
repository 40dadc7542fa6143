// The heart of the app: which changes a wording has to be cleared for, and what the verdicts on
// them add up to.
import ../share/bands { Band, Mark, Serial, Status }
import ../share/findings { Finding, Subject }
import ../share/pumps { Pumps }
import ./records { Change, Section, Verdict }

// A wording as it is now: its latest revision, and the pumps that are shown that. The functions
// below are given one batch of those pumps at a time.
pub data Span { revision: Int, pumps: Pumps }

// The verdict that a pump shows on some subject, and the revision that it was given on. It needn't
// be the last that the pump was given, since a move can bring another.
pub data ShownVerdict { verdict: Verdict, revision: Int }

// One step in the design that a wording has to be checked against, and the verdict that stands.
pub data Checkpoint { subject: Subject, first_serial: Serial, shown: ShownVerdict? }

pub fn Checkpoint.status(self) -> Status {
  match @shown?.verdict.finding {
    none => :unchecked
    some(:still_right) => :confirmed
    some(:needs_rewrite) => :wrong
  }
}

// `part_ids` are those of the span's revision. `changes` has every change with its
// number.
pub fn checkpoints(
  section: Section,
  span: Span,
  part_ids: [Text],
  changes: [(Int, Change)],
  shown_verdicts: Map<Subject, ShownVerdict>,
) -> List<Checkpoint> {
  // There's one for the original design, one for each change up to the last pump that counts or has
  // an objection over it, and no others.
  claim every serial: Serial {
    every subject: Subject {
      (any point in result { point.subject == subject and point.first_serial <= serial })
        == (subject is :original or any entry in changes {
          subject == :change(entry.0)
            and entry.1.first_serial <= min(serial, span.pumps.last)
            and (bears_on(entry.1, section, part_ids) or is_objected_to(subject, shown_verdicts))
        })
    }
  }

  claim every point in result {
    (point.status() is :confirmed) == is_cleared(point.subject, span, shown_verdicts)
      and (point.status() is :wrong) == is_objected_to(point.subject, shown_verdicts)
  }

  var points = changes
    .filter(((number, change)) => {
      change.first_serial <= span.pumps.last
        and (counts(change, section, part_ids)
          or shown_verdicts.get(:change(number))?.verdict.finding == :needs_rewrite)
    })
    .map(
      ((number, change)) => checkpoint(:change(number), change.first_serial, span, shown_verdicts)
    )
  points.push(checkpoint(:original, 1, span, shown_verdicts))
  points
}

// Nobody's withdrawal counts for their own section. Otherwise they could clear one by withdrawing a
// change first, and writing about its part afterward.
pub fn counts(change: Change, section: Section, part_ids: [Text]) -> Bool {
  if not part_ids.has(change.part_id) { return false }
  withdrawal = change.withdrawal else return true
  section.writer_ids.has(withdrawal.engineer_id)
}

fn checkpoint(
  subject: Subject,
  first_serial: Serial,
  span: Span,
  shown_verdicts: Map<Subject, ShownVerdict>,
) -> Checkpoint {
  claim result.first_serial == first_serial
  claim (result.status() is :confirmed) == is_cleared(subject, span, shown_verdicts)
  claim (result.status() is :wrong) == is_objected_to(subject, shown_verdicts)

  // A clearance ends with its revision, but an objection stands until it's answered.
  if shown_verdicts.get(subject) is some(last)
      and (last.revision == span.revision or last.verdict.finding is :needs_rewrite) {
    return Checkpoint { subject, first_serial, shown: last }
  }

  Checkpoint { subject, first_serial, shown: none }
}

pub fn band(
  section: Section,
  span: Span,
  part_ids: [Text],
  changes: [(Int, Change)],
  shown_verdicts: Map<Subject, ShownVerdict>,
) -> Band {
  // A wording is wrong for one of its pumps just when an objection stands to the original design,
  // or over any change up to that pump.
  claim every serial in span.pumps.first..=span.pumps.last {
    (result.at(serial) is :wrong)
      == (is_objected_to(:original, shown_verdicts) or any entry in changes {
        entry.1.first_serial <= serial and is_objected_to(:change(entry.0), shown_verdicts)
      })
  }

  // Otherwise it's confirmed just when the original design, and every change to its parts up to
  // that pump, has been cleared.
  claim every serial in span.pumps.first..=span.pumps.last {
    (result.at(serial) is :confirmed)
      == (result.at(serial) is not :wrong
        and is_cleared(:original, span, shown_verdicts)
        and every entry in changes {
          if entry.1.first_serial <= serial and bears_on(entry.1, section, part_ids) {
            is_cleared(:change(entry.0), span, shown_verdicts)
          }
        })
  }

  points = checkpoints(section, span, part_ids, changes, shown_verdicts)
  Band(points.map(point => Mark { first_serial: point.first_serial, status: point.status() }))
}

pub spec fn bears_on(change: Change, section: Section, part_ids: [Text]) -> Bool {
  part_ids.has(change.part_id)
    and not (change.withdrawal is some(it) and not section.writer_ids.has(it.engineer_id))
}

pub spec fn is_objected_to(subject: Subject, shown_verdicts: Map<Subject, ShownVerdict>) -> Bool {
  shown_verdicts.get(subject) is some(shown) and shown.verdict.finding is :needs_rewrite
}

pub spec fn is_cleared(
  subject: Subject,
  span: Span,
  shown_verdicts: Map<Subject, ShownVerdict>,
) -> Bool {
  shown_verdicts.get(subject) is some(shown)
    and shown.verdict.finding is :still_right
    and shown.revision == span.revision
}

// ## The harm that must never happen

// Nobody is told to trust words that no engineer has vouched for, whichever parts the writer lists.
pub proof fn never_confirmed_unread(
  section: Section,
  span: Span,
  part_ids: [Text],
  changes: [(Int, Change)],
  shown_verdicts: Map<Subject, ShownVerdict>,
  serial: Serial,
) {
  claim if band(section, span, part_ids, changes, shown_verdicts).at(serial) is :confirmed {
    any _, last in shown_verdicts {
      last.verdict.finding is :still_right and last.revision == span.revision
    }
  }
}

// A doubt about one pump is never lost on a later one that has the same words and verdicts.
pub proof fn doubt_carries_on(any_band: Band, earlier: Serial, later: Serial) {
  claim if earlier <= later and any_band.at(later) is :confirmed {
    any_band.at(earlier) is :confirmed
  }
}
