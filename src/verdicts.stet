// Checking in: an engineer's verdicts on one wording of a section.
import calls { Seen }
import server/backend { Tx, User }
import ../share/bands { Serial }
import ../share/findings { Finding, Subject }
import ../share/opened { Version }
import ../share/pumps { Pumps }
import ./records { Section, Verdict }
import ./state { permit, Span, State }
import ./vouching { Checkpoint }
import ./wording_rows { WordingRows }

pub type Note = records.Note
pub data Answer { subject: Subject, finding: Finding, note: Note }

// The wording is the one that begins at `first_serial`. Verdicts are only ever added, so
// `verdict_count` tells whether the engineer has seen all of their colleagues'.
export mutation check_in(
  user: User,
  edit db: State,
  edit tx: Tx,
  id: Text,
  first_serial: Serial,
  opened: Version,
  verdict_count: Seen<Int>,
  answers: List<Answer>,
) {
  claim if succeeds { (old db).latest_revision(id) == opened.revision }
  claim if succeeds { (old db).moves_of(id).size == opened.move_count }

  // Nobody answers an objection without saying why, however long ago it was made.
  claim if succeeds {
    every answer in answers {
      every serial: Serial {
        if (old db).share_a_wording(id, first_serial, serial)
            and (old db).has_to_clear(id, answer.subject, serial)
            and (old db).objection_stands(id, answer.subject, serial) {
          not answer.note.is_blank()
        }
      }
    }
  }

  // It leaves alone each pump that has other words.
  claim if succeeds {
    every serial: Serial {
      db.is_as_it_was(old db, id, serial) or (old db).share_a_wording(id, first_serial, serial)
    }
  }

  permit(tx, :vouch)
  section = db.section(user, id)
  if state.verdict_refusal(tx.user_id, section) is some(why) { fail calls.forbidden(why) }
  if section.revision != opened.revision {
    fail calls.invalid(
      "This section was revised after you opened it, so nothing was saved. Read the new revision first."
    )
  }

  // Otherwise the verdicts could be for pumps that the engineer never had in mind.
  if db.moves_of(id).size != opened.move_count {
    fail calls.invalid(
      "A wording of this section was moved after you opened it, so nothing was saved. Look at its new range first."
    )
  }

  verdict_count.check_unchanged(
    db.verdict_count(user, id),
    message: "Another engineer has just checked in on this section. Read their verdicts, and then check in again.",
  )

  span = db.span_from(user, id, first_serial)
  points = checkpoints(user, db, id, section, span)
  check_answers(answers, points)
  prove every serial: Serial {
    db.share_a_wording(id, first_serial, serial) == span.pumps.has(serial)
  }

  prove every answer in answers {
    any serial: Serial {
      span.pumps.has(serial) and db.has_to_clear(id, answer.subject, serial)
    }
  }

  db.add_verdicts(id, span.revision, answers.map(answer => sign(answer, tx, span.pumps)))
}

// Gives those of all the wording's batches, so a subject may come up more than once.
fn checkpoints(user: User, db: State, id: Str, section: Section, span: Span) -> List<Checkpoint> {
  proved require db.saved_section(id) == section and db.is_span(id, span)
  claim if succeeds { are_points_for(result, db, id, span.pumps) }

  changes = db.all_changes(user)
  rows = WordingRows {
    id,
    section,
    span,
    words: db.revision(user, id, span.revision).words,
    changes,
  }

  batches = db.batches(id, span.pumps, db.edges(id))
  var points = List<Checkpoint>()
  for at, pumps in batches {
    invariant every point in points {
      any serial: Serial {
        span.pumps.has(serial) and db.has_to_clear(id, point.subject, serial)
      }
    }

    invariant every done in batches[..at] { has_each_objection(points, db, id, done) }

    points.extend(rows.checkpoints(user, db, pumps))
  }

  points
}

// Some of the pumps have to clear each point, and each objection that reaches one of them has a
// point.
spec fn are_points_for(points: [Checkpoint], db: State, id: Text, pumps: Pumps) -> Bool {
  are_all_needed = every point in points {
    any serial: Serial {
      pumps.has(serial) and db.has_to_clear(id, point.subject, serial)
    }
  }

  are_all_needed and has_each_objection(points, db, id, pumps)
}

spec fn has_each_objection(points: [Checkpoint], db: State, id: Text, pumps: Pumps) -> Bool {
  every serial: Serial {
    every subject: Subject {
      if pumps.has(serial)
          and db.has_to_clear(id, subject, serial)
          and db.objection_stands(id, subject, serial) {
        any point in points { point.subject == subject and point.status() is :wrong }
      }
    }
  }
}

fn sign(answer: Answer, tx: Tx, pumps: Pumps) -> Verdict {
  Answer { subject, finding, note } = answer
  Verdict { subject, finding, note, engineer_id: tx.user_id, at: tx.now, pumps }
}

fn check_answers(answers: [Answer], points: [Checkpoint]) {
  claim if succeeds {
    every answer in answers {
      any point in points { point.subject == answer.subject }
    }
  }

  claim if succeeds {
    every answer in answers {
      every point in points {
        if point.subject == answer.subject and point.status() is :wrong {
          not answer.note.is_blank()
        }
      }
    }
  }

  if answers.is_empty() { fail calls.invalid("Give at least one verdict.") }
  var answered = List<Subject>()
  for answer in answers {
    label = answer.subject.label()
    statuses =
      points.filter_map(it => if it.subject == answer.subject { some(it.status()) } else { none })
    if statuses.is_empty() {
      fail calls.invalid(
        "{label} has been withdrawn, or isn't about this wording's parts and pumps."
      )
    }

    if answered.has(answer.subject) { fail calls.invalid("{label}: give just one verdict.") }
    answered.push(answer.subject)
    if answer.note.is_blank() and statuses.any(it => answer.finding.needs_note(it)) {
      fail calls.invalid("{label}: add a note that says why.")
    }
  }
}
