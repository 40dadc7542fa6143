// Checking in: an engineer's verdicts on one wording of a section.
import calls { Seen }
import server/backend { Tx, User }
import ../share/bands { Serial }
import ../share/findings { Finding, Subject }
import ../share/pumps { Pumps }
import ./records { Verdict }
import ./state { permit, State }
import ./vouching { Checkpoint }

pub type Note = records.Note
pub data Answer { subject: Subject, finding: Finding, note: Note }

// The wording is the one that begins at `first_serial`, and `opened` is the section's latest
// revision when the engineer read it. Verdicts are only ever added, so `verdict_count` tells
// whether they've seen all of their colleagues'.
export mutation check_in(
  user: User,
  edit db: State,
  edit tx: Tx,
  id: Text,
  first_serial: Serial,
  opened: Int,
  verdict_count: Seen<Int>,
  answers: List<Answer>,
) {
  claim if succeeds { (old db).latest_revision(id) == opened }

  // Nobody answers an objection without saying why, however long ago it was made.
  claim if succeeds {
    every answer in answers {
      if (old db).objection_stands(id, answer.subject, first_serial) { not answer.note.is_blank() }
    }
  }

  // It leaves alone each pump that has other words.
  claim if succeeds {
    every serial: Serial {
      db.is_as_it_was(old db, id, serial) or any revision: Int {
        (old db).shows(id, revision, first_serial) and (old db).shows(id, revision, serial)
      }
    }
  }

  permit(tx, :vouch)
  section = db.section(user, id)
  if state.verdict_refusal(tx.user_id, section) is some(why) { fail calls.forbidden(why) }
  if section.revision != opened {
    fail calls.invalid(
      "This section was revised after you opened it, so nothing was saved. Read the new revision first."
    )
  }

  verdict_count.check_unchanged(
    db.verdict_count(user, id),
    message: "Another engineer has just checked in on this section. Read their verdicts, and then check in again.",
  )

  span = db.span_from(user, id, first_serial)
  part_ids = db.revision(user, id, span.revision).wording.part_ids
  last_words = db.last_words(user, id, span.pumps)
  points = vouching.checkpoints(section, span, part_ids, db.all_changes(user), last_words)
  prove every point in points { db.has_to_clear(id, point.subject, span.pumps.last) }
  check_answers(answers, points)
  prove every answer in answers { db.has_to_clear(id, answer.subject, span.pumps.last) }
  prove every answer in answers {
    db.objection_stands(id, answer.subject, span.pumps.last)
      == db.objection_stands(id, answer.subject, span.pumps.first)
  }

  prove every revision: Int {
    db.shows(id, revision, span.pumps.last) == (revision == span.revision)
  }

  db.add_verdicts(id, span.revision, answers.map(answer => sign(answer, tx, span.pumps)))
}

fn sign(answer: Answer, tx: Tx, pumps: Pumps) -> Verdict {
  Answer { subject, finding, note } = answer
  Verdict { subject, finding, note, engineer_id: tx.user_id, at: tx.now, pumps }
}

fn check_answers(answers: [Answer], points: [Checkpoint]) {
  claim if succeeds {
    every answer in answers {
      any point in points {
        point.subject == answer.subject
          and not (point.status() is :wrong and answer.note.is_blank())
      }
    }
  }

  if answers.is_empty() { fail calls.invalid("Give at least one verdict.") }
  var answered = List<Subject>()
  for answer in answers {
    label = answer.subject.label()
    point = points.first_where(it => it.subject == answer.subject) else fail calls.invalid(
      "{label} has been withdrawn, or isn't about this wording's parts and pumps."
    )
    if answered.has(answer.subject) { fail calls.invalid("{label}: give just one verdict.") }
    answered.push(answer.subject)
    if answer.note.is_blank() and answer.finding.needs_note(point.status()) {
      fail calls.invalid("{label}: add a note that says why.")
    }
  }
}
