// What writers do: add the manual's sections, revise them or start new wordings, and retire them.
import calls { Edit, Seen }
import unicode
import server/backend { Tx, User }
import ../share/bands { Serial }
import ../share/findings { Subject }
import ../share/moves { follow }
import ../share/opened { OpenedRange }
import ../share/pumps { Pumps }
import ./records { Note, Words }
import ./state { permit, Span, State }

pub type PartIds = records.PartIds

pub data SectionDetails {
  number: records.SectionNumber,
  title: records.Title,
  part_ids: PartIds,
  text: records.SectionText,
}

// What the editor holds. With `new_from`, the words are for a new wording that begins there.
pub data Rewrite { details: SectionDetails, new_from: Serial? = none }

// Gives the wording that began at `first_serial`, when the section had had `move_count` moves.
export query details(
  user: User,
  db: State,
  id: Text,
  first_serial: Serial,
  move_count: Int,
) -> Rewrite {
  details_of(user, db, id, follow(first_serial, db.moves_of(id), move_count))
}

fn details_of(user: User, db: State, id: Str, first_serial: Serial) -> Rewrite {
  section = db.section(user, id)
  revision = db.span_from(user, id, first_serial).revision
  Words { title, part_ids, text } = db.revision(user, id, revision).words
  Rewrite { details: SectionDetails { number: section.number, title, part_ids, text } }
}

export mutation add(user: User, edit db: State, edit tx: Tx, typed: SectionDetails) -> Text {
  permit(tx, :write)
  id = tx.new_id()
  db.add_section(tx, id, checked_number(db, id, typed), checked_words(user, db, typed))
  id
}

export mutation revise(
  user: User,
  edit db: State,
  edit tx: Tx,
  id: Text,
  opened: OpenedRange,
  change: Edit<Rewrite>,
  note: Note,
) -> Rewrite {
  // What a writer tells the engineers is never accepted and then dropped.
  claim if succeeds and not note.is_blank() { db.latest_note(id) == note }

  // It never adds a warning or takes one off, and leaves the pumps of other wordings alone.
  claim if succeeds { db.has_same_warnings(old db, id) }
  claim if succeeds {
    every serial: Serial {
      opened.pumps.has(serial) or db.is_as_it_was(old db, id, serial)
    }
  }

  // The wording still had the range that was opened.
  claim if succeeds {
    any revision: Int { (old db).is_span(id, Span { revision, pumps: opened.pumps }) }
  }

  permit(tx, :write)
  if db.section(user, id).is_retired {
    fail calls.invalid("This section has been retired. Restore it first.")
  }

  span = db.unchanged_span(id, opened) else fail calls.invalid(
    "This wording's range changed after you opened it, so nothing was saved. What you typed is still here."
  )

  typed = change.over(details_of(user, db, id, span.pumps.first))
  write(user, edit db, tx, id, span, typed, note)
  details_of(user, db, id, typed.new_from else span.pumps.first)
}

fn write(user: User, edit db: State, tx: Tx, id: Str, span: Span, typed: Rewrite, note: Note) {
  proved require db.is_span(id, span)
  claim if succeeds and not note.is_blank() { db.latest_note(id) == note }
  claim if succeeds { db.has_same_warnings(old db, id) }

  // The pumps before a new wording are left alone too.
  claim if succeeds {
    every serial: Serial {
      if not span.pumps.has(serial) or (typed.new_from is some(first) and serial < first) {
        db.is_as_it_was(old db, id, serial)
      }
    }
  }

  number = checked_number(db, id, typed.details)
  words = checked_words(user, db, typed.details)
  is_reworded = words != db.revision(user, id, span.revision).words
  if typed.new_from is some(serial) { check_new_wording(span.pumps, serial, is_reworded) }
  section = db.section(user, id)
  if number != section.number { db.apply_deed(tx, id, :renumbered(section.number, number)) }

  // A revision sets its pumps' clearances aside, so saving the same words again mustn't make one.
  if is_reworded {
    if not db.has_revision(id, section.revision) { panic("a section's latest revision exists") }
    db.add_revision(tx, id, typed.new_from else span.pumps.first, words, note)
  } else if not note.is_blank() {
    fail calls.invalid(
      "A note is only saved with a new title, parts or text. Change one of those, or clear the note.",
      field: "note",
    )
  }

  prove every serial: Serial {
    every subject: Subject {
      db.objection_stands(id, subject, serial) == (old db).objection_stands(id, subject, serial)
    }
  } by {
    state.same_verdicts_stand(old db, db, id, serial)
  }
}

fn check_new_wording(opened: Pumps, first_serial: Serial, is_reworded: Bool) {
  if not opened.may_split_at(first_serial) {
    fail calls.invalid(
      "A new wording has to start at one of this wording's pumps, after its first, which is {opened.first}.",
      field: "new_from",
    )
  }

  if not is_reworded {
    fail calls.invalid("A new wording needs a different title, parts or text.", field: "new_from")
  }
}

export mutation retire(
  user: User,
  edit db: State,
  edit tx: Tx,
  id: Text,
  revision: Seen<Int>,
  reason: records.Reason,
) {
  permit(tx, :write)
  section = db.section(user, id)
  revision.check_unchanged(section.revision)

  // Otherwise this writer's reason would be accepted, and then be nowhere in the history.
  if section.is_retired { fail calls.invalid("This section has already been retired.") }
  db.apply_deed(tx, id, :retired(reason))
}

export mutation restore(user: User, edit db: State, edit tx: Tx, id: Text, revision: Seen<Int>) {
  permit(tx, :write)
  section = db.section(user, id)
  revision.check_unchanged(section.revision)
  if section.is_retired { db.apply_deed(tx, id, :restored) }
}

fn checked_number(db: State, id: Str, typed: SectionDetails) -> records.SectionNumber {
  number = unicode.trim(typed.number)
  if db.is_section_number_taken(id, number) {
    fail calls.invalid("Another section has that number.", field: "number")
  }

  number
}

// The parts are sorted, so that choosing the same ones in another order isn't a revision.
fn checked_words(user: User, db: State, typed: SectionDetails) -> Words {
  claim if succeeds {
    every part_id in result.part_ids { db.has_part(part_id) }
  }

  var chosen = List<Text>()
  for part_id in typed.part_ids.sorted() {
    invariant every known in chosen { db.has_part(known) }

    _ = db.part(user, part_id)
    if not chosen.has(part_id) { chosen.push(part_id) }
  }

  Words { title: typed.title, part_ids: chosen, text: typed.text }
}
