// What writers do: add the manual's sections, revise them, and retire them.
import calls { Edit, Seen }
import unicode
import server/backend { Tx, User }
import ./records { Note, Wording }
import ./state { permit, State }

pub type PartIds = records.PartIds

pub data SectionDetails {
  number: records.SectionNumber,
  title: records.Title,
  part_ids: PartIds,
  text: records.SectionText,
}

export query details(user: User, db: State, id: Text) -> SectionDetails { details_of(user, db, id) }

fn details_of(user: User, db: State, id: Str) -> SectionDetails {
  section = db.section(user, id)
  Wording { title, part_ids, text } = db.revision(user, id, section.revision).wording
  SectionDetails { number: section.number, title, part_ids, text }
}

export mutation add(user: User, edit db: State, edit tx: Tx, typed: SectionDetails) -> Text {
  permit(tx, :write)
  id = tx.new_id()
  db.add_section(tx, id, checked_number(user, db, id, typed), checked_wording(user, db, typed))
  id
}

export mutation revise(
  user: User,
  edit db: State,
  edit tx: Tx,
  id: Text,
  change: Edit<SectionDetails>,
  note: Note,
) -> SectionDetails {
  // What a writer tells the engineers is never accepted and then dropped.
  claim if succeeds and not note.is_blank() { db.latest_note(id) == note }

  permit(tx, :write)
  section = db.section(user, id)
  if section.is_retired {
    fail calls.invalid("This section has been retired. Restore it first.")
  }

  typed = change.over(details_of(user, db, id))
  number = checked_number(user, db, id, typed)
  wording = checked_wording(user, db, typed)
  if number != section.number { db.apply_deed(tx, id, :renumbered(section.number, number)) }

  // A revision sets every verdict aside, so saving the same words again mustn't make one.
  if wording != db.revision(user, id, section.revision).wording {
    db.add_revision(tx, id, 1, wording, note)
  } else if not note.is_blank() {
    fail calls.invalid(
      "A note is only saved with a new title, parts or text. Change one of those, or clear the note.",
      field: "note",
    )
  }

  details_of(user, db, id)
}

export mutation retire(
  user: User,
  edit db: State,
  edit tx: Tx,
  id: Text,
  revision: Seen<Int>,
  reason: records.Reason,
) {
  permit(tx, :write)
  section = db.section(user, id)
  revision.check_unchanged(section.revision)

  // Otherwise this writer's reason would be accepted, and then be nowhere in the history.
  if section.is_retired { fail calls.invalid("This section has already been retired.") }
  db.apply_deed(tx, id, :retired(reason))
}

export mutation restore(user: User, edit db: State, edit tx: Tx, id: Text, revision: Seen<Int>) {
  permit(tx, :write)
  section = db.section(user, id)
  revision.check_unchanged(section.revision)
  if section.is_retired { db.apply_deed(tx, id, :restored) }
}

fn checked_number(user: User, db: State, id: Str, typed: SectionDetails) -> records.SectionNumber {
  if db.section_id_with_number(user, typed.number) is some(holder) and holder != id {
    fail calls.invalid("Another section has that number.", field: "number")
  }

  unicode.trim(typed.number)
}

// The parts are sorted, so that choosing the same ones in another order isn't a revision.
fn checked_wording(user: User, db: State, typed: SectionDetails) -> Wording {
  var chosen = List<Text>()
  for part_id in typed.part_ids.sorted() {
    _ = db.part(user, part_id)
    if not chosen.has(part_id) { chosen.push(part_id) }
  }

  Wording { title: typed.title, part_ids: chosen, text: typed.text }
}
