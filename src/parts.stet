// The pump's parts, which tie design changes to the sections that describe them.
import calls { Edit }
import fields
import unicode
import extra/text_order
import server/backend { Tx, User }
import ./records { Part }
import ./standing
import ./state { permit, State }

pub data PartDetails { code: records.PartCode, name: records.PartName }
pub data ListedPart { key id: Text, code: records.PartCode, name: records.PartName }

// `sections` has the numbers of those that describe the part in any wording, as in "3.1, 4.2".
pub data PartUse { part: ListedPart, sections: Text, change_count: Int }

pub PartUse is fields.Fields

export query list(user: User, db: State) -> List<ListedPart> {
  var parts =
    db.all_parts(user).map(((id, part)) => ListedPart { id, code: part.code, name: part.name })
  text_order.sort_by(edit parts, part => part.name)
  parts
}

export query with_uses(user: User, db: State) -> List<PartUse> {
  var numbers_by_part = Map<Text, List<Text>>()
  for section in standing.all(user, db) {
    for part_id in Set.of(section.wordings.flat_map(it => it.parts.map(part => part.id))) {
      numbers_by_part.get_or_insert(part_id, []).push(section.number)
    }
  }

  changes = db.all_changes(user)
  list(user, db).map(part => PartUse {
    part,
    sections: numbers_by_part.get(part.id)?.join(", ") else "",
    change_count: changes.count(((_, it)) => it.part_id == part.id and it.withdrawal is none),
  })
}

export mutation add(_user: User, edit db: State, edit tx: Tx, details: PartDetails) -> Text {
  permit(tx, :list_parts)
  id = tx.new_id()
  save(edit db, id, trimmed(details))
  id
}

export mutation correct(
  user: User,
  edit db: State,
  edit tx: Tx,
  id: Text,
  change: Edit<PartDetails>,
) -> PartDetails {
  permit(tx, :list_parts)
  Part { code, name } = db.part(user, id)
  details = trimmed(change.over(PartDetails { code, name }))
  save(edit db, id, details)
  details
}

fn trimmed(typed: PartDetails) -> PartDetails {
  PartDetails { code: unicode.trim(typed.code), name: unicode.trim(typed.name) }
}

fn save(edit db: State, id: Str, details: PartDetails) {
  if db.is_part_number_taken(id, details.code) {
    fail calls.invalid("Another part has that number.", field: "code")
  }

  if not db.may_number_part(id, details.code) {
    fail calls.invalid(
      "A section or a change already names this part, so its number has to stay. Add a new part instead.",
      field: "code",
    )
  }

  db.put_part(id, Part { code: details.code, name: details.name })
}
