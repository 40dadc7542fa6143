// The tests behind `State.invariants`. One row that names a missing one would fail the whole board.
// They needn't look at removals, since `State.rules` allows none.
part of state

fn latest_revisions_exist(before: State, after: State) -> Bool {
  after.sections.all_changes(before.sections, (id, old_section, new_section) => {
    section = new_section else return true
    old_section?.revision == section.revision or after.revisions.has((id, section.revision))
  })
}

fn revisions_have_no_gaps(before: State, after: State) -> Bool {
  after.revisions.all_changes(before.revisions, ((section_id, number), _, _) => {
    number == 1 or after.revisions.has((section_id, number - 1))
  })
}

// So every pump has a wording, since each runs until the next begins.
fn first_wordings_begin_at_one(before: State, after: State) -> Bool {
  after.revisions.all_changes(before.revisions, ((_, number), _, revision) => {
    number != 1 or revision?.first_serial == 1
  })
    and after.sections.all_new_values(
      before.sections,
      it => it.moved_to.has(1),
      is_moved => not is_moved,
    )
}

// The next change's number comes from the size of the log, so after a gap it would be taken.
fn changes_have_no_gaps(before: State, after: State) -> Bool {
  after.changes.all_changes(before.changes, (number, old_change, _) => {
    old_change is not none or 1 <= number <= after.changes.size()
  })
}

fn named_parts_exist(before: State, after: State) -> Bool {
  after.changes.all_new_values(before.changes, change => change.part_id, id => after.parts.has(id))
    and after.revisions.all_new_values(
      before.revisions,
      revision => revision.words.part_ids,
      ids => ids.all(id => after.parts.has(id)),
    )
}
