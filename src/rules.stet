// The tests behind `State.rules`. Each compares the saved data before and after a change, whichever
// mutation made it.
part of state

fn may(tx: Tx, duty: Duty) -> Bool { roles.with_rank(tx.role).may(duty) }

fn names_are_own(before: State, after: State, tx: Tx) -> Bool {
  may(tx, :manage_people) or after.names.all_changes(before.names, (id, _, _) => id == tx.user_id)
}

fn parts_are_kept(before: State, after: State, tx: Tx) -> Bool {
  after.parts.all_changes(before.parts, (_, _, part) => part is not none and may(tx, :list_parts))
}
