// The tests behind `State.rules`. Each compares the saved data before and after a change, whichever
// mutation made it.
part of state

fn may(tx: Tx, duty: Duty) -> Bool {
  claim result == any role: Role { role.rank == tx.role and role.may(duty) }

  roles.with_rank(tx.role).may(duty)
}

fn names_are_own(before: State, after: State, tx: Tx) -> Bool {
  may(tx, :manage_people) or after.names.all_changes(before.names, (id, _, _) => id == tx.user_id)
}

fn parts_are_kept(before: State, after: State, tx: Tx) -> Bool {
  after.parts.all_changes(before.parts, (_, _, part) => part is not none and may(tx, :list_parts))
}

// Engineers know a part by its number. If that could pass to another part, so would their changes,
// and the sections about the first would stay confirmed.
fn used_parts_keep_numbers(before: State, after: State) -> Bool {
  after.parts.all_changes(before.parts, (id, old_part, new_part) => {
    (some(earlier), some(part)) = (old_part, new_part) else return true
    unicode.name_key(earlier.code) == unicode.name_key(part.code) or not before.is_part_in_use(id)
  })
}

// Twins that an earlier release saved stay, so this can't be left to a unique index.
fn new_numbers_are_free(before: State, after: State) -> Bool {
  after.parts.all_changes(before.parts, (id, old_part, new_part) => {
    part = new_part else return true
    not is_new_number(old_part?.code, part.code)
      or not after.another_part_has(id, number_key(part.code))
  })
    and after.sections.all_changes(before.sections, (id, old_section, new_section) => {
      section = new_section else return true
      not is_new_number(old_section?.number, section.number)
        or not after.another_section_has(id, number_key(section.number))
    })
}

// Going back to an earlier revision would revive its verdicts, and dropping a writer would let them
// clear their own words.
fn sections_move_on(before: State, after: State, tx: Tx) -> Bool {
  after.sections.all_changes(before.sections, (_, old_section, new_section) => {
    section = new_section else return false
    earlier = old_section else return may(tx, :write)
    may(tx, :write)
      and section.revision >= earlier.revision
      and earlier.writer_ids.all(id => section.writer_ids.has(id))
  })
}

// A new revision has to become the section's latest, and its writer one of the section's writers.
fn revisions_are_signed(before: State, after: State, tx: Tx) -> Bool {
  after.revisions.all_changes(before.revisions, ((section_id, number), old_revision, revision) => {
    section = after.sections.get(section_id) else return false
    old_revision is none
      and may(tx, :write)
      and revision?.writer_id == tx.user_id
      and section.revision == number
      and section.writer_ids.has(tx.user_id)
  })
}

fn changes_are_signed(before: State, after: State, tx: Tx) -> Bool {
  after.changes.all_changes(before.changes, (_, old_change, new_change) => {
    change = new_change else return false
    if not may(tx, :vouch) { return false }
    logged = old_change else return change.engineer_id == tx.user_id and change.withdrawal is none
    logged == Change { ..change, withdrawal: none }
      and change.withdrawal?.engineer_id == tx.user_id
      and not before.writes_about(tx.user_id, change.part_id)
  })
}

fn verdicts_are_signed(before: State, after: State, tx: Tx) -> Bool {
  after.verdicts.all_changes(before.verdicts, (_, old_verdict, verdict) => {
    old_verdict is none and may(tx, :vouch) and verdict?.engineer_id == tx.user_id
  })
}

fn verdicts_are_independent(before: State, after: State, tx: Tx) -> Bool {
  after.verdicts.all_changes(before.verdicts, ((section_id, _, _), _, _) => {
    after.sections.get(section_id) is some(section) and not section.writer_ids.has(tx.user_id)
  })
}

fn verdicts_are_fresh(before: State, after: State) -> Bool {
  after.verdicts.all_changes(before.verdicts, ((section_id, revision, _), _, new_verdict) => {
    verdict = new_verdict else return false
    before.span_at(section_id, verdict.pumps.first) == Span { revision, pumps: verdict.pumps }
  })
}

// A verdict on a change that's yet to be logged would clear it unseen.
fn verdicts_have_subjects(before: State, after: State) -> Bool {
  after.verdicts.all_changes(
    before.verdicts,
    ((section_id, revision_number, _), _, new_verdict) => {
      verdict = new_verdict else return true
      :change(number) = verdict.subject else return true
      change = before.changes.get(number) else return false
      if change.first_serial > verdict.pumps.last { return false }
      section = before.sections.get(section_id) else return false
      revision = before.revisions.get((section_id, revision_number)) else return false
      is_withdrawn = change.withdrawal is some(it) and not section.writer_ids.has(it.engineer_id)
      (revision.words.part_ids.has(change.part_id) and not is_withdrawn)
        or before.has_objection(
          section_id,
          :change(number),
          verdict.pumps.from(change.first_serial),
        )
    },
  )
}

fn State.has_objection(self, section_id: Str, subject: Subject, pumps: Pumps) -> Bool {
  claim result == @stands_for_any(section_id, subject, pumps)

  // This runs for each verdict of a check-in, and the first pump nearly always settles it.
  @objections(section_id, pumps.first, only: subject).any(it => it.0 == subject)
    or @batches(section_id, pumps, @edges(section_id))
      .any(batch => @objections(section_id, batch.first, only: subject).any(it => it.0 == subject))
}

// The verdict with the highest order is the one that stands, so one with a low one would be
// ignored.
fn verdicts_are_in_order(before: State, after: State) -> Bool {
  after.verdicts.all_changes(before.verdicts, ((_, _, order), _, _) => {
    before.verdicts.size() <= order < after.verdicts.size()
  })
}

fn retired_sections_rest(before: State, after: State) -> Bool {
  after.revisions.all_changes(before.revisions, (key, _, _) => not before.is_retired(key.0))
    and after.verdicts.all_changes(before.verdicts, (key, _, _) => not before.is_retired(key.0))
    and after.sections.all_changes(before.sections, (id, _, _) => {
      not before.is_retired(id) or after.moved_to(id) == before.moved_to(id)
    })
}

fn State.is_retired(self, section_id: Str) -> Bool { @sections.get(section_id)?.is_retired == true }

fn events_are_signed(before: State, after: State, tx: Tx) -> Bool {
  after.events.all_changes(before.events, (_, old_event, new_event) => {
    event = new_event else return false
    old_event is none and may(tx, :write) and event.writer_id == tx.user_id and event.at == tx.now
  })
}

// With a higher count, engineers' answers would be ignored, and with a lower one the objection
// would.
fn handovers_are_in_order(before: State, after: State) -> Bool {
  after.events.all_changes(before.events, (_, _, event) => {
    not (event?.handover is some(it) and it.verdict_count != before.verdicts.size())
  })
}

fn deeds_are_recorded(before: State, after: State) -> Bool {
  after.sections.all_changes(before.sections, (id, old_section, new_section) => {
    (some(earlier), some(section)) = (old_section, new_section) else return true
    is_number_explained = section.number == earlier.number
      or was_recorded(before, after, id, it => it == :renumbered(earlier.number, section.number))
    is_retirement_explained = section.is_retired == earlier.is_retired
      or was_recorded(before, after, id, it => {
        if section.is_retired { it is :retired(_) } else { it is :restored }
      })

    is_number_explained and is_retirement_explained
  })
}

fn moves_are_recorded(before: State, after: State) -> Bool {
  after.sections.all_changes(before.sections, (id, _, _) => {
    moved_to = after.moved_to(id)
    moved_to == before.moved_to(id) or was_recorded(before, after, id, it => {
      it is :moved(from, to, _) and moved_to == before.after_move(id, from, to)
    })
  })
}

fn was_recorded(before: State, after: State, section_id: Str, is_wanted: fn(Deed) -> Bool) -> Bool {
  for order in before.events.size()..after.events.size() {
    key = (Text(section_id), order)
    if not before.events.has(key)
        and after.events.get(key) is some(event)
        and is_wanted(event.deed) {
      return true
    }
  }

  false
}
