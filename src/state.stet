// What the server saves. The manual's tables are private to this module, so other code reads them
// through its parts, and every change to them has to pass `State.rules`.
part access
part handovers
part invariants
part numbering
part promise
part proof_steps
part rules
part standing_verdicts
part wordings

import calls
import unicode
import server/backend { User }
import server/members
import server/saved_state { Tx }
import server/store
import ../share/bands { Serial, Status, last_serial }
import ../share/findings { Finding, Subject }
import ../share/moves { Move }
import ../share/opened { OpenedRange }
import ../share/part_labels { part_label }
import ../share/pumps { Pumps, are_shared_out }
import ../share/roles { Duty, Role }
import ./numbers { is_new_number, number_key }
import ./records {
  Change, Deed, Event, Note, Part, Handover, Revision, Section, SectionNumber, UserName, Verdict,
  VerdictKey, Words,
}
import ./vouching { ShownVerdict }

pub type State {
  // By user id. Show these to others, and not email addresses.
  pub names: store.Table<Text, UserName> = store.Table(),
  parts: store.Table<Text, Part, store.InMemory, PartIndexes> = store.Table(),           // by id
  sections: store.Table<Text, Section, store.InMemory, SectionIndexes> = store.Table(),  // by id

  // By the section's id and the revision's number, which counts from 1.
  revisions: store.Table<(Text, Int), Revision> = store.Table(),
  changes: store.Table<Int, Change> = store.Table(),  // by number, counting from 1

  // By the section's id, the revision's number, and the order in which they were given.
  verdicts: store.Table<(Text, Int, Int), Verdict> = store.Table(),

  // By the section's id, and the order in which they happened.
  events: store.Table<(Text, Int), Event> = store.Table(),
}

pub State is store.Tables

pub data PartIndexes { number_key: store.Index<Text> }

pub PartIndexes is store.Indexes<Text, Part> {
  fn add_keys(edit self, _id: Text, part: Part) { @number_key.add(number_key(part.code)) }
}

pub data SectionIndexes { number_key: store.Index<Text> }

pub SectionIndexes is store.Indexes<Text, Section> {
  fn add_keys(edit self, _id: Text, section: Section) {
    @number_key.add(number_key(section.number))
  }
}

pub const database = saved_state.Database<State>.new()

// Users sign in with an email address that they've shown is theirs. Their session is in a cookie.
pub const store_options: saved_state.Options = saved_state.Options {
  members: members.Options {
    token_transport: :cookie,
    names: :confirmed_emails,
    top_role: Role.admin.rank,  // This lets one admin remove another who has left.
  },
}

pub State is saved_state.Stored {
  keeps_members = true
  keeps_jobs = true
  staff_role = Role.admin.rank  // Only admins may call an export that takes `Staff`.

  // These are tested after every change, which saves nothing if one is broken. `proved require`
  // also has the prover show that no mutation ever breaks one.
  fn rules(before: State, after: State, edit tx: Tx) {
    // A new table won't compile until it's listed here, as a reminder to give it rules.
    State { names: _, parts: _, sections: _, revisions: _, changes: _, verdicts: _, events: _ } =
      after

    tx.guard_rule("only an admin sets someone else's name", names_are_own(before, after, tx))

    kept_parts = tx.keeps_rule(
      "a reader can't change a part, and nobody removes one",
      parts_are_kept(before, after, tx),
    )
    proved require kept_parts

    kept_part_numbers = tx.keeps_rule(
      "a part keeps its number once a revision or a change names it",
      used_parts_keep_numbers(before, after),
    )
    proved require kept_part_numbers

    kept_numbers_apart = tx.keeps_rule(
      "no part or section is given a number that counts as another's",
      new_numbers_are_free(before, after),
    )
    proved require kept_numbers_apart

    kept_sections = tx.keeps_rule(
      "only writers change a section, and it keeps its past",
      sections_move_on(before, after, tx),
    )
    proved require kept_sections

    kept_revisions = tx.keeps_rule(
      "a revision is its writer's own, and is never altered",
      revisions_are_signed(before, after, tx),
    )
    proved require kept_revisions

    kept_changes = tx.keeps_rule(
      "an engineer logs a change, and it can then only be withdrawn",
      changes_are_signed(before, after, tx),
    )
    proved require kept_changes

    kept_verdicts = tx.keeps_rule(
      "a verdict is an engineer's own, and is never altered",
      verdicts_are_signed(before, after, tx),
    )
    proved require kept_verdicts

    kept_apart = tx.keeps_rule(
      "nobody gives a verdict on their own section",
      verdicts_are_independent(before, after, tx),
    )
    proved require kept_apart

    kept_fresh = tx.keeps_rule(
      "a verdict is only given on a wording's latest revision, and for just its pumps",
      verdicts_are_fresh(before, after),
    )
    proved require kept_fresh

    kept_subjects = tx.keeps_rule(
      "a verdict is on a logged change that counts, or that an objection stands over",
      verdicts_have_subjects(before, after),
    )
    proved require kept_subjects

    kept_order = tx.keeps_rule(
      "a verdict is saved after all the earlier ones",
      verdicts_are_in_order(before, after),
    )
    proved require kept_order

    kept_retired = tx.keeps_rule(
      "a retired section takes no revisions, moves or verdicts",
      retired_sections_rest(before, after),
    )
    proved require kept_retired

    kept_events = tx.keeps_rule(
      "a record in a section's history is its writer's own, and is never altered",
      events_are_signed(before, after, tx),
    )
    proved require kept_events

    kept_history = tx.keeps_rule(
      "each retiring, restoring and renumbering is recorded",
      deeds_are_recorded(before, after),
    )
    proved require kept_history

    kept_moves = tx.keeps_rule(
      "a wording's first serial changes only by a recorded move",
      moves_are_recorded(before, after),
    )
    proved require kept_moves

    kept_answerable = tx.keeps_rule(
      "an objection that's handed over stands until the next verdict",
      handovers_are_in_order(before, after),
    )
    proved require kept_answerable

    // From this, `wrong_until_answered` shows that only an engineer's verdict ends a warning.
    if not tx.skips_proof {
      proved require keeps_the_evidence(before, after, tx)
    }
  }

  // These are tested and proved in the same way. A release also tests them on the rows that it
  // starts with.
  fn invariants(before: State, after: State, edit checks: saved_state.Checks) {
    kept_latest =
      checks.keeps_rule("a section's latest revision exists", latest_revisions_exist(before, after))
    proved require kept_latest

    kept_numbers = checks.keeps_rule(
      "a section's revisions count up from 1, with no gaps",
      revisions_have_no_gaps(before, after),
    )
    proved require kept_numbers

    kept_first_wordings = checks.keeps_rule(
      "a section's first wording begins at serial 1",
      first_wordings_begin_at_one(before, after),
    )
    proved require kept_first_wordings

    kept_log = checks.keeps_rule(
      "the changes count up from 1, with no gaps",
      changes_have_no_gaps(before, after),
    )
    proved require kept_log

    kept_named_parts = checks.keeps_rule(
      "every part that a revision or a change names exists",
      named_parts_exist(before, after),
    )
    proved require kept_named_parts
  }
}

pub spec fn State.latest_revision(self, section_id: Str) -> Int? {
  @sections.row(section_id)?.revision
}

pub spec fn State.latest_note(self, section_id: Text) -> Note? {
  @revisions.row((section_id, try @latest_revision(section_id)))?.note
}

// ## Saving rows

pub fn State.put_part(edit self, id: Str, take part: Part) { @parts.put(id, part) }

pub fn State.add_section(edit self, tx: Tx, id: Str, number: SectionNumber, take words: Words) {
  @sections.insert(id, Section { number, revision: 1, writer_ids: [tx.user_id] })
  @revisions.insert((id, 1), Revision { words, note: "", writer_id: tx.user_id, at: tx.now })
}

// This starts a new wording, unless one already begins at `first_serial`.
pub fn State.add_revision(
  edit self,
  tx: Tx,
  id: Str,
  first_serial: Serial,
  take words: Words,
  note: Note,
) {
  var section = @sections.get(id) else panic("the caller has found this section")
  section.revision += 1
  if section.moved_to.has(section.revision) { panic("only a saved revision is ever moved") }
  if not section.writer_ids.has(tx.user_id) { section.writer_ids.push(tx.user_id) }
  revision = Revision { words, note, writer_id: tx.user_id, at: tx.now, first_serial }
  @revisions.insert((id, section.revision), revision)
  @sections.put(id, section)
}

// Does the deed, and records it in the section's history.
pub fn State.apply_deed(
  edit self,
  tx: Tx,
  id: Str,
  take deed: Deed,
  take handover: Handover? = none,
) {
  var section = @sections.get(id) else panic("the caller has found this section")
  match deed {
    :retired(_) => section.is_retired = true
    :restored => section.is_retired = false
    :renumbered(_, to) => section.number = to
    :moved(from, to, _) => section.moved_to = @after_move(id, from, to)
  }

  event = Event { deed, revision: section.revision, writer_id: tx.user_id, at: tx.now, handover }
  @events.insert((id, @events.size()), event)
  @sections.put(id, section)
}

pub fn State.add_change(edit self, take change: Change) -> Int {
  number = @changes.size() + 1
  @changes.insert(number, change)
  number
}

pub fn State.put_change(edit self, number: Int, take change: Change) {
  @changes.put(number, change)
}

pub fn State.add_verdicts(edit self, section_id: Str, revision: Int, given: [Verdict]) {
  for verdict in given {
    invariant @verdicts.size() >= (old @verdicts).size()

    // The only rows that have changed are new ones, which hold these verdicts on this revision.
    invariant every key: (Text, Int, Int) {
      @verdicts.row(key) == (old @verdicts).row(key)
        or ((old @verdicts).row(key) is none
          and key.0 == section_id
          and key.1 == revision
          and (old @verdicts).size() <= key.2 < @verdicts.size()
          and @verdicts.row(key) is some(added)
          and given.has(added))
    }

    @verdicts.insert((section_id, revision, @verdicts.size()), verdict)
  }
}
