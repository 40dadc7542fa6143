// What the board promises, said of the saved rows alone. The queries' claims are written in these
// words, so none of this may call the code that it judges.
part of state

// Where a revision's wording begins now.
pub spec fn State.begins_at(self, id: Text, revision: Int) -> Serial? {
  written = try @revisions.row((id, revision))
  section = @sections.row(id) else return written.first_serial
  section.moved_to.get(revision) else written.first_serial
}

// Whether this revision has the section's words for this pump. The pump's wording is the last to
// begin at or before it, and that wording's latest revision is the one that's shown.
pub spec fn State.shows(self, id: Text, revision: Int, serial: Serial) -> Bool {
  first = @begins_at(id, revision) else return false
  first <= serial and every other: Int {
    if @begins_at(id, other) is some(rival) and rival <= serial {
      rival < first or (rival == first and other <= revision)
    }
  }
}

// Whether the span's revision is shown for its pumps, and for no others.
pub spec fn State.is_span(self, id: Text, span: Span) -> Bool {
  every serial: Serial { @shows(id, span.revision, serial) == span.pumps.has(serial) }
}

pub spec fn State.share_a_wording(self, id: Text, one: Serial, other: Serial) -> Bool {
  any revision: Int { @shows(id, revision, one) and @shows(id, revision, other) }
}

// How a section stands for one pump.
pub spec fn State.status_for(self, id: Text, serial: Serial) -> Status {
  is_objected_to = any subject: Subject {
    @has_to_clear(id, subject, serial) and @status_against(id, subject, serial) is :wrong
  }

  is_cleared = every subject: Subject {
    if @has_to_clear(id, subject, serial) { @status_against(id, subject, serial) is :confirmed }
  }

  if is_objected_to { :wrong } else if is_cleared { :confirmed } else { :unchecked }
}

// Whether the section has to be cleared for `subject` before it's confirmed for this pump.
pub spec fn State.has_to_clear(self, id: Text, subject: Subject, serial: Serial) -> Bool {
  :change(number) = subject else return true
  change = @changes.row(number) else return false
  if change.first_serial > serial { return false }
  if @objection_stands(id, subject, serial) { return true }
  section = @sections.row(id) else return false
  if change.withdrawal is some(it) and not section.writer_ids.has(it.engineer_id) { return false }
  any revision: Int {
    @shows(id, revision, serial)
      and @revisions.row((id, revision)) is some(shown)
      and shown.words.part_ids.has(change.part_id)
  }
}

// How the section stands against one step in the design, for this pump.
pub spec fn State.status_against(self, id: Text, subject: Subject, serial: Serial) -> Status {
  if @objection_stands(id, subject, serial) { return :wrong }
  is_cleared = any revision: Int {
    @shows(id, revision, serial) and @is_cleared(id, revision, subject, serial)
  }

  if is_cleared { :confirmed } else { :unchecked }
}

pub spec fn State.objection_stands(self, id: Text, subject: Subject, serial: Serial) -> Bool {
  opaque

  any key: (Text, Int, Int) {
    key.0 == id
      and @is_objection(key, subject)
      and (@is_last_verdict(key, subject, serial) or @is_handed_over(key, subject, serial))
  }
}

pub spec fn State.stands_for_any(self, id: Text, subject: Subject, pumps: Pumps) -> Bool {
  any serial: Serial { pumps.has(serial) and @objection_stands(id, subject, serial) }
}

// Whether an objection stands for every pump that has these words, as it does when it's given.
pub spec fn State.stands_against(self, id: Text, subject: Subject, revision: Int) -> Bool {
  every serial: Serial {
    if @shows(id, revision, serial) { @objection_stands(id, subject, serial) }
  }
}

// Whether this revision has been cleared for this pump, and not objected to since, for any pumps.
pub spec fn State.is_cleared(
  self,
  id: Text,
  revision: Int,
  subject: Subject,
  serial: Serial,
) -> Bool {
  opaque

  any order: Int { @clears((id, revision, order), subject, serial) }
}

spec fn State.clears(self, key: (Text, Int, Int), subject: Subject, serial: Serial) -> Bool {
  @speaks_on(key, subject, serial) and every later: Int {
    later < key.2 or not @is_objection((key.0, key.1, later), subject)
  }
}

pub spec fn State.section_ids(self, is_retired: Bool) -> List<Text> {
  @sections.entries().filter(entry => entry.1.is_retired == is_retired).map(entry => entry.0)
}

pub spec fn State.saved_section(self, id: Text) -> Section? { @sections.row(id) }
pub spec fn State.has_part(self, id: Text) -> Bool { @parts.row(id) is not none }
pub spec fn State.saved_changes(self) -> List<(Int, Change)> { @changes.entries() }

pub spec fn State.saved_words(self, id: Text, revision: Int) -> Words? {
  @revisions.row((id, revision))?.words
}

// Whether this verdict is the last to have been given on `subject` for this pump.
spec fn State.is_last_verdict(
  self,
  key: (Text, Int, Int),
  subject: Subject,
  serial: Serial,
) -> Bool {
  @speaks_on(key, subject, serial) and every other: (Text, Int, Int) {
    if other.0 == key.0 and @speaks_on(other, subject, serial) {
      (other.2, other.1) <= (key.2, key.1)
    }
  }
}

// Whether a move has given the pump this objection, and it has had no verdict on `subject` since.
spec fn State.is_handed_over(
  self,
  key: (Text, Int, Int),
  subject: Subject,
  serial: Serial,
) -> Bool {
  any order: Int {
    @events.row((key.0, order))?.handover is some(it)
      and it.pumps.has(serial)
      and it.objections.has((subject, VerdictKey { revision: key.1, order: key.2 }))
      and @is_unanswered(key.0, subject, serial, it)
  }
}

spec fn State.is_unanswered(
  self,
  id: Text,
  subject: Subject,
  serial: Serial,
  handover: Handover,
) -> Bool {
  every key: (Text, Int, Int) {
    if key.0 == id and @speaks_on(key, subject, serial) { key.2 < handover.verdict_count }
  }
}

spec fn State.is_objection(self, key: (Text, Int, Int), subject: Subject) -> Bool {
  @verdicts.row(key) is some(it) and it.subject == subject and it.finding is :needs_rewrite
}

spec fn State.speaks_on(self, key: (Text, Int, Int), subject: Subject, serial: Serial) -> Bool {
  @verdicts.row(key) is some(verdict) and verdict.subject == subject and verdict.pumps.has(serial)
}

// Whether this pump has the same words for the section as it had before, and the same verdicts.
pub spec fn State.is_as_it_was(self, before: State, id: Text, serial: Serial) -> Bool {
  has_same_words = every revision: Int {
    @shows(id, revision, serial) == before.shows(id, revision, serial)
      and if @shows(id, revision, serial) {
        @saved_words(id, revision) == before.saved_words(id, revision)
      }
  }

  has_same_handovers = every order: Int {
    if not identical(@events.row((id, order)), before.events.row((id, order))) {
      before.events.row((id, order)) is none
        and not (@events.row((id, order))?.handover is some(added) and added.pumps.has(serial))
    }
  }

  has_same_words and has_same_handovers and every key: (Text, Int, Int) {
    if key.0 == id and @verdicts.row(key) != before.verdicts.row(key) {
      before.verdicts.row(key) is none
        and @verdicts.row(key) is some(added)
        and not added.pumps.has(serial)
    }
  }
}

// Whether each pump has the same warnings as it had before.
pub spec fn State.has_same_warnings(self, before: State, id: Text) -> Bool {
  every serial: Serial {
    (@status_for(id, serial) is :wrong) == (before.status_for(id, serial) is :wrong)
  }
}

// ## The harm that must never happen

// No pump is given two texts for one section.
pub proof fn never_two_wordings(db: State, id: Text, one: Int, other: Int, serial: Serial) {
  claim if db.shows(id, one, serial) and db.shows(id, other, serial) { one == other }
}

// Nobody is told to trust words that no engineer has vouched for, whichever parts the writer lists.
pub proof fn never_confirmed_unread(db: State, id: Text, revision: Int, serial: Serial) {
  claim if db.status_for(id, serial) is :confirmed and db.shows(id, revision, serial) {
    any order: Int {
      db.verdicts.row((id, revision, order)) is some(verdict)
        and verdict.pumps.has(serial)
        and verdict.finding is :still_right
    }
  }

  prove db.has_to_clear(id, :original, serial)
}

// Nobody is told to trust a section on a pump whose part has changed, unless a verdict on those
// very words has cleared that change, or someone who didn't write them has withdrawn it.
pub proof fn no_change_slips_by(db: State, id: Text, revision: Int, number: Int, serial: Serial) {
  claim if db.status_for(id, serial) is :confirmed
      and db.sections.row(id) is some(section)
      and db.shows(id, revision, serial)
      and db.revisions.row((id, revision)) is some(shown)
      and db.changes.row(number) is some(change)
      and shown.words.part_ids.has(change.part_id)
      and change.first_serial <= serial {
    (change.withdrawal is some(it) and not section.writer_ids.has(it.engineer_id))
      or any order: Int {
        db.verdicts.row((id, revision, order)) is some(verdict)
          and verdict.pumps.has(serial)
          and verdict.subject == :change(number)
          and verdict.finding is :still_right
      }
  }

  prove if db.status_for(id, serial) is :confirmed
      and db.has_to_clear(id, :change(number), serial) {
    db.status_against(id, :change(number), serial) is :confirmed
  }
}

// Nobody is told to trust a section on a pump that an objection covers, whatever has become of the
// section's text, its parts or the change.
pub proof fn no_objection_slips_by(db: State, id: Text, number: Int, serial: Serial) {
  claim if db.objection_stands(id, :original, serial) { db.status_for(id, serial) is :wrong }
  claim if db.objection_stands(id, :change(number), serial)
      and db.changes.row(number) is some(change)
      and change.first_serial <= serial {
    db.status_for(id, serial) is :wrong
  }

  prove db.has_to_clear(id, :original, serial)
  prove if db.objection_stands(id, :change(number), serial)
      and db.changes.row(number) is some(change)
      and change.first_serial <= serial {
    db.has_to_clear(id, :change(number), serial)
  }
}

// No verdict or record is altered, no change moves, and a new verdict is from an engineer who
// didn't write the section. `State.rules` has that proved of every save.
spec fn keeps_the_evidence(before: State, after: State, tx: Tx) -> Bool {
  keeps_serials = every number: Int {
    if before.changes.row(number) is some(change) {
      after.changes.row(number)?.first_serial == change.first_serial
    }
  }

  keeps_records = every key: (Text, Int) {
    before.events.row(key) is none or identical(after.events.row(key), before.events.row(key))
  }

  keeps_serials and keeps_records and every key: (Text, Int, Int) {
    if after.verdicts.row(key) != before.verdicts.row(key) {
      before.verdicts.row(key) is none
        and may(tx, :vouch)
        and after.verdicts.row(key) is some(verdict)
        and after.sections.row(key.0) is some(section)
        and not section.writer_ids.has(verdict.engineer_id)
    }
  }
}

// So whatever else a save does, a section that's wrong for a pump stays so, unless that save has a
// verdict that ends an objection, by an engineer who didn't write the section.
pub proof fn wrong_until_answered(before: State, after: State, tx: Tx, id: Text, serial: Serial) {
  require keeps_the_evidence(before, after, tx)

  claim if before.status_for(id, serial) is :wrong and after.status_for(id, serial) is not :wrong {
    may(tx, :vouch) and any key: (Text, Int, Int) {
      key.0 == id
        and before.verdicts.row(key) is none
        and after.verdicts.row(key) is some(verdict)
        and verdict.pumps.has(serial)
        and before.objection_stands(id, verdict.subject, serial)
        and not after.objection_stands(id, verdict.subject, serial)
        and after.sections.row(id) is some(section)
        and not section.writer_ids.has(verdict.engineer_id)
    }
  }

  prove every subject: Subject {
    if before.has_to_clear(id, subject, serial) and after.objection_stands(id, subject, serial) {
      after.has_to_clear(id, subject, serial)
    }
  }

  prove every subject: Subject {
    if before.objection_stands(id, subject, serial)
        and not after.objection_stands(id, subject, serial) {
      any key: (Text, Int, Int) {
        key.0 == id and before.verdicts.row(key) is none and after.speaks_on(key, subject, serial)
      }
    }
  } by {
    ends_by_a_verdict(before, after, id, subject, serial)
  }
}
