// What the board promises, said of the saved rows alone. The queries' claims are written in these
// words, so none of this may call the code that it judges.
part of state

// How a section stands for one pump.
pub spec fn State.status_for(self, id: Text, serial: Serial) -> Status {
  is_objected_to = any subject: Subject {
    @has_to_clear(id, subject, serial) and @status_against(id, subject) is :wrong
  }

  is_cleared = every subject: Subject {
    if @has_to_clear(id, subject, serial) { @status_against(id, subject) is :confirmed }
  }

  if is_objected_to { :wrong } else if is_cleared { :confirmed } else { :unchecked }
}

// Whether the section has to be cleared for `subject` before it's confirmed for this pump.
pub spec fn State.has_to_clear(self, id: Text, subject: Subject, serial: Serial) -> Bool {
  :change(number) = subject else return true
  change = @changes.row(number) else return false
  if change.first_serial > serial { return false }
  if @objection_stands(id, subject) { return true }
  section = @sections.row(id) else return false
  latest = @revisions.row((id, section.revision)) else return false
  if change.withdrawal is some(it) and not section.writer_ids.has(it.engineer_id) { return false }
  latest.wording.part_ids.has(change.part_id)
}

// How the section stands against one step in the design.
pub spec fn State.status_against(self, id: Text, subject: Subject) -> Status {
  if @objection_stands(id, subject) { return :wrong }
  section = @sections.row(id) else return :unchecked
  if @is_last_word(id, section.revision, subject, :still_right) { :confirmed } else { :unchecked }
}

pub spec fn State.objection_stands(self, id: Text, subject: Subject) -> Bool {
  any revision: Int { @is_last_word(id, revision, subject, :needs_rewrite) }
}

pub spec fn State.section_ids(self, is_retired: Bool) -> List<Text> {
  @sections.entries().filter(entry => entry.1.is_retired == is_retired).map(entry => entry.0)
}

pub spec fn State.saved_section(self, id: Text) -> Section? { @sections.row(id) }
pub spec fn State.saved_changes(self) -> List<(Int, Change)> { @changes.entries() }

// Whether the section's last verdict on `subject` is on this revision, and has this finding.
pub spec fn State.is_last_word(
  self,
  id: Text,
  revision: Int,
  subject: Subject,
  finding: Finding,
) -> Bool {
  any order: Int {
    @verdicts.row((id, revision, order)) is some(verdict)
      and verdict.subject == subject
      and verdict.finding == finding
      and every later: (Text, Int, Int) {
        if later.0 == id and later > (id, revision, order) {
          @verdicts.row(later)?.subject != subject
        }
      }
  }
}

// ## The harm that must never happen

// Nobody is told to trust a section on a pump whose part has changed, unless a verdict on those
// very words has cleared that change, or someone who didn't write them has withdrawn it.
pub proof fn no_change_slips_by(db: State, id: Text, number: Int, serial: Serial) {
  claim if db.status_for(id, serial) is :confirmed
      and db.sections.row(id) is some(section)
      and db.revisions.row((id, section.revision)) is some(latest)
      and db.changes.row(number) is some(change)
      and latest.wording.part_ids.has(change.part_id)
      and change.first_serial <= serial {
    (change.withdrawal is some(it) and not section.writer_ids.has(it.engineer_id))
      or any order: Int {
        db.verdicts.row((id, section.revision, order)) is some(verdict)
          and verdict.subject == :change(number)
          and verdict.finding is :still_right
      }
  }

  prove if db.status_for(id, serial) is :confirmed
      and db.has_to_clear(id, :change(number), serial) {
    db.status_against(id, :change(number)) is :confirmed
  }
}

// Nobody is told to trust a section on a pump that an objection covers, whatever has become of the
// section's text, its parts or the change.
pub proof fn no_objection_slips_by(db: State, id: Text, number: Int, serial: Serial) {
  claim if db.objection_stands(id, :original) { db.status_for(id, serial) is :wrong }
  claim if db.objection_stands(id, :change(number))
      and db.changes.row(number) is some(change)
      and change.first_serial <= serial {
    db.status_for(id, serial) is :wrong
  }

  prove db.has_to_clear(id, :original, serial)
  prove if db.objection_stands(id, :change(number))
      and db.changes.row(number) is some(change)
      and change.first_serial <= serial {
    db.has_to_clear(id, :change(number), serial)
  }
}

// No verdict is altered, no change moves, and a new verdict is from an engineer who didn't write
// the section. `State.rules` has that proved of every save.
spec fn keeps_the_evidence(before: State, after: State, tx: Tx) -> Bool {
  keeps_serials = every number: Int {
    if before.changes.row(number) is some(change) {
      after.changes.row(number)?.first_serial == change.first_serial
    }
  }

  keeps_serials and every key: (Text, Int, Int) {
    if after.verdicts.row(key) != before.verdicts.row(key) {
      before.verdicts.row(key) is none
        and may(tx, :vouch)
        and after.verdicts.row(key) is some(verdict)
        and after.sections.row(key.0) is some(section)
        and not section.writer_ids.has(verdict.engineer_id)
    }
  }
}

// So whatever else a save does, a section that's wrong for a pump stays so, unless that save has a
// verdict that ends an objection, by an engineer who didn't write the section.
pub proof fn wrong_until_answered(before: State, after: State, tx: Tx, id: Text, serial: Serial) {
  require keeps_the_evidence(before, after, tx)

  claim if before.status_for(id, serial) is :wrong and after.status_for(id, serial) is not :wrong {
    may(tx, :vouch) and any key: (Text, Int, Int) {
      key.0 == id
        and before.verdicts.row(key) is none
        and after.verdicts.row(key) is some(verdict)
        and before.objection_stands(id, verdict.subject)
        and not after.objection_stands(id, verdict.subject)
        and after.sections.row(id) is some(section)
        and not section.writer_ids.has(verdict.engineer_id)
    }
  }

  prove every subject: Subject {
    if before.has_to_clear(id, subject, serial) and after.objection_stands(id, subject) {
      after.has_to_clear(id, subject, serial)
    }
  }

  prove every subject: Subject {
    if before.objection_stands(id, subject) and not after.objection_stands(id, subject) {
      any key: (Text, Int, Int) {
        key.0 == id
          and before.verdicts.row(key) is none
          and after.verdicts.row(key)?.subject == subject
      }
    }
  } by {
    ends_by_a_verdict(before, after, id, subject)
  }
}

proof fn ends_by_a_verdict(before: State, after: State, id: Text, subject: Subject) {
  require every key: (Text, Int, Int) {
    before.verdicts.row(key) is none or after.verdicts.row(key) == before.verdicts.row(key)
  }

  claim if before.objection_stands(id, subject) and not after.objection_stands(id, subject) {
    any key: (Text, Int, Int) {
      key.0 == id
        and before.verdicts.row(key) is none
        and after.verdicts.row(key)?.subject == subject
    }
  }
}
