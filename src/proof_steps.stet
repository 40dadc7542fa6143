// Definitions and lemmas that only serve the proofs. Nobody relies on these as they do on
// promise.stet, which can be read without them.
part of state

// ## Batches

// Whether all of these pumps have the same objections and clearances, so the first can speak for
// them.
pub spec fn State.is_batch(self, id: Text, batch: Pumps) -> Bool {
  every serial: Serial {
    every subject: Subject {
      if batch.has(serial) {
        @objection_stands(id, subject, serial) == @objection_stands(id, subject, batch.first)
          and every revision: Int {
            @is_cleared(id, revision, subject, serial)
              == @is_cleared(id, revision, subject, batch.first)
          }
      }
    }
  }
}

// Whether `edges` has every serial at which the section's verdicts and handovers begin or stop.
pub spec fn State.has_edges_in(self, id: Text, edges: Set<Int>) -> Bool {
  has_verdicts = every key: (Text, Int, Int) {
    if key.0 == id and @verdicts.row(key) is some(it) {
      edges.has(it.pumps.first) and edges.has(it.pumps.last + 1)
    }
  }

  has_verdicts and every order: Int {
    if @events.row((id, order))?.handover is some(it) {
      edges.has(it.pumps.first) and edges.has(it.pumps.last + 1)
    }
  }
}

// ## A save that leaves a pump's verdicts alone

// Whether the only new rows that bear on objections are handovers for other pumps.
pub spec fn State.has_same_verdicts(self, before: State, id: Text, serial: Serial) -> Bool {
  identical(@verdicts, before.verdicts) and every order: Int {
    identical(@events.row((id, order)), before.events.row((id, order)))
      or (before.events.row((id, order)) is none
        and not (@events.row((id, order))?.handover is some(added) and added.pumps.has(serial)))
  }
}

pub proof fn same_verdicts_stand(before: State, after: State, id: Text, serial: Serial) {
  require after.has_same_verdicts(before, id, serial)

  claim every subject: Subject {
    after.objection_stands(id, subject, serial) == before.objection_stands(id, subject, serial)
  }

  claim every subject: Subject {
    every revision: Int {
      after.is_cleared(id, revision, subject, serial)
        == before.is_cleared(id, revision, subject, serial)
    }
  }

  prove every key: (Text, Int, Int) {
    every subject: Subject {
      if key.0 == id {
        after.is_handed_over(key, subject, serial) == before.is_handed_over(key, subject, serial)
      }
    }
  }
}

// ## A move's handover

// Whether the handover has an objection for each subject that `joined` have one over and `pumps`
// lack, has none for any other subject than those of `joined`, and comes after every verdict.
pub spec fn State.is_handover_from(
  self,
  id: Text,
  joined: Pumps,
  pumps: Pumps,
  handover: Handover?,
) -> Bool {
  has_no_others = if handover is some(it) {
    it.pumps == pumps
      and (every key: (Text, Int, Int) {
        if key.0 == id and @verdicts.row(key) is not none { key.2 < it.verdict_count }
      })
      and every (subject, key) in it.objections {
        @is_objection((id, key.revision, key.order), subject)
          and @stands_for_any(id, subject, joined)
      }
  }

  has_no_others and every serial: Serial {
    every subject: Subject {
      if pumps.has(serial) and @stands_for_any(id, subject, joined) {
        @objection_stands(id, subject, serial)
          or (handover is some(it) and any entry in it.objections { entry.0 == subject })
      }
    }
  }
}

// Whether the only new row that bears on objections is an event that has this handover.
pub spec fn State.adds_just(self, before: State, id: Text, handover: Handover?) -> Bool {
  identical(@verdicts, before.verdicts) and any added: Int {
    before.events.row((id, added)) is none
      and identical(@events.row((id, added))?.handover, handover)
      and every order: Int {
        order == added or identical(@events.row((id, order)), before.events.row((id, order)))
      }
  }
}

pub proof fn handover_stands(
  before: State,
  after: State,
  id: Text,
  joined: Pumps,
  pumps: Pumps,
  handover: Handover?,
  serial: Serial,
  subject: Subject,
) {
  require before.is_handover_from(id, joined, pumps, handover) and pumps.has(serial)
  require after.adds_just(before, id, handover)

  claim after.objection_stands(id, subject, serial)
    == (before.objection_stands(id, subject, serial) or before.stands_for_any(id, subject, joined))

  prove every key: (Text, Int, Int) {
    if key.0 == id {
      after.is_handed_over(key, subject, serial)
        == (before.is_handed_over(key, subject, serial)
          or (handover is some(it)
            and it.objections.has((subject, VerdictKey { revision: key.1, order: key.2 }))))
    }
  }
}

// ## The end of an objection

proof fn ends_by_a_verdict(
  before: State,
  after: State,
  id: Text,
  subject: Subject,
  serial: Serial,
) {
  require every key: (Text, Int, Int) {
    before.verdicts.row(key) is none or after.verdicts.row(key) == before.verdicts.row(key)
  }

  require every key: (Text, Int) {
    before.events.row(key) is none or identical(after.events.row(key), before.events.row(key))
  }

  claim if before.objection_stands(id, subject, serial)
      and not after.objection_stands(id, subject, serial) {
    any key: (Text, Int, Int) {
      key.0 == id and before.verdicts.row(key) is none and after.speaks_on(key, subject, serial)
    }
  }
}
