// Which verdicts stand for a pump, and so why a section is wrong or confirmed for it. Each verdict
// records the pumps that it was given for. That's how a new wording inherits an objection, and a
// moved pump keeps one.
part of state

// Gives the verdict to show on each subject, for a pump that has the words of `revision`.
pub fn State.shown_verdicts(
  self,
  _user: User,
  section_id: Str,
  revision: Int,
  serial: Serial,
) -> Map<Subject, ShownVerdict> {
  claim every subject: Subject {
    vouching.is_objected_to(subject, result) == @objection_stands(section_id, subject, serial)
  }

  claim every subject: Subject {
    if not @objection_stands(section_id, subject, serial) {
      result.has(subject) == @is_cleared(section_id, revision, subject, serial)
        and (result.get(subject)?.revision else revision) == revision
    }
  }

  var found = @clearances(section_id, revision, serial)
  spec cleared = found

  // Of several over one subject, the last here is shown: the latest to these words, or else the
  // latest.
  objections =
    @objections(section_id, serial).sorted_by(((_, key)) => (key.revision == revision, key.order))
  for at, (subject, key) in objections {
    invariant every other: Subject {
      if any done in objections[..at] { done.0 == other } {
        vouching.is_objected_to(other, found)
      } else {
        found.get(other) == cleared.get(other)
      }
    }

    found[subject] = ShownVerdict { verdict: @verdict(section_id, key), revision: key.revision }
  }

  found
}

fn State.verdict(self, section_id: Str, key: VerdictKey) -> Verdict {
  @verdicts.get((section_id, key.revision, key.order))
    else panic("the caller has found this verdict")
}

fn State.clearances(
  self,
  section_id: Str,
  revision: Int,
  serial: Serial,
) -> Map<Subject, ShownVerdict> {
  claim every subject: Subject {
    result.has(subject) == @is_cleared(section_id, revision, subject, serial)
  }

  claim every _, it in result {
    it.revision == revision and it.verdict.finding is :still_right
  }

  // Going from the newest saves copying those that have been superseded.
  var found = Map<Subject, ShownVerdict>(), doubted = Set<Subject>()
  for row in @verdicts.all().under((section_id, revision)).reversed() {
    invariant every _, it in found {
      it.revision == revision and it.verdict.finding is :still_right
    }

    invariant every step: Subject {
      doubted.has(step) == any order: Int {
        @is_objection((section_id, revision, order), step)
          and not _rest.rows_left().has((Text(section_id), revision, order))
      }
    }

    invariant every step: Subject {
      found.has(step) == any order: Int {
        @clears((section_id, revision, order), step, serial)
          and not _rest.rows_left().has((Text(section_id), revision, order))
      }
    }

    invariant every passed: Int {
      every order: Int {
        if @verdicts.row((section_id, revision, passed)) is not none
            and not _rest.rows_left().has((Text(section_id), revision, passed))
            and _rest.rows_left().has((Text(section_id), revision, order)) {
          order < passed
        }
      }
    }

    (subject, finding, pumps) = row.read(it => (it.subject, it.finding, it.pumps))

    // The walk has passed just the later verdicts on this revision.
    prove row.key().0 == section_id and row.key().1 == revision
    prove every order: Int {
      if @verdicts.row((section_id, revision, order)) is not none {
        _rest.rows_left().has((Text(section_id), revision, order)) == (order < row.key().2)
      }
    }

    prove every step: Subject {
      @clears(row.key(), step, serial)
        == (step == subject
          and finding is :still_right
          and pumps.has(serial)
          and not doubted.has(subject))
    }

    if finding is :needs_rewrite {
      _ = doubted.add(subject)
    } else if pumps.has(serial) and not doubted.has(subject) and not found.has(subject) {
      found[subject] = ShownVerdict { verdict: row.value(), revision }
    }
  }

  found
}

// ## Objections

// Gives the objections that stand for a pump, even over changes that only later pumps have. Moves
// can give it several over one subject. Asking for `only` one subject is quicker.
fn State.objections(
  self,
  section_id: Str,
  serial: Serial,
  only: Subject? = none,
) -> List<(Subject, VerdictKey)> {
  claim every subject: Subject {
    if only is none or only == subject {
      (any it in result { it.0 == subject }) == @objection_stands(section_id, subject, serial)
    }
  }

  claim every (subject, key) in result {
    @is_objection((section_id, key.revision, key.order), subject)
  }

  last_verdicts = @last_verdicts(section_id, serial, only)
  var found = List<(Subject, VerdictKey)>()
  for subject, (key, finding) in last_verdicts {
    invariant every it in found { last_verdicts.get(it.0) == (it.1, Finding.needs_rewrite) }
    invariant every step, last in last_verdicts {
      if last.1 is :needs_rewrite and not _rest.has(step) { found.has((step, last.0)) }
    }

    if finding is :needs_rewrite { found.push((subject, key)) }
  }

  handovers = @handovers(section_id, serial)
  for at, handover in handovers {
    invariant every (subject, key) in found {
      @is_objection((section_id, key.revision, key.order), subject)
        and @objection_stands(section_id, subject, serial)
    }

    invariant every step, last in last_verdicts {
      if last.1 is :needs_rewrite { found.has((step, last.0)) }
    }

    invariant every done in handovers[..at] {
      every (subject, key) in done.objections {
        if (only is none or only == subject)
            and @is_objection((section_id, key.revision, key.order), subject)
            and @is_unanswered(section_id, subject, serial, done) {
          found.has((subject, key))
        }
      }
    }

    found.extend(@unanswered(section_id, handover, last_verdicts, serial, only))
  }

  found
}

spec fn State.are_last_verdicts(
  self,
  id: Text,
  serial: Serial,
  only: Subject?,
  found: Map<Subject, (VerdictKey, Finding)>,
) -> Bool {
  has_no_others = every subject, (key, finding) in found {
    @is_last_verdict((id, key.revision, key.order), subject, serial)
      and @verdicts.row((id, key.revision, key.order))?.finding == finding
  }

  has_no_others and every key: (Text, Int, Int) {
    every subject: Subject {
      if key.0 == id and @speaks_on(key, subject, serial) and (only is none or only == subject) {
        found.has(subject)
      }
    }
  }
}

// A move can give a pump an earlier revision, so its last verdict needn't be on the highest.
fn State.last_verdicts(
  self,
  section_id: Str,
  serial: Serial,
  only: Subject?,
) -> Map<Subject, (VerdictKey, Finding)> {
  claim @are_last_verdicts(section_id, serial, only, result)

  var found = Map<Subject, (VerdictKey, Finding)>()
  for row in @verdicts.all().under(section_id) {
    invariant every step, (best, said) in found {
      (only is none or only == step)
        and @speaks_on((section_id, best.revision, best.order), step, serial)
        and @verdicts.row((section_id, best.revision, best.order))?.finding == said
    }

    invariant every other: (Text, Int, Int) {
      if other.0 == section_id
          and @verdicts.row(other) is some(it)
          and it.pumps.has(serial)
          and (only is none or only == it.subject)
          and not _rest.rows_left().has(other) {
        found.get(it.subject) is some((best, _))
          and (other.2, other.1) <= (best.order, best.revision)
      }
    }

    if not row.read(it => it.pumps.has(serial) and (only is none or only == it.subject)) {
      continue
    }

    (subject, finding) = row.read(it => (it.subject, it.finding))
    key = VerdictKey { revision: row.key().1, order: row.key().2 }
    if found.get(subject) is some((rival, _))
        and (rival.order, rival.revision) > (key.order, key.revision) {
      continue
    }

    found[subject] = (key, finding)
  }

  found
}

spec fn State.are_handovers_for(self, id: Text, serial: Serial, handovers: [Handover]) -> Bool {
  has_no_others = every it in handovers {
    it.pumps.has(serial)
      and any order: Int { identical(@events.row((id, order))?.handover, some(it)) }
  }

  has_no_others and every order: Int {
    if @events.row((id, order))?.handover is some(it) and it.pumps.has(serial) {
      any known in handovers { identical(known, it) }
    }
  }
}

fn State.handovers(self, section_id: Str, serial: Serial) -> List<Handover> {
  claim @are_handovers_for(section_id, serial, result)

  var found = List<Handover>()
  for row in @events.all().under(section_id) {
    invariant every known in found {
      known.pumps.has(serial) and any order: Int {
        identical(@events.row((section_id, order))?.handover, some(known))
      }
    }

    invariant every key: (Text, Int) {
      if key.0 == section_id
          and @events.row(key)?.handover is some(saved)
          and saved.pumps.has(serial) {
        (any known in found { identical(known, saved) }) or _rest.rows_left().has(key)
      }
    }

    if row.read(it => it.handover?.pumps.has(serial) == true) and row.value().handover is some(it) {
      prove identical(@events.row((section_id, row.key().1))?.handover, some(it))
      found.push(it)
    }
  }

  found
}

// Gives those of a handover's objections that still stand for a pump with these last verdicts.
fn State.unanswered(
  self,
  section_id: Str,
  handover: Handover,
  last_verdicts: Map<Subject, (VerdictKey, Finding)>,
  serial: Serial,
  only: Subject?,
) -> List<(Subject, VerdictKey)> {
  proved require @are_last_verdicts(section_id, serial, only, last_verdicts)
  claim every subject: Subject {
    every key: VerdictKey {
      result.has((subject, key))
        == (handover.objections.has((subject, key))
          and (only is none or only == subject)
          and @is_objection((section_id, key.revision, key.order), subject)
          and @is_unanswered(section_id, subject, serial, handover))
    }
  }

  handover.objections.filter(((subject, key)) => {
    (only is none or only == subject)
      and not (last_verdicts.get(subject) is some((last, _))
        and last.order >= handover.verdict_count)
      and @verdicts.read((section_id, key.revision, key.order), it => (it.subject, it.finding))
        == (subject, :needs_rewrite)
  })
}
