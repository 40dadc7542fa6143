// Who may see and do what. Everyone who is signed in may read the whole manual, so each function
// that gives out rows takes a User, which a visitor's call doesn't have.
part of state

pub fn duties(user: User) -> List<Duty> {
  Duty.all.filter(duty => roles.with_rank(user.role).may(duty))
}

// Returns why the user's role rules out `duty`, or none if it doesn't.
pub fn duty_refusal(user: User, duty: Duty) -> Text? {
  if duties(user).has(duty) { none } else { Text(refusal(duty)) }
}

pub fn permit(tx: Tx, duty: Duty) {
  if not may(tx, duty) { fail calls.forbidden(refusal(duty)) }
}

table refusal(duty: Duty) -> Str {
  :list_parts    => "Only writers and engineers can change the list of parts."
  :write         => "Only writers can change the manual's sections."
  :vouch         => "Only engineers can log changes and give verdicts."
  :manage_people => "Only admins can manage people."
}

pub fn State.name_of(self, _user: User, id: Str) -> Text { @names.get(id) else "" }

// ## Parts

pub fn State.all_parts(self, _user: User) -> List<(Text, Part)> { @parts.all().to_list() }

pub fn State.part(self, _user: User, id: Str) -> Part {
  @parts.get(id) else fail calls.not_found("There's no such part.")
}

pub fn State.label_of_part(self, user: User, id: Str) -> Text {
  part = @part(user, id)
  part_label(part.name, part.code)
}

// ## Sections

pub fn State.all_sections(self, _user: User) -> List<(Text, Section)> { @sections.all().to_list() }

pub fn is_writer_of(user_id: Str, section: Section) -> Bool { section.writer_ids.has(user_id) }

pub fn State.section(self, _user: User, id: Str) -> Section {
  @sections.get(id) else fail calls.not_found("There's no such section.")
}

pub fn State.revision(self, _user: User, section_id: Str, number: Int) -> Revision {
  @revisions.get((section_id, number)) else fail calls.not_found("There's no such revision.")
}

pub fn State.has_revision(self, section_id: Str, number: Int) -> Bool {
  number >= 1 and @revisions.has((section_id, number))
}

// Gives the oldest first.
pub fn State.events_of(self, _user: User, section_id: Str) -> List<Event> {
  @events.all().under(section_id).values()
}

// ## Design changes

pub fn State.all_changes(self, _user: User) -> List<(Int, Change)> { @changes.all().to_list() }

pub fn State.change(self, _user: User, number: Int) -> Change {
  @changes.get(number) else fail calls.not_found("There's no such change.")
}

// Returns why this engineer may not withdraw the change, or none if they may. Withdrawing can leave
// a section confirmed, so it would be a way to clear one's own.
pub fn State.withdrawal_refusal(self, engineer_id: Str, change: Change) -> Text? {
  if change.withdrawal is not none { return "This change has already been withdrawn." }
  if @writes_about(engineer_id, change.part_id) {
    return "You wrote a section about this part, so another engineer has to withdraw the change."
  }

  none
}

// Old revisions and retired sections count, since their writer can bring either back at will.
fn State.writes_about(self, user_id: Str, part_id: Str) -> Bool {
  // The rule and the mutation both call this, so only this claim would notice a mistake in it.
  claim result == any key: (Text, Int) {
    @revisions.row(key) is some(revision)
      and revision.wording.part_ids.has(part_id)
      and @sections.row(key.0) is some(section)
      and section.writer_ids.has(user_id)
  }

  @sections.all().to_list().any(((id, section)) => {
    is_writer_of(user_id, section) and @has_described(id, part_id)
  })
}

fn State.has_described(self, section_id: Str, part_id: Str) -> Bool {
  claim result == any key: (Text, Int) {
    key.0 == section_id and @revisions.row(key) is some(it) and it.wording.part_ids.has(part_id)
  }

  for row in @revisions.all().under(section_id) {
    if row.read(it => it.wording.part_ids.has(part_id)) { return true }
  }

  false
}

// ## Verdicts

// Gives the oldest first.
pub fn State.verdicts_on(self, _user: User, section_id: Str, revision: Int) -> List<Verdict> {
  @verdicts.all().under((section_id, revision)).values()
}

pub fn State.verdict_count(self, _user: User, section_id: Str) -> Int {
  @verdicts.count_under(section_id)
}

// Gives the serials at which the section's verdicts and handovers begin or stop. Only a move can
// leave one within a wording.
pub fn State.edges(self, section_id: Str) -> Set<Int> {
  claim @has_edges_in(section_id, result)

  var edges = Set<Int>()
  for row in @verdicts.all().under(section_id) {
    invariant every key: (Text, Int, Int) {
      if key.0 == section_id and @verdicts.row(key) is some(it) and not _rest.rows_left().has(key) {
        edges.has(it.pumps.first) and edges.has(it.pumps.last + 1)
      }
    }

    pumps = row.read(it => it.pumps)
    _ = edges.add(pumps.first)
    _ = edges.add(pumps.last + 1)
  }

  spec of_verdicts = edges
  for row in @events.all().under(section_id) {
    invariant every edge in of_verdicts { edges.has(edge) }
    invariant every key: (Text, Int) {
      if key.0 == section_id
          and @events.row(key)?.handover is some(it)
          and not _rest.rows_left().has(key) {
        edges.has(it.pumps.first) and edges.has(it.pumps.last + 1)
      }
    }

    pumps = row.read(it => it.handover?.pumps) else continue
    _ = edges.add(pumps.first)
    _ = edges.add(pumps.last + 1)
  }

  edges
}

// Cuts a range into batches, whose pumps have had the same verdicts.
pub fn State.batches(self, section_id: Str, pumps: Pumps, edges: Set<Int>) -> List<Pumps> {
  proved require @has_edges_in(section_id, edges)
  claim are_shared_out(pumps, result)
  claim every batch in result { @is_batch(section_id, batch) }

  pumps.cut_at(edges)
}

// Gives the verdict that stands on each subject, for a pump that's shown `revision`.
pub fn State.last_words(
  self,
  _user: User,
  section_id: Str,
  revision: Int,
  serial: Serial,
) -> Map<Subject, LastWord> {
  claim every subject: Subject {
    vouching.is_objected_to(subject, result) == @objection_stands(section_id, subject, serial)
  }

  claim every subject: Subject {
    if not @objection_stands(section_id, subject, serial) {
      result.has(subject) == @is_cleared(section_id, revision, subject, serial)
        and (result.get(subject)?.revision else revision) == revision
    }
  }

  var found = @clearances(section_id, revision, serial)
  spec cleared = found

  // Of several over one subject, the last here is shown: the latest to these words, or else the
  // latest.
  objections =
    @objections(section_id, serial).sorted_by(((_, key)) => (key.revision == revision, key.order))
  for at, (subject, key) in objections {
    invariant every other: Subject {
      if any done in objections[..at] { done.0 == other } {
        vouching.is_objected_to(other, found)
      } else {
        found.get(other) == cleared.get(other)
      }
    }

    found[subject] = LastWord { verdict: @verdict(section_id, key), revision: key.revision }
  }

  found
}

fn State.clearances(
  self,
  section_id: Str,
  revision: Int,
  serial: Serial,
) -> Map<Subject, LastWord> {
  claim every subject: Subject {
    result.has(subject) == @is_cleared(section_id, revision, subject, serial)
  }

  claim every _, last in result {
    last.revision == revision and last.verdict.finding is :still_right
  }

  // Going from the newest saves copying those that have been superseded.
  var found = Map<Subject, LastWord>(), doubted = Set<Subject>()
  for row in @verdicts.all().under((section_id, revision)).reversed() {
    invariant every _, last in found {
      last.revision == revision and last.verdict.finding is :still_right
    }

    invariant every step: Subject {
      doubted.has(step) == any order: Int {
        @is_objection((section_id, revision, order), step)
          and not _rest.rows_left().has((Text(section_id), revision, order))
      }
    }

    invariant every step: Subject {
      found.has(step) == any order: Int {
        @clears((section_id, revision, order), step, serial)
          and not _rest.rows_left().has((Text(section_id), revision, order))
      }
    }

    invariant every passed: Int {
      every order: Int {
        if @verdicts.row((section_id, revision, passed)) is not none
            and not _rest.rows_left().has((Text(section_id), revision, passed))
            and _rest.rows_left().has((Text(section_id), revision, order)) {
          order < passed
        }
      }
    }

    (subject, finding, pumps) = row.read(it => (it.subject, it.finding, it.pumps))

    // The walk has passed just the later verdicts on this revision.
    prove row.key().0 == section_id and row.key().1 == revision
    prove every order: Int {
      if @verdicts.row((section_id, revision, order)) is not none {
        _rest.rows_left().has((Text(section_id), revision, order)) == (order < row.key().2)
      }
    }

    prove every step: Subject {
      @clears(row.key(), step, serial)
        == (step == subject
          and finding is :still_right
          and pumps.has(serial)
          and not doubted.has(subject))
    }

    if finding is :needs_rewrite {
      _ = doubted.add(subject)
    } else if pumps.has(serial) and not doubted.has(subject) and not found.has(subject) {
      found[subject] = LastWord { verdict: row.value(), revision }
    }
  }

  found
}

// Gives the objections that stand for a pump, even over changes that only later pumps have. Moves
// can give it several over one subject. Asking for `only` one subject is quicker.
fn State.objections(
  self,
  section_id: Str,
  serial: Serial,
  only: Subject? = none,
) -> List<(Subject, VerdictKey)> {
  claim every subject: Subject {
    if only is none or only == subject {
      (any it in result { it.0 == subject }) == @objection_stands(section_id, subject, serial)
    }
  }

  claim every (subject, key) in result {
    @is_objection((section_id, key.revision, key.order), subject)
  }

  last_verdicts = @last_verdicts(section_id, serial, only)
  var found = List<(Subject, VerdictKey)>()
  for subject, (key, finding) in last_verdicts {
    invariant every it in found { last_verdicts.get(it.0) == (it.1, Finding.needs_rewrite) }
    invariant every step, last in last_verdicts {
      if last.1 is :needs_rewrite and not _rest.has(step) { found.has((step, last.0)) }
    }

    if finding is :needs_rewrite { found.push((subject, key)) }
  }

  handovers = @handovers(section_id, serial)
  for at, handover in handovers {
    invariant every (subject, key) in found {
      @is_objection((section_id, key.revision, key.order), subject)
        and @objection_stands(section_id, subject, serial)
    }

    invariant every step, last in last_verdicts {
      if last.1 is :needs_rewrite { found.has((step, last.0)) }
    }

    invariant every done in handovers[..at] {
      every (subject, key) in done.objections {
        if (only is none or only == subject)
            and @is_objection((section_id, key.revision, key.order), subject)
            and @is_unanswered(section_id, subject, serial, done) {
          found.has((subject, key))
        }
      }
    }

    found.extend(@unanswered(section_id, handover, last_verdicts, serial, only))
  }

  found
}

// Gives those of a handover's objections that still stand for a pump with these last verdicts.
fn State.unanswered(
  self,
  section_id: Str,
  handover: Handover,
  last_verdicts: Map<Subject, (VerdictKey, Finding)>,
  serial: Serial,
  only: Subject?,
) -> List<(Subject, VerdictKey)> {
  proved require @are_last_verdicts(section_id, serial, only, last_verdicts)
  claim every subject: Subject {
    every key: VerdictKey {
      result.has((subject, key))
        == (handover.objections.has((subject, key))
          and (only is none or only == subject)
          and @is_objection((section_id, key.revision, key.order), subject)
          and @is_unanswered(section_id, subject, serial, handover))
    }
  }

  handover.objections.filter(((subject, key)) => {
    (only is none or only == subject)
      and not (last_verdicts.get(subject) is some((last, _))
        and last.order >= handover.verdict_count)
      and @verdicts.read((section_id, key.revision, key.order), it => (it.subject, it.finding))
        == (subject, :needs_rewrite)
  })
}

spec fn State.are_handovers_for(self, id: Text, serial: Serial, handovers: [Handover]) -> Bool {
  has_no_others = every it in handovers {
    it.pumps.has(serial)
      and any order: Int { identical(@events.row((id, order))?.handover, some(it)) }
  }

  has_no_others and every order: Int {
    if @events.row((id, order))?.handover is some(it) and it.pumps.has(serial) {
      any known in handovers { identical(known, it) }
    }
  }
}

fn State.handovers(self, section_id: Str, serial: Serial) -> List<Handover> {
  claim @are_handovers_for(section_id, serial, result)

  var found = List<Handover>()
  for row in @events.all().under(section_id) {
    invariant every known in found {
      known.pumps.has(serial) and any order: Int {
        identical(@events.row((section_id, order))?.handover, some(known))
      }
    }

    invariant every key: (Text, Int) {
      if key.0 == section_id
          and @events.row(key)?.handover is some(saved)
          and saved.pumps.has(serial) {
        (any known in found { identical(known, saved) }) or _rest.rows_left().has(key)
      }
    }

    if row.read(it => it.handover?.pumps.has(serial) == true) and row.value().handover is some(it) {
      prove identical(@events.row((section_id, row.key().1))?.handover, some(it))
      found.push(it)
    }
  }

  found
}

// Gives the objections that `pumps` get by joining the wording that has the pumps in `joined`. It's
// none if they have them all already.
pub fn State.handover(self, section_id: Str, pumps: Pumps, joined: Pumps) -> Handover? {
  claim if result is some(it) { it.pumps == pumps and it.verdict_count == @verdicts.size() }
  claim @is_handover_from(section_id, joined, pumps, result)

  if not @are_verdicts_counted(section_id) { panic("verdicts are numbered from 0, with no gaps") }
  edges = @edges(section_id)
  offered = latest_to_each_revision(@objections_among(section_id, joined, edges))
  objections = @lacked_by(section_id, pumps, edges, offered)
  if objections.is_empty() { return none }
  Handover { pumps, objections, verdict_count: @verdicts.size() }
}

// A verdict that was numbered any higher would be taken for the answer to a handover.
fn State.are_verdicts_counted(self, section_id: Str) -> Bool {
  claim result == every key: (Text, Int, Int) {
    if key.0 == section_id and @verdicts.row(key) is not none { key.2 < @verdicts.size() }
  }

  for row in @verdicts.all().under(section_id) {
    if row.key().2 >= @verdicts.size() { return false }
  }

  true
}

// Leaves out the objections that already stand for all of these pumps.
fn State.lacked_by(
  self,
  section_id: Str,
  pumps: Pumps,
  edges: Set<Int>,
  offered: [(Subject, VerdictKey)],
) -> List<(Subject, VerdictKey)> {
  proved require @has_edges_in(section_id, edges)
  claim every it in result { offered.has(it) }
  claim every serial: Serial {
    every it in offered {
      if pumps.has(serial) {
        result.has(it) or @objection_stands(section_id, it.0, serial)
      }
    }
  }

  batches = @batches(section_id, pumps, edges)
  var held_by_all = Set.of(offered)
  for at, batch in batches {
    invariant every done in batches[..at] {
      every it in held_by_all { @objection_stands(section_id, it.0, done.first) }
    }

    held_by_all = Set.of(@objections(section_id, batch.first).filter(it => held_by_all.has(it)))
  }

  offered.filter(it => not held_by_all.has(it))
}

// Gives the objections that stand for any of these pumps.
fn State.objections_among(
  self,
  section_id: Str,
  pumps: Pumps,
  edges: Set<Int>,
) -> List<(Subject, VerdictKey)> {
  proved require @has_edges_in(section_id, edges)
  claim every subject: Subject {
    (any it in result { it.0 == subject }) == @stands_for_any(section_id, subject, pumps)
  }

  claim every (subject, key) in result {
    @is_objection((section_id, key.revision, key.order), subject)
  }

  batches = @batches(section_id, pumps, edges)
  var found = List<(Subject, VerdictKey)>()
  for at, batch in batches {
    invariant every subject: Subject {
      (any it in found { it.0 == subject })
        == any done in batches[..at] { @objection_stands(section_id, subject, done.first) }
    }

    invariant every (subject, key) in found {
      @is_objection((section_id, key.revision, key.order), subject)
    }

    found.extend(@objections(section_id, batch.first))
  }

  found
}

// An earlier objection over the same subject would never be shown, so it needn't be saved again.
fn latest_to_each_revision(objections: [(Subject, VerdictKey)]) -> List<(Subject, VerdictKey)> {
  claim every kept in result { objections.has(kept) }
  claim every given in objections {
    any kept in result { kept.0 == given.0 }
  }

  oldest_first = objections.sorted_by(((_, key)) => key.order)
  Map.of(oldest_first, it => ((copy it.0, it.1.revision), copy it)).values()
}

fn State.verdict(self, section_id: Str, key: VerdictKey) -> Verdict {
  @verdicts.get((section_id, key.revision, key.order))
    else panic("the caller has found this verdict")
}

spec fn State.are_last_verdicts(
  self,
  id: Text,
  serial: Serial,
  only: Subject?,
  found: Map<Subject, (VerdictKey, Finding)>,
) -> Bool {
  has_no_others = every subject, (key, finding) in found {
    @is_last_word((id, key.revision, key.order), subject, serial)
      and @verdicts.row((id, key.revision, key.order))?.finding == finding
  }

  has_no_others and every key: (Text, Int, Int) {
    every subject: Subject {
      if key.0 == id and @speaks_on(key, subject, serial) and (only is none or only == subject) {
        found.has(subject)
      }
    }
  }
}

// A move can give a pump an earlier revision, so its last verdict needn't be on the highest.
fn State.last_verdicts(
  self,
  section_id: Str,
  serial: Serial,
  only: Subject?,
) -> Map<Subject, (VerdictKey, Finding)> {
  claim @are_last_verdicts(section_id, serial, only, result)

  var found = Map<Subject, (VerdictKey, Finding)>()
  for row in @verdicts.all().under(section_id) {
    invariant every step, (best, said) in found {
      (only is none or only == step)
        and @speaks_on((section_id, best.revision, best.order), step, serial)
        and @verdicts.row((section_id, best.revision, best.order))?.finding == said
    }

    invariant every other: (Text, Int, Int) {
      if other.0 == section_id
          and @verdicts.row(other) is some(it)
          and it.pumps.has(serial)
          and (only is none or only == it.subject)
          and not _rest.rows_left().has(other) {
        found.get(it.subject) is some((best, _))
          and (other.2, other.1) <= (best.order, best.revision)
      }
    }

    if not row.read(it => it.pumps.has(serial) and (only is none or only == it.subject)) {
      continue
    }

    (subject, finding) = row.read(it => (it.subject, it.finding))
    key = VerdictKey { revision: row.key().1, order: row.key().2 }
    if found.get(subject) is some((rival, _))
        and (rival.order, rival.revision) > (key.order, key.revision) {
      continue
    }

    found[subject] = (key, finding)
  }

  found
}

// Returns why this engineer may not give a verdict on the section, or none if they may.
pub fn verdict_refusal(engineer_id: Str, section: Section) -> Text? {
  if section.is_retired { return "This section has been retired." }
  if is_writer_of(engineer_id, section) {
    return "You wrote this section, so another engineer has to check it."
  }

  none
}
