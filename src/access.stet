// Who may see and do what. Everyone who is signed in may read the whole manual, so each function
// here that gives out rows takes a User, which a visitor's call doesn't have.
part of state

pub fn duties(user: User) -> List<Duty> {
  Duty.all.filter(duty => roles.with_rank(user.role).may(duty))
}

// Returns why the user's role rules out `duty`, or none if it doesn't.
pub fn duty_refusal(user: User, duty: Duty) -> Text? {
  if duties(user).has(duty) { none } else { Text(refusal(duty)) }
}

pub fn permit(tx: Tx, duty: Duty) {
  if not may(tx, duty) { fail calls.forbidden(refusal(duty)) }
}

table refusal(duty: Duty) -> Str {
  :list_parts    => "Only writers and engineers can change the list of parts."
  :write         => "Only writers can change the manual's sections."
  :vouch         => "Only engineers can log changes and give verdicts."
  :manage_people => "Only admins can manage people."
}

pub fn State.name_of(self, _user: User, id: Str) -> Text { @names.get(id) else "" }

// ## Parts

pub fn State.all_parts(self, _user: User) -> List<(Text, Part)> { @parts.all().to_list() }

pub fn State.part(self, _user: User, id: Str) -> Part {
  @parts.get(id) else fail calls.not_found("There's no such part.")
}

pub fn State.label_of_part(self, user: User, id: Str) -> Text {
  part = @part(user, id)
  part_label(part.name, part.code)
}

// ## Sections

pub fn State.all_sections(self, _user: User) -> List<(Text, Section)> { @sections.all().to_list() }

pub fn is_writer_of(user_id: Str, section: Section) -> Bool { section.writer_ids.has(user_id) }

pub fn State.section(self, _user: User, id: Str) -> Section {
  @sections.get(id) else fail calls.not_found("There's no such section.")
}

pub fn State.revision(self, _user: User, section_id: Str, number: Int) -> Revision {
  @revisions.get((section_id, number)) else fail calls.not_found("There's no such revision.")
}

pub fn State.has_revision(self, section_id: Str, number: Int) -> Bool {
  number >= 1 and @revisions.has((section_id, number))
}

// Gives the oldest first.
pub fn State.events_of(self, _user: User, section_id: Str) -> List<Event> {
  @events.all().under(section_id).values()
}

// ## Design changes

pub fn State.all_changes(self, _user: User) -> List<(Int, Change)> { @changes.all().to_list() }

pub fn State.change(self, _user: User, number: Int) -> Change {
  @changes.get(number) else fail calls.not_found("There's no such change.")
}

// Returns why this engineer may not withdraw the change, or none if they may. Withdrawing can leave
// a section confirmed, so it would be a way to clear one's own.
pub fn State.withdrawal_refusal(self, engineer_id: Str, change: Change) -> Text? {
  if change.withdrawal is not none { return "This change has already been withdrawn." }
  if @writes_about(engineer_id, change.part_id) {
    return "You wrote a section about this part, so another engineer has to withdraw the change."
  }

  none
}

// Old revisions and retired sections count, since their writer can bring either back at will.
fn State.writes_about(self, user_id: Str, part_id: Str) -> Bool {
  // The rule and the mutation both call this, so only this claim would notice a mistake in it.
  claim result == any key: (Text, Int) {
    @revisions.row(key) is some(revision)
      and revision.words.part_ids.has(part_id)
      and @sections.row(key.0) is some(section)
      and section.writer_ids.has(user_id)
  }

  @sections.all().to_list().any(((id, section)) => {
    is_writer_of(user_id, section) and @has_described(id, part_id)
  })
}

fn State.has_described(self, section_id: Str, part_id: Str) -> Bool {
  claim result == any key: (Text, Int) {
    key.0 == section_id and @revisions.row(key) is some(it) and it.words.part_ids.has(part_id)
  }

  for row in @revisions.all().under(section_id) {
    if row.read(it => it.words.part_ids.has(part_id)) { return true }
  }

  false
}

// ## Verdicts

// Gives the oldest first.
pub fn State.verdicts_on(self, _user: User, section_id: Str, revision: Int) -> List<Verdict> {
  @verdicts.all().under((section_id, revision)).values()
}

pub fn State.verdict_count(self, _user: User, section_id: Str) -> Int {
  @verdicts.count_under(section_id)
}

// Returns why this engineer may not give a verdict on the section, or none if they may.
pub fn verdict_refusal(engineer_id: Str, section: Section) -> Text? {
  if section.is_retired { return "This section has been retired." }
  if is_writer_of(engineer_id, section) {
    return "You wrote this section, so another engineer has to check it."
  }

  none
}
