// An engineer's unsaved work at a check-in, and all of the page's rules for saving it.
//
// A choice is never saved on other words or pumps. It's kept under the version of the section that
// it was made at, and is sent with that version, which the server refuses once it's out of date.
//
// A choice is never dropped unannounced. If its row leaves, it's *stranded*, and is still sent. The
// server refuses that save, and the choice is only left out once that refusal has named it.
import calls { CallError, Seen }
import ../../share/bands { Serial }
import ../../share/checks { Check }
import ../../share/findings { Finding, Subject }
import ../../share/opened { Version }
import ../../src/history { SectionHistory, SignedRevision }
import ../../src/verdicts { Answer, Note }
import ./past_revisions { first_revision_of }

data WordingId { section_id: Text, first_revision: Int }

// Notes are worth keeping through a revision or a move, and choices aren't.
data Work { notes: Map<Subject, Text> = Map(), choices: Map<Version, Choices> = Map() }

// This outlasts the screen, so that an engineer can go and read a change.
var unsaved = Map<WordingId, Work>()

// Gives the words that a wording had at this version. If there are none, nothing may be chosen,
// since it would land on the next words to be written.
pub fn words_to_read(
  past: SectionHistory,
  begins_at: Serial,
  opened: Version,
) -> read SignedRevision? {
  present = past.standing.version()
  if opened.revision > present.revision or opened.move_count > present.move_count { return none }
  past.revisions.last_where(it => it.number <= opened.revision and it.begins_at == begins_at)
}

// A form makes one as it appears, so that `verdict_count` has only those that were there by then.
pub type OpenCheckIn {
  wording: WordingId,
  first_serial: Serial,
  opened: Version,
  verdict_count: Int,
}

pub fn OpenCheckIn.new(past: SectionHistory, first_serial: Serial, opened: Version) -> OpenCheckIn {
  section = past.standing
  first_revision = first_revision_of(past.revisions, first_serial).number
  OpenCheckIn {
    wording: WordingId { section_id: section.id, first_revision },
    first_serial,
    opened,
    verdict_count: section.verdict_count,
  }
}

pub fn OpenCheckIn.choices(self) -> Choices {
  open_check_in.unsaved.get(@wording)?.choices.get(@opened) else Choices(@verdict_count)
}

fn OpenCheckIn.edit_choices(self, make_edit: fn(edit Choices)) {
  edit work = open_check_in.unsaved.get_or_insert(@wording, Work {})
  make_edit(edit work.choices.get_or_insert(@opened, Choices(@verdict_count)))
}

pub fn OpenCheckIn.toggle(self, check: Check, finding: Finding) {
  @edit_choices(it => it.toggle(check, finding))
}

pub fn OpenCheckIn.note_on(self, check: Check) -> Text {
  open_check_in.unsaved.get(@wording)?.notes.get(check.subject) else ""
}

pub fn OpenCheckIn.set_note(self, check: Check, note: Text) {
  open_check_in.unsaved.get_or_insert(@wording, Work {}).notes[check.subject] = note
}

pub fn OpenCheckIn.forget(self) { _ = open_check_in.unsaved.swap_remove(@wording) }

// ## Saving

// `checks` are the rows that the engineer can see.
pub fn OpenCheckIn.save(self, checks: [Check]) {
  await Server.verdicts.check_in(
    @wording.section_id,
    @first_serial,
    @opened,
    // allow(unchecked-edit): this count only moves on when a save has been stopped for it
    Seen.of(@choices().verdict_count),
    @answers(checks),
  ) catch refusal {
    fail await @take_in(refusal)
  }

  @forget()
}

fn OpenCheckIn.answers(self, checks: [Check]) -> List<Answer> {
  @choices().to_send(checks).map(choice => {
    Choice { check, finding } = choice
    note = Note.of(@note_on(check)) else fail calls.invalid("{check.label}: shorten the note.")
    Answer { subject: check.subject, finding, note }
  })
}

// The server refuses a save that a colleague's check-in or a stranded choice is in the way of. That
// tells the engineer, so the same news doesn't stop them again. It may be newer than their screen.
fn OpenCheckIn.take_in(self, refusal: CallError) -> CallError {
  if refusal.kind is not :invalid { return copy refusal }
  latest = (await Server.history.of_section(@wording.section_id)).standing
  if not latest.is_at(@opened) { return copy refusal }
  var left_out = List<Text>()
  @edit_choices(choices => {
    if refusal.code == "changed_elsewhere" { choices.verdict_count = latest.verdict_count }
    left_out = choices.give_up_stranded(latest.wording_for(@first_serial).checks())
  })

  if left_out.is_empty() { return copy refusal }
  calls.invalid(
    "{refusal.message} Nothing was saved. If you save again, {left_out.join(", ")} will be left out."
  )
}

// ## The choices

// `check` is the row as it was when the finding was chosen, since it may leave the check-in.
pub data Choice { check: Check, finding: Finding }

// `verdict_count` is how many the section had when the check-in was opened, or last stopped.
// `given_up` has the rows that left, and that a save has been stopped for.
pub type Choices {
  verdict_count: Int,
  chosen: Map<Subject, Choice> = Map(),
  given_up: Set<Subject> = Set(),
}

fn Choices.new(verdict_count: Int) -> Choices { Choices { verdict_count } }

pub fn Choices.finding_for(self, check: Check) -> Finding? { @chosen.get(check.subject)?.finding }

fn Choices.toggle(edit self, check: Check, finding: Finding) {
  if @finding_for(check) == finding {
    _ = @chosen.swap_remove(check.subject)
  } else {
    @chosen[check.subject] = Choice { check, finding }
  }
}

// Gives the choices whose rows aren't among `checks`.
pub fn Choices.stranded(self, checks: [Check]) -> List<Choice> {
  present = Set.of(checks.map(it => it.subject))
  @chosen.filter((subject, _) => not present.has(subject)).values()
}

// Gives the rows' choices in order, and then any that are stranded, for the server to refuse.
fn Choices.to_send(self, checks: [Check]) -> List<Choice> {
  claim every _, choice in @chosen { result.has(choice) or @given_up.has(choice.check.subject) }

  checks.filter_map(it => copy @chosen.get(it.subject))
    + @stranded(checks).filter(it => not @given_up.has(it.check.subject))
}

// Stops sending the stranded choices. Returns the labels of those that are news to the engineer.
fn Choices.give_up_stranded(edit self, checks: [Check]) -> List<Text> {
  var labels = List<Text>()
  for choice in @stranded(checks) {
    if @given_up.add(choice.check.subject) { labels.push(choice.check.label) }
  }

  labels
}
