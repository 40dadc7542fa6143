// An engineer's verdicts, with a row for each step in the design.
import calls { CallError, Seen }
import router
import widgets/toasts
import ../../share/checks { Check, SignedVerdict }
import ../../share/findings { Finding }
import ../../share/opened { Version }
import ../../share/standings { Standing, WordingStanding }
import ../../src/history
import ../../src/verdicts { Answer, Note }
import ./check_views { CheckHeading, CheckVerdicts, VerdictNote, WordingChecks }
import ./choices { Choice, Choices }

// Choices are for the words and pumps that a wording had at this version.
data Opening { wording: WordingId, version: Version }

// A wording goes by its first revision, which no move changes.
pub data WordingId { section_id: Text, first_revision: Int }

// These outlast the screen, so that an engineer can go and read a change. Notes go by their check's
// label, and are worth keeping through a revision or a move too.
var kept_choices = Map<Opening, Choices>()
var kept_notes = Map<WordingId, Map<Text, Text>>()

fn forget(id: WordingId) {
  @kept_choices.retain((opening, _) => opening.wording != id)
  _ = @kept_notes.swap_remove(id)
}

// `earlier_verdicts` are those that the wording's pumps had on earlier revisions.
pub view CheckInForm(
  section: Standing,
  wording: WordingStanding,
  id: WordingId,
  opened: Version,
  earlier_verdicts: List<SignedVerdict>,
) {
  var blank = Choices(section.verdict_count)
  live opening = Opening { wording: id, version: opened }
  live choices = @kept_choices.get(@opening) else @blank
  live checks = wording.checks()
  live answered = @checks.count(check => @choices.finding_for(check) is not none)
  live rest = @checks.filter(it => it.status is :unchecked and @choices.finding_for(it) is none)

  fn note_on(check: Check) -> Text { @kept_notes.get(id)?.get(check.label) else "" }

  fn toggle(check: Check, finding: Finding) {
    @kept_choices.get_or_insert(@opening, @blank).toggle(check, finding)
  }

  fn answers() -> List<Answer> {
    @choices.to_send(@checks).map(choice => {
      Choice { check, finding } = choice
      note = Note.of(note_on(check)) else fail calls.invalid("{check.label}: shorten the note.")
      Answer { subject: check.subject, finding, note }
    })
  }

  fn is_as_opened(latest: Standing) -> Bool { latest.version() == opened }

  // The server refuses a save that a colleague's check-in or a stranded choice is in the way of.
  // That tells the engineer, so the same news doesn't stop them again. It may be newer than
  // `section`, which is as it was when they pressed.
  fn take_in(refusal: CallError) -> CallError {
    if refusal.kind is not :invalid { return copy refusal }
    latest = (await Server.history.of_section(section.id)).standing
    if not is_as_opened(latest) { return copy refusal }
    edit kept = @kept_choices.get_or_insert(@opening, @blank)
    if refusal.code == "changed_elsewhere" { kept.verdict_count = latest.verdict_count }
    left_out = kept.give_up_stranded(latest.wording_for(wording.pumps.first).checks())
    if left_out.is_empty() { return copy refusal }
    calls.invalid(
      "{refusal.message} Nothing was saved. If you save again, {left_out.join(", ")} will be left out."
    )
  }

  <form
    on.submit={
      await Server.verdicts.check_in(
        section.id,
        wording.pumps.first,
        opened,
        // allow(unchecked-edit): this count only moves on when a save has been stopped for it
        Seen.of(@choices.verdict_count),
        answers(),
      ) catch refusal {
        fail await take_in(refusal)
      }
      forget(id)
      toasts.show("You've checked in on section {section.number}.", kind: :success)
      router.push("/sections/{section.id}")
    }
  >
    <div class="row">
      <h2>"Your verdicts"</h2>
      <button
        type="button"
        class="small end"
        disabled={@rest.is_empty()}
        on.click={for check in copy @rest { toggle(check, :still_right) }}
      >
        "Mark the rest still right"
      </button>
    </div>
    <WordingChecks wording={wording}>
      view row(check) {
        <AnswerRow
          check={check}
          earlier={earlier_verdicts.last_where(it => it.subject == check.subject)}
          chosen={@choices.finding_for(check)}
          note={note_on(check)}
          on.toggle={toggle(check, value)}
          on.note={@kept_notes.get_or_insert(id, Map())[check.label] = value}
        />
      }
    </WordingChecks>
    if is_as_opened(section) {
      for choice in @choices.stranded(@checks) key choice.check.label {
        <StrandedChoice choice={choice} note={note_on(choice.check)}/>
      }
    }
    <footer>
      <button
        type="button"
        on.click={
          forget(id)
          router.push("/sections/{section.id}")
        }
      >
        "Cancel"
      </button>
      <button class="primary" disabled={@answered == 0 or not is_as_opened(section)}>
        "Save {@answered.with_noun("verdict", "verdicts")}"
      </button>
    </footer>
  </form>
}

view StrandedChoice(choice: Choice, note: Text) {
  Choice { check, finding } = choice

  <div class="alert warning stranded" role="alert">
    <div class="stack">
      <p>
        <b>"{check.label} {why_it_left(check)}, so your “{finding.label}” can't be saved."</b> " "
        {check.summary}
      </p>
      if not note.is_blank() { <p class="verdict">"Your note: {note}"</p> }
    </div>
  </div>
}

// Without a revision or a move, a change only stops counting by being withdrawn. If there's an
// objection over it, the row stays until that's answered.
fn why_it_left(check: Check) -> Str {
  objection = check.objection else return "was withdrawn"
  if objection.is_change_dropped and not objection.is_change_withdrawn {
    return "isn't about this wording's parts, and the objection over it has been answered"
  }

  "was withdrawn, and the objection over it has been answered"
}

view AnswerRow(
  check: Check,
  earlier: SignedVerdict?,
  chosen: Finding?,
  note: Text,
  on.toggle: Finding,
  on.note: Text,
) {
  <li>
    <CheckHeading check={check}/>
    <CheckVerdicts check={check}/>
    if check.verdict is none and check.ranges.is_empty() and earlier is some(verdict) {
      <VerdictNote verdict={verdict} remark=" · “{verdict.finding.label}” on an earlier revision"/>
    }
    if check.objection?.is_change_dropped == true {
      <small class="muted">
        "This change no longer counts here, so clearing it takes it off this wording's checks. If the text still describes a part that isn't listed, ask for a rewrite."
      </small>
    }
    <div class="row findings">
      for finding in Finding.all key finding {
        <button
          type="button"
          class="finding-{finding.name}"
          aria-label="{check.label}: {finding.label}"
          aria-pressed={chosen == finding}
          on.click={on.toggle(finding)}
        >
          {finding.label}
        </button>
      }
    </div>
    if chosen is some(finding) {
      needs_note = finding.needs_note(check.status)
      <textarea
        aria-label="Note on {check.label}"
        placeholder={if needs_note { "Say why" } else { "A note, if you like" }}
        required={needs_note}
        maxlength="1000"
        value={note}
        on.input={on.note(value)}
      ></textarea>
    }
  </li>
}
