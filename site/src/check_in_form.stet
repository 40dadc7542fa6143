// Draws an engineer's verdicts, with a row for each step in the design. open_check_in.stet keeps
// them, and saves them.
import router
import widgets/toasts
import ../../share/checks { Check, SignedVerdict }
import ../../share/findings { Finding }
import ../../share/opened { Version }
import ../../share/standings { WordingStanding }
import ../../src/history { SectionHistory }
import ./check_views { CheckHeading, CheckVerdicts, VerdictNote, WordingChecks }
import ./open_check_in { Choice, OpenCheckIn }

// `earlier_verdicts` are those that the wording's pumps had on earlier revisions.
pub view CheckInForm(
  past: SectionHistory,
  wording: WordingStanding,
  opened: Version,
  is_out_of_date: Bool,
  earlier_verdicts: List<SignedVerdict>,
) {
  var check_in = OpenCheckIn(past, wording.pumps.first, opened)
  live choices = @check_in.choices()
  live checks = wording.checks()
  live answered = @checks.count(check => @choices.finding_for(check) is not none)
  live rest = @checks.filter(it => it.status is :unchecked and @choices.finding_for(it) is none)
  section = past.standing

  <form
    on.submit={
      await @check_in.save(@checks)
      toasts.show("You've checked in on section {section.number}.", kind: :success)
      router.push("/sections/{section.id}")
    }
  >
    <div class="row">
      <h2>"Your verdicts"</h2>
      <button
        type="button"
        class="small end"
        disabled={@rest.is_empty()}
        on.click={for check in copy @rest { @check_in.toggle(check, :still_right) }}
      >
        "Mark the rest still right"
      </button>
    </div>
    <WordingChecks wording={wording}>
      view row(check) {
        <AnswerRow
          check={check}
          earlier={earlier_verdicts.last_where(it => it.subject == check.subject)}
          chosen={@choices.finding_for(check)}
          note={@check_in.note_on(check)}
          on.toggle={@check_in.toggle(check, value)}
          on.note={@check_in.set_note(check, value)}
        />
      }
    </WordingChecks>
    if not is_out_of_date {
      for choice in @choices.stranded(@checks) key choice.check.label {
        <StrandedChoice choice={choice} note={@check_in.note_on(choice.check)}/>
      }
    }
    <footer>
      <button
        type="button"
        on.click={
          @check_in.forget()
          router.push("/sections/{section.id}")
        }
      >
        "Cancel"
      </button>
      <button class="primary" disabled={@answered == 0 or is_out_of_date}>
        "Save {@answered.with_noun("verdict", "verdicts")}"
      </button>
    </footer>
  </form>
}

view StrandedChoice(choice: Choice, note: Text) {
  Choice { check, finding } = choice

  <div class="alert warning stranded" role="alert">
    <div class="stack">
      <p>
        <b>"{check.label} {why_it_left(check)}, so your “{finding.label}” can't be saved."</b> " "
        {check.summary}
      </p>
      if not note.is_blank() { <p class="verdict">"Your note: {note}"</p> }
    </div>
  </div>
}

// Without a revision or a move, a change only stops counting by being withdrawn. If there's an
// objection over it, the row stays until that's answered.
fn why_it_left(check: Check) -> Str {
  objection = check.objection else return "was withdrawn"
  if objection.is_change_dropped and not objection.is_change_withdrawn {
    return "isn't about this wording's parts, and the objection over it has been answered"
  }

  "was withdrawn, and the objection over it has been answered"
}

view AnswerRow(
  check: Check,
  earlier: SignedVerdict?,
  chosen: Finding?,
  note: Text,
  on.toggle: Finding,
  on.note: Text,
) {
  <li>
    <CheckHeading check={check}/>
    <CheckVerdicts check={check}/>
    if check.verdict is none and check.ranges.is_empty() and earlier is some(verdict) {
      <VerdictNote verdict={verdict} remark=" · “{verdict.finding.label}” on an earlier revision"/>
    }
    if check.objection?.is_change_dropped == true {
      <small class="muted">
        "This change no longer counts here, so clearing it takes it off this wording's checks. If the text still describes a part that isn't listed, ask for a rewrite."
      </small>
    }
    <div class="row findings">
      for finding in Finding.all key finding {
        <button
          type="button"
          class="finding-{finding.name}"
          aria-label="{check.label}: {finding.label}"
          aria-pressed={chosen == finding}
          on.click={on.toggle(finding)}
        >
          {finding.label}
        </button>
      }
    </div>
    if chosen is some(finding) {
      needs_note = finding.needs_note(check.status)
      <textarea
        aria-label="Note on {check.label}"
        placeholder={if needs_note { "Say why" } else { "A note, if you like" }}
        required={needs_note}
        maxlength="1000"
        value={note}
        on.input={on.note(value)}
      ></textarea>
    }
  </li>
}
