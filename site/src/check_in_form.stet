// An engineer's verdicts, with a row for each step in the design.
import calls
import router
import widgets/toasts
import ../../share/checks { Check, SignedVerdict }
import ../../share/findings { Finding }
import ../../share/standings { Standing, WordingStanding }
import ../../src/verdicts { Answer, Note }
import ./check_views { CheckHeading, CheckVerdicts, VerdictNote, WordingChecks }

// `earlier_verdicts` are those that the wording's pumps had on earlier revisions. Notes and
// findings go by their check's label.
pub view CheckInForm(
  section: Standing,
  wording: WordingStanding,
  opened: Int,
  move_count: Int,
  earlier_verdicts: List<SignedVerdict>,
  edit notes: Map<Text, Text>,
) {
  var findings = Map<Text, Finding>()
  live decision = calls.deciding_on(section.verdict_count)
  live checks = wording.checks()
  live answered = @checks.count(check => finding_for(check) is not none)
  live rest = @checks.filter(it => it.status is :unchecked and finding_for(it) is none)

  fn finding_for(check: Check) -> Finding? { @findings.get(check.label) }

  fn toggle(check: Check, finding: Finding) {
    if finding_for(check) == finding {
      _ = @findings.swap_remove(check.label)
    } else {
      @findings[check.label] = finding
    }
  }

  fn answers() -> List<Answer> {
    var given = List<Answer>()
    for check in @checks {
      finding = finding_for(check) else continue
      note = Note.of(@notes.get(check.label) else "")
        else fail calls.invalid("{check.label}: shorten the note.")
      given.push(Answer { subject: check.subject, finding, note })
    }

    given
  }

  <form
    on.submit={
      await Server.verdicts.check_in(
        section.id,
        wording.pumps.first,
        opened,
        move_count,
        @decision.seen,
        answers(),
      )
      toasts.show("You've checked in on section {section.number}.", kind: :success)
      router.push("/sections/{section.id}")
    }
  >
    <div class="row">
      <h2>"Your verdicts"</h2>
      <button
        type="button"
        class="small end"
        disabled={@rest.is_empty()}
        on.click={for check in copy @rest { toggle(check, :still_right) }}
      >
        "Mark the rest still right"
      </button>
    </div>
    <WordingChecks wording={wording}>
      view row(check) {
        <AnswerRow
          check={check}
          earlier={earlier_verdicts.last_where(it => it.subject == check.subject)}
          chosen={finding_for(check)}
          note={@notes.get(check.label) else ""}
          on.toggle={toggle(check, value)}
          on.note={@notes[check.label] = value}
        />
      }
    </WordingChecks>
    <footer>
      <button type="button" on.click={router.push("/sections/{section.id}")}>"Cancel"</button>
      <button
        class="primary"
        disabled={@answered == 0 or section.revision != opened or section.moves.size != move_count}
      >
        "Save {@answered.with_noun("verdict", "verdicts")}"
      </button>
    </footer>
  </form>
}

view AnswerRow(
  check: Check,
  earlier: SignedVerdict?,
  chosen: Finding?,
  note: Text,
  on.toggle: Finding,
  on.note: Text,
) {
  <li>
    <CheckHeading check={check}/>
    <CheckVerdicts check={check}/>
    if check.verdict is none and check.ranges.is_empty() and earlier is some(verdict) {
      <VerdictNote verdict={verdict} remark=" · “{verdict.finding.label}” on an earlier revision"/>
    }
    if check.objection?.is_change_dropped == true {
      <small class="muted">
        "This change no longer counts here, so clearing it takes it off this wording's checks. If the text still describes a part that isn't listed, ask for a rewrite."
      </small>
    }
    <div class="row findings">
      for finding in Finding.all key finding {
        <button
          type="button"
          class="finding-{finding.name}"
          aria-label="{check.label}: {finding.label}"
          aria-pressed={chosen == finding}
          on.click={on.toggle(finding)}
        >
          {finding.label}
        </button>
      }
    </div>
    if chosen is some(finding) {
      needs_note = finding.needs_note(check.status)
      <textarea
        aria-label="Note on {check.label}"
        placeholder={if needs_note { "Say why" } else { "A note, if you like" }}
        required={needs_note}
        maxlength="1000"
        value={note}
        on.input={on.note(value)}
      ></textarea>
    }
  </li>
}
