// How a step in the design, and an engineer's verdict on it, are shown.
import locale
import widgets/relative_time { RelativeTime }
import ../../share/bands { Status }
import ../../share/checks { Check, Objection, SignedVerdict }
import ../../share/standings { WordingStanding }
import ./band_views { StatusBadge, tone_of }

table verdict_label(status: Status) -> Str {
  :confirmed => "Cleared"
  :unchecked => "No verdict"
  :wrong     => "Rewrite needed"
}

pub view CheckBadge(status: Status) {
  <StatusBadge status={status} label={verdict_label(status)}/>
}

pub view CheckList(checks: List<Check>, is_for_paper: Bool = false) {
  <ul class="checks">
    for check in checks { <CheckRow check={check} is_for_paper={is_for_paper}/> }
  </ul>
}

pub view CheckRow(check: Check, is_for_paper: Bool = false) {
  <li>
    <CheckHeading check={check}/>
    <CheckVerdicts check={check} is_for_paper={is_for_paper}/>
  </li>
}

// After a move, some of a wording's pumps may have had verdicts that others haven't.
pub view CheckVerdicts(check: Check, is_for_paper: Bool = false) {
  if check.ranges.is_empty() and check.verdict is some(verdict) {
    <VerdictNote
      verdict={verdict}
      remark={remark_on(check.label, check.objection)}
      is_for_paper={is_for_paper}
    />
  }
  for range in check.ranges key range.pumps.first {
    <div class="check-range">
      <small class={tone_of(range.status)}>
        "{range.pumps.label()}: {verdict_label(range.status)}"
      </small>
      if range.verdict is some(verdict) {
        <VerdictNote verdict={verdict} remark={remark_on(check.label, range.objection)}/>
      }
    </div>
  }
}

// A later wording's checks begin with a group of those that its first pump already has.
pub view WordingChecks(wording: WordingStanding, row: view(Check)) {
  (first, checks) = (wording.pumps.first, wording.checks())
  built_in = if first > 1 { checks.count(it => it.first_serial <= first) } else { 0 }

  <ul class="checks">
    if built_in > 0 {
      <li class="built-in">
        <h3>"Built in by serial {first}"</h3>
        <ul class="checks">
          for check in checks[..built_in] { row(check) }
        </ul>
      </li>
    }
    for check in checks[built_in..] { row(check) }
  </ul>
}

pub view CheckHeading(check: Check) {
  <div class="check-heading">
    <div class="two-lines">
      match check.subject {
        :original => {
          <strong>{check.label}</strong>
          <small>{check.summary}</small>
        }
        :change(number) => {
          <strong>{check.summary}</strong>
          <small>
            <a href="/changes/{number}">{check.label}</a>" · from serial {check.first_serial}"
          </small>
        }
      }
    </div>
    <CheckBadge status={check.status}/>
  </div>
}

// Says what has happened that might make a reader think that the objection no longer stands.
fn remark_on(label: Str, standing: Objection?) -> Text {
  objection = standing else return ""
  var remark = ""
  if objection.is_revised_since { remark.add(" · The section has been revised since") }
  if objection.is_change_withdrawn { remark.add(" · {label} was withdrawn") }
  remark
}

pub view VerdictNote(verdict: SignedVerdict, remark: Str = "", is_for_paper: Bool = false) {
  <div class="verdict" class.objection={verdict.finding is :needs_rewrite}>
    if not verdict.note.is_blank() { <p>{verdict.note}</p> }
    <small class="muted">
      "{verdict.engineer}, "
      if is_for_paper {
        {locale.date_time(verdict.at)}
      } else {
        <RelativeTime at={verdict.at} is_past={true}/>
      }
      {remark}
    </small>
  </div>
}
