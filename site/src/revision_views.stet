// How a revision is shown, as a page of the manual or beside the one that it was written from, and
// the entries in a section's history.
import locale
import extra/diff_view
import extra/prose_diff { Paragraph }
import ../../src/history { SignedEvent, SignedRevision }

pub view ManualPage(revision: SignedRevision) {
  <article class="card manual-page">
    <h3>{revision.title}</h3>
    <Paragraphs text={revision.text}/>
    <footer class="row">
      <span class="muted">"Describes"</span>
      for i, label in revision.part_labels key i { <span class="badge">{label}</span> }
    </footer>
  </article>
}

pub view Paragraphs(text: Text) {
  for i, line in text.lines() key i {
    if not line.is_blank() { <p>{line}</p> }
  }
}

// The title and the parts are compared too, since they're also vouched for.
fn paragraphs(revision: SignedRevision) -> List<Paragraph> {
  prose_diff.from_text(
    "{revision.title}\nParts: {revision.part_labels.join(", ")}\n{revision.text}"
  )
}

pub view Differences(before: SignedRevision, after: SignedRevision) {
  <div class="card differences">
    <diff_view.Prose before={paragraphs(before)} after={paragraphs(after)} whole_text={true}/>
  </div>
}

pub view RevisionEntry(revision: SignedRevision, previous: SignedRevision?) {
  var is_comparing = false

  <li>
    <div class="row">
      <div class="two-lines">
        <strong>
          "Revision {revision.number}" if not revision.note.is_blank() { ": {revision.note}" }
        </strong>
        <small>"{revision.writer}, {locale.date_time(revision.at)}"</small>
      </div>
      <span class="badge">"From serial {revision.first_serial}"</span>
      if previous is some(earlier) {
        <button
          class="small end"
          aria-expanded={@is_comparing}
          on.click={@is_comparing = not @is_comparing}
        >
          "Compare with revision {earlier.number}"
        </button>
      }
    </div>
    if @is_comparing and previous is some(earlier) {
      <Differences before={earlier} after={revision}/>
    }
    for i, past in revision.verdicts.reversed() key i {
      verdict = past.verdict
      <p class="past-verdict">
        <span>
          <b class={if verdict.finding is :still_right { "success" } else { "danger" }}>
            {verdict.finding.label}
          </b>
          " · {verdict.subject.label()} · {verdict.engineer}"
          if not verdict.note.is_blank() { ": “{verdict.note}”" }
        </span>
        <small class="muted">{locale.date_time(verdict.at)}</small>
      </p>
    }
  </li>
}

pub view EventEntry(event: SignedEvent) {
  <li class="event">
    <div class="two-lines">
      <strong>
        match event.deed {
          :retired(reason) => "Retired: {reason}"
          :restored => "Restored"
          :renumbered(from, to) => "Renumbered from {from} to {to}"
          :moved(from, to, reason) => "Moved a wording's first serial from {from} to {to}: {reason}"
        }
      </strong>
      <small>"{event.writer}, {locale.date_time(event.at)}"</small>
    </div>
  </li>
}
