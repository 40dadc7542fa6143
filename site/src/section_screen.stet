// One section: its band, its text, what it has been checked against, and its past.
import calls
import icons { Icon }
import router
import widgets/dialog
import ../../src/history
import ../../src/sections
import ../../src/standing { Standing }
import ./band_views { BandBar, Ruler, axis_for }
import ./check_views { CheckList }
import ./layout { Shell }
import ./revision_views { ManualPage, RevisionEntry }
import ../../src/account

view SectionScreen(id: Text) at "/sections/{id}" in Shell {
  live me = await Server.account.me()
  live past = await Server.history.of_section(id)
  live section = @past.standing
  live axis = axis_for([@section])

  <title>"{@section.number} {@section.title}"</title>
  <header>
    <hgroup>
      <h1>"{@section.number} {@section.title}"</h1>
      <p>"Revision {@section.revision} · Written by {@past.writers.join(", ")}"</p>
    </hgroup>
    if @me.duties.has(:write) {
      <WriterButtons section={@section} is_retired={@past.is_retired}/>
    }
    if @past.verdict_refusal is none {
      <a class="button primary" href="/sections/{id}/check?revision={@section.revision}">
        <Icon name={icons.clipboard_check}/>"Check in"
      </a>
    }
  </header>
  if @past.is_retired {
    <p class="alert warning">
      "This section has been retired, and is no longer part of the manual."
    </p>
  }
  <div class="card one-band">
    <h2>{@section.band.describe()}</h2>
    <Ruler axis={@axis}/>
    <BandBar section={@section} axis={@axis} on.pick={router.push("/?pump={value}")}/>
  </div>
  <div class="side-by-side">
    <section class="stack">
      <h2>"Checks"</h2>
      <CheckList checks={@section.checks}/>
    </section>
    <section class="stack">
      <h2>"Text"</h2>
      if @past.revisions.last() is some(latest) { <ManualPage revision={latest}/> }
    </section>
  </div>
  <section>
    <h2>"History"</h2>
    <ol class="history">
      for revision in @past.revisions.reversed() {
        <RevisionEntry
          revision={revision}
          previous={@past.revisions.first_where(it => it.number == revision.number - 1)}
        />
      }
    </ol>
  </section>
}

view WriterButtons(section: Standing, is_retired: Bool) {
  live decision = calls.deciding_on(section.revision)

  fn retire() {
    detail = "It leaves the board, but keeps its history, and can be restored."
    if await dialog.confirm(
      "Retire section {section.number}?",
      detail: detail,
      accept: "Retire it",
    ) {
      await Server.sections.set_retired(section.id, @decision.seen, true)
    }
  }

  if is_retired {
    <button on.click={await Server.sections.set_retired(section.id, @decision.seen, false)}>
      "Restore"
    </button>
  } else {
    <button class="ghost" on.click={await retire()}>"Retire"</button>
    <a class="button" href="/sections/{section.id}/revise"><Icon name={icons.pencil}/>"Revise"</a>
  }
}
