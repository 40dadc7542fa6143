// One section: its band, its text, what it has been checked against, and its past.
import icons { Icon }
import router
import ../../src/history
import ./band_views { BandBar, Ruler, axis_for }
import ./check_views { CheckList }
import ./layout { Shell }
import ./revision_views { ManualPage, RevisionEntry }
import ../../src/account

view SectionScreen(id: Text) at "/sections/{id}" in Shell {
  live me = await Server.account.me()
  live past = await Server.history.of_section(id)
  live section = @past.standing
  live axis = axis_for([@section])

  <title>"{@section.number} {@section.title}"</title>
  <header>
    <hgroup>
      <h1>"{@section.number} {@section.title}"</h1>
      <p>"Revision {@section.revision} · Written by {@past.writers.join(", ")}"</p>
    </hgroup>
    if @me.duties.has(:write) {
      <a class="button" href="/sections/{id}/revise"><Icon name={icons.pencil}/>"Revise"</a>
    }
    if @past.verdict_refusal is none {
      <a class="button primary" href="/sections/{id}/check?revision={@section.revision}">
        <Icon name={icons.clipboard_check}/>"Check in"
      </a>
    }
  </header>
  <div class="card one-band">
    <h2>{@section.band.describe()}</h2>
    <Ruler axis={@axis}/>
    <BandBar section={@section} axis={@axis} on.pick={router.push("/?pump={value}")}/>
  </div>
  <div class="side-by-side">
    <section class="stack">
      <h2>"Checks"</h2>
      <CheckList checks={@section.checks}/>
    </section>
    <section class="stack">
      <h2>"Text"</h2>
      if @past.revisions.last() is some(latest) { <ManualPage revision={latest}/> }
    </section>
  </div>
  <section>
    <h2>"History"</h2>
    <ol class="history">
      for revision in @past.revisions.reversed() {
        <RevisionEntry
          revision={revision}
          previous={@past.revisions.first_where(it => it.number == revision.number - 1)}
        />
      }
    </ol>
  </section>
}
