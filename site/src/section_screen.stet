// One section: its band, its text, what it has been checked against, and its past.
import calls { Seen }
import icons { Icon }
import router
import widgets/dialog
import ../../src/history
import ../../src/sections
import ../../share/standings { Standing }
import ./band_views { BandBar, Ruler, axis_for }
import ./check_views { CheckList }
import ./layout { Field, Shell }
import ./revision_views { EventEntry, ManualPage, RevisionEntry }
import ../../src/account

view SectionScreen(id: Text) at "/sections/{id}" in Shell {
  live me = await Server.account.me()
  live past = await Server.history.of_section(id)
  live section = @past.standing
  live axis = axis_for([@section])

  <title>{@section.heading()}</title>
  <header>
    <hgroup>
      <h1>{@section.heading()}</h1>
      <p>"Revision {@section.revision} · Written by {@past.writers.join(", ")}"</p>
    </hgroup>
    if @me.duties.has(:write) {
      <WriterButtons section={@section} is_retired={@past.is_retired}/>
    }
    if @past.verdict_refusal is none {
      <a class="button primary" href="/sections/{id}/check?revision={@section.revision}">
        <Icon name={icons.clipboard_check}/>"Check in"
      </a>
    }
  </header>
  if @past.is_retired {
    <p class="alert warning">
      "This section has been retired, and is no longer part of the manual."
    </p>
  }
  <div class="card one-band">
    <h2>{@section.describe()}</h2>
    <Ruler axis={@axis}/>
    <BandBar section={@section} axis={@axis} on.pick={router.push("/?pump={value}")}/>
  </div>
  <div class="side-by-side">
    <section class="stack">
      <h2>"Checks"</h2>
      <CheckList checks={@section.wordings[0].checks}/>
    </section>
    <section class="stack">
      <h2>"Text"</h2>
      if @past.revisions.last() is some(latest) { <ManualPage revision={latest}/> }
    </section>
  </div>
  <section>
    <h2>"History"</h2>
    <ol class="history">
      for revision in @past.revisions.reversed() {
        for i, entry in @past.events.filter(it => it.revision == revision.number).reversed() key i {
          <EventEntry event={entry}/>
        }
        <RevisionEntry
          revision={revision}
          previous={@past.revisions.first_where(it => it.number == revision.number - 1)}
        />
      }
    </ol>
  </section>
}

view WriterButtons(section: Standing, is_retired: Bool) {
  live decision = calls.deciding_on(section.revision)
  var is_retiring = false

  if is_retired {
    <button on.click={await Server.sections.restore(section.id, @decision.seen)}>"Restore"</button>
  } else {
    <button class="ghost" on.click={@is_retiring = true}>"Retire"</button>
    <a class="button" href="/sections/{section.id}/revise"><Icon name={icons.pencil}/>"Revise"</a>
  }
  if @is_retiring {
    <RetireDialog section={section} revision={@decision.seen} on.close={@is_retiring = false}/>
  }
}

view RetireDialog(section: Standing, revision: Seen<Int>, on.close) {
  <dialog.Dialog aria-label="Retire section {section.number}?" on.close={on.close()}>
    <form
      on.submit={
        await Server.sections.retire(section.id, revision, form)
        on.close()
      }
    >
      <h2>"Retire section {section.number}?"</h2>
      <p>
        "It leaves the board, but keeps its history, and can be restored. It stays on the report of any pump that it's wrong for."
      </p>
      <Field label="Reason" name="reason" required autofocus/>
      <footer>
        <button type="button" on.click={on.close()}>"Cancel"</button>
        <button class="primary">"Retire it"</button>
      </footer>
    </form>
  </dialog.Dialog>
}
