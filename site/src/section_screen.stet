// One section: its band, each wording with what it has been checked against, and its past.
import calls { Seen }
import icons { Icon }
import router
import widgets/dialog
import ../../src/history
import ../../src/sections
import ../../share/bands { Serial }
import ../../share/standings { Standing }
import ./band_views { BandBar, Ruler, axis_for }
import ./check_views { CheckRow, WordingChecks }
import ./layout { Field, Shell }
import ./move_dialog { MoveDialog }
import ./revision_views { EventEntry, ManualPage, RevisionEntry }
import ./wording_links { CheckInLink, ReviseLink }
import ../../src/account

view SectionScreen(id: Text) at "/sections/{id}" in Shell {
  live me = await Server.account.me()
  live past = await Server.history.of_section(id)
  live section = @past.standing
  live axis = axis_for([@section])
  var moving_from: Serial? = none

  <title>{@section.heading()}</title>
  <header>
    <hgroup>
      <h1>{@section.heading()}</h1>
      <p>"Revision {@section.revision} · Written by {@past.writers.join(", ")}"</p>
    </hgroup>
    if @me.duties.has(:write) {
      <WriterButtons section={@section} is_retired={@past.is_retired}/>
    }
  </header>
  if @past.is_retired {
    <p class="alert warning">
      "This section has been retired, and is no longer part of the manual."
    </p>
  }
  <div class="card one-band">
    <h2>{@section.describe()}</h2>
    <Ruler axis={@axis}/>
    <BandBar section={@section} axis={@axis} on.pick={router.push("/?pump={value}")}/>
  </div>
  for wording in @section.wordings {
    <section class="wording" aria-label={wording.pumps.label()}>
      <header class="row">
        <hgroup><h2>{wording.pumps.label()}</h2><p>"Revision {wording.revision}"</p></hgroup>
        if @me.duties.has(:write) and not @past.is_retired {
          if wording.pumps.first > 1 {
            <button
              aria-label="Move first serial: {wording.pumps.label()}"
              on.click={@moving_from = wording.pumps.first}
            >
              <Icon name={icons.move_horizontal}/>"Move first serial"
            </button>
          }
          <ReviseLink
            class="button"
            id={id}
            version={@section.version()}
            pumps={wording.pumps}
            label="Revise"
          >
            <Icon name={icons.pencil}/>"Revise"
          </ReviseLink>
        }
        if @past.verdict_refusal is none {
          <CheckInLink
            class="button primary"
            id={id}
            version={@section.version()}
            pumps={wording.pumps}
            label="Check in"
          >
            <Icon name={icons.clipboard_check}/>"Check in"
          </CheckInLink>
        }
      </header>
      <div class="side-by-side">
        <WordingChecks wording={wording}>
          view row(check) { <CheckRow check={check}/> }
        </WordingChecks>
        if @past.revisions.first_where(it => it.number == wording.revision) is some(latest) {
          <ManualPage revision={latest}/>
        }
      </div>
    </section>
  }
  <section>
    <h2>"History"</h2>
    <ol class="history">
      for revision in @past.revisions.reversed() {
        for i, entry in @past.events.filter(it => it.revision == revision.number).reversed() key i {
          <EventEntry event={entry}/>
        }
        <RevisionEntry
          revision={revision}
          previous={@past.revisions.first_where(it => it.number == revision.written_from)}
        />
      }
    </ol>
  </section>
  if @moving_from is some(from) {
    <MoveDialog key={from} section={@section} from={from} on.close={@moving_from = none}/>
  }
}

view WriterButtons(section: Standing, is_retired: Bool) {
  live decision = calls.deciding_on(section.revision)
  var is_retiring = false

  if is_retired {
    <button on.click={await Server.sections.restore(section.id, @decision.seen)}>"Restore"</button>
  } else {
    <button class="ghost" on.click={@is_retiring = true}>"Retire"</button>
  }
  if @is_retiring {
    <RetireDialog section={section} revision={@decision.seen} on.close={@is_retiring = false}/>
  }
}

view RetireDialog(section: Standing, revision: Seen<Int>, on.close) {
  <dialog.Dialog aria-label="Retire section {section.number}?" on.close={on.close()}>
    <form
      on.submit={
        await Server.sections.retire(section.id, revision, form)
        on.close()
      }
    >
      <h2>"Retire section {section.number}?"</h2>
      <p>
        "It leaves the board, but keeps its history, and can be restored. It stays on the report of any pump that it's wrong for."
      </p>
      <Field label="Reason" name="reason" required autofocus/>
      <footer>
        <button type="button" on.click={on.close()}>"Cancel"</button>
        <button class="primary">"Retire it"</button>
      </footer>
    </form>
  </dialog.Dialog>
}
