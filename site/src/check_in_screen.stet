// Where an engineer reads one wording of a section, and gives verdicts on it.
import widgets/tabs
import ../../share/bands { Serial }
import ../../share/moves { follow }
import ../../share/opened { Version }
import ../../src/history { SignedRevision }
import ./check_in_form { CheckInForm, WordingId }
import ./layout { Shell }
import ./past_revisions { first_revision_of, last_checked_before, last_verdicts_before }
import ./revision_views { Differences, ManualPage }

// The wording is the one that began at `from`. The section's latest revision and its count of moves
// are in the address, so that neither a live update nor a reload can put new words, or new pumps,
// under verdicts that were chosen for the old ones.
view CheckInScreen(
  id: Text,
  revision: Int = 1,
  from: Serial = 1,
  moves: Int = 0,
) at "/sections/{id}/check" in Shell {
  live past = await Server.history.of_section(id)
  live section = @past.standing
  live version = Version { revision, move_count: moves }
  live first = follow(from, @section.moves, moves)
  live wording = @section.wording_for(@first)

  // Verdicts that were chosen with no words to read would land on the next ones to be written.
  live opened = if revision <= @section.revision and moves <= @section.moves.size {
    @past.revisions.last_where(it => it.number <= revision and it.begins_at == @first)
  } else {
    none
  }

  <title>"Check in on {@section.number}"</title>
  <header>
    <hgroup>
      <h1>"Check in on {@section.heading(@first)}"</h1>
      <p>
        <b>{@wording.pumps.label()}</b>
        " · Is revision {@opened?.number else revision} true of those that were built to each step in the design? Skip any that you can't speak for."
      </p>
    </hgroup>
  </header>
  if @past.verdict_refusal is some(why) {
    <p class="alert warning">{why}</p>
    return
  }
  if @section.version() != @version or @opened is none {
    <p class="alert warning" role="alert">
      <span>
        if @opened is not none and @section.revision == revision {
          "A wording of this section was moved after you opened it, so look at this one's pumps again. "
        } else if @opened is not none {
          "This section was revised after you opened it, so you can't vouch for these words. "
        } else if 1 <= revision <= @section.revision {
          "There's no such wording of this section. "
        } else {
          "There's no revision {revision} of this section. "
        }
        <a href="/sections/{id}/check?revision={@section.revision}&from={@wording.pumps.first}&moves={@section.moves.size}">
          "Read revision {@wording.revision}"
          if @opened?.number == @wording.revision { " again" }
        </a>
      </span>
    </p>
  }

  words = @opened else return
  origin = first_revision_of(@past.revisions, @first)

  <div class="side-by-side" key="{revision} {from} {moves}">
    <Reading
      opened={words}
      last_checked={last_checked_before(@past.revisions, words.number, @first)}
    />
    <CheckInForm
      section={@section}
      wording={@wording}
      id={WordingId { section_id: id, first_revision: origin.number }}
      opened={@version}
      earlier_verdicts={last_verdicts_before(@past.revisions, words.number, @first)}
    />
  </div>
}

view Reading(opened: SignedRevision, last_checked: read SignedRevision?) {
  var is_comparing = false

  <section class="stack reading">
    if last_checked is some(checked) {
      <tabs.Tabs
        id="reading"
        aria-label="What to read"
        items={[false, true]}
        selected={@is_comparing}
        on.select={@is_comparing = value}
      >
        view label(compares) {
          if compares {
            "Edits since revision {checked.number}"
          } else {
            "Revision {opened.number}"
          }
        }
      </tabs.Tabs>
      <tabs.Panel id="reading">
        if @is_comparing {
          <Differences before={checked} after={opened}/>
        } else {
          <ManualPage revision={opened}/>
        }
      </tabs.Panel>
    } else {
      <ManualPage revision={opened}/>
    }
    if not opened.note.is_blank() { <p class="muted">"{opened.writer}: “{opened.note}”"</p> }
  </section>
}
