// Where an engineer reads one wording of a section, and gives verdicts on it.
import widgets/tabs
import ../../share/bands { Serial }
import ../../share/moves { follow }
import ../../share/opened { Version }
import ../../src/history { SignedRevision }
import ./check_in_form { CheckInForm }
import ./layout { Shell }
import ./open_check_in { words_to_read }
import ./past_revisions { last_checked_before, last_verdicts_before }
import ./revision_views { Differences, ManualPage }

// The wording is the one that began at `from`. The section's latest revision and its count of moves
// are in the address, so that neither a live update nor a reload can put new words, or new pumps,
// under verdicts that were chosen for the old ones.
view CheckInScreen(
  id: Text,
  revision: Int = 1,
  from: Serial = 1,
  moves: Int = 0,
) at "/sections/{id}/check" in Shell {
  live past = await Server.history.of_section(id)
  live section = @past.standing
  live opened = Version { revision, move_count: moves }
  live is_out_of_date = not @section.is_at(@opened)
  live first = follow(from, @section.moves, moves)
  live wording = @section.wording_for(@first)
  live words = words_to_read(@past, @first, @opened)

  <title>"Check in on {@section.number}"</title>
  <header>
    <hgroup>
      <h1>"Check in on {@section.heading(@first)}"</h1>
      <p>
        <b>{@wording.pumps.label()}</b>
        " · Is revision {@words?.number else revision} true of those that were built to each step in the design? Skip any that you can't speak for."
      </p>
    </hgroup>
  </header>
  if @past.verdict_refusal is some(why) {
    <p class="alert warning">{why}</p>
    return
  }
  if @is_out_of_date or @words is none {
    <p class="alert warning" role="alert">
      <span>
        if @words is not none and @section.revision == revision {
          "A wording of this section was moved after you opened it, so look at this one's pumps again. "
        } else if @words is not none {
          "This section was revised after you opened it, so you can't vouch for these words. "
        } else if 1 <= revision <= @section.revision {
          "There's no such wording of this section. "
        } else {
          "There's no revision {revision} of this section. "
        }
        <a href="/sections/{id}/check?revision={@section.revision}&from={@wording.pumps.first}&moves={@section.moves.size}">
          "Read revision {@wording.revision}"
          if @words?.number == @wording.revision { " again" }
        </a>
      </span>
    </p>
  }

  shown = @words else return

  <div class="side-by-side" key="{revision} {from} {moves}">
    <Reading
      opened={shown}
      last_checked={last_checked_before(@past.revisions, shown.number, @first)}
    />
    <CheckInForm
      past={@past}
      wording={@wording}
      opened={@opened}
      is_out_of_date={@is_out_of_date}
      earlier_verdicts={last_verdicts_before(@past.revisions, shown.number, @first)}
    />
  </div>
}

view Reading(opened: SignedRevision, last_checked: read SignedRevision?) {
  var is_comparing = false

  <section class="stack reading">
    if last_checked is some(checked) {
      <tabs.Tabs
        id="reading"
        aria-label="What to read"
        items={[false, true]}
        selected={@is_comparing}
        on.select={@is_comparing = value}
      >
        view label(compares) {
          if compares {
            "Edits since revision {checked.number}"
          } else {
            "Revision {opened.number}"
          }
        }
      </tabs.Tabs>
      <tabs.Panel id="reading">
        if @is_comparing {
          <Differences before={checked} after={opened}/>
        } else {
          <ManualPage revision={opened}/>
        }
      </tabs.Panel>
    } else {
      <ManualPage revision={opened}/>
    }
    if not opened.note.is_blank() { <p class="muted">"{opened.writer}: “{opened.note}”"</p> }
  </section>
}
