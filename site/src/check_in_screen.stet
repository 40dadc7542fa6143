// Where an engineer reads one revision of a section, and gives verdicts on it.
import widgets/tabs
import ../../src/history { SignedRevision }
import ./check_in_form { CheckInForm }
import ./layout { Shell }
import ./revision_views { Differences, ManualPage }

// The revision is in the address, so that neither a live update nor a reload can put new words
// under verdicts that were chosen for the old ones.
view CheckInScreen(id: Text, revision: Int = 1) at "/sections/{id}/check" in Shell {
  live past = await Server.history.of_section(id)
  live section = @past.standing
  live earlier = @past.revisions.filter(it => it.number < revision)

  // The form starts over for a new revision, but what the engineer has typed is worth keeping.
  var notes = Map<Text, Text>()

  <title>"Check in on {@section.number}"</title>
  <header>
    <hgroup>
      <h1>"Check in on {@section.heading()}"</h1>
      <p>
        "Is revision {revision} true of pumps built to each step in the design? Skip any that you can't speak for."
      </p>
    </hgroup>
  </header>
  if @past.verdict_refusal is some(why) {
    <p class="alert warning">{why}</p>
    return
  }
  if @section.revision != revision {
    <p class="alert warning" role="alert">
      <span>
        if 1 <= revision < @section.revision {
          "This section was revised after you opened it, so you can't vouch for these words. "
        } else {
          "There's no revision {revision} of this section. "
        }
        <a href="/sections/{id}/check?revision={@section.revision}">
          "Read revision {@section.revision}"
        </a>
      </span>
    </p>
  }

  // Verdicts that were chosen with no words to read would land on the next ones to be written.
  opened = @past.revisions.first_where(it => it.number == revision) else return

  <div class="side-by-side">
    <Reading
      key={revision}
      opened={opened}
      last_checked={@earlier.last_where(it => not it.verdicts.is_empty())}
    />
    <CheckInForm
      key={revision}
      notes={edit @notes}
      section={@section}
      opened={revision}
      earlier_verdicts={@earlier.flat_map(it => copy it.verdicts)}
    />
  </div>
}

view Reading(opened: SignedRevision, last_checked: SignedRevision?) {
  var is_comparing = false

  <section class="stack reading">
    if last_checked is some(checked) {
      <tabs.Tabs
        id="reading"
        aria-label="What to read"
        items={[false, true]}
        selected={@is_comparing}
        on.select={@is_comparing = value}
      >
        view label(compares) {
          if compares {
            "Edits since revision {checked.number}"
          } else {
            "Revision {opened.number}"
          }
        }
      </tabs.Tabs>
      <tabs.Panel id="reading">
        if @is_comparing {
          <Differences before={checked} after={opened}/>
        } else {
          <ManualPage revision={opened}/>
        }
      </tabs.Panel>
    } else {
      <ManualPage revision={opened}/>
    }
    if not opened.note.is_blank() { <p class="muted">"{opened.writer}: “{opened.note}”"</p> }
  </section>
}
