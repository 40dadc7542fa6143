// Where a writer corrects the serial that a wording begins at.
import widgets/dialog
import ../../share/bands { Serial }
import ../../share/standings { Standing }
import ../../src/moves
import ./layout { Field }

// The wording is the one that began at `from` as this was opened. The section goes on following
// other people's work, but the ranges that are shown and sent change only if the writer says so.
pub view MoveDialog(section: Standing, from: Serial, on.close) {
  var earlier = section.range_at(from - 1)
  var later = section.range_at(from)
  live begins_at = section.wording_since(@later.pumps.first, @later.move_count).pumps.first
  live present_earlier = section.range_at(@begins_at - 1)
  live present_later = section.range_at(@begins_at)

  fn carry_on() { (@earlier, @later) = (@present_earlier, @present_later) }

  <dialog.Dialog aria-label="Move a wording's first serial" on.close={on.close()}>
    <form
      on.submit={
        await Server.moves.move(section.id, @earlier, @later, form)
        on.close()
      }
    >
      <h2>"Move the wording that begins at {@later.pumps.first}"</h2>
      <p>
        "It can begin anywhere from {@earlier.pumps.first + 1} to {@later.pumps.last}. The pumps in between get the words of the wording on the other side. They keep any objections and get that wording's too, and are confirmed only if those words have been cleared for them."
      </p>
      <Field
        label="New first serial"
        name="to"
        inputmode="numeric"
        autocomplete="off"
        required
        autofocus
      />
      <Field label="Reason" name="reason" required/>
      if not (section.still_has(@earlier) and section.still_has(@later)) {
        <p class="alert danger moved" role="alert">
          <span>
            "The ranges have changed. They're now “{@present_earlier.pumps.label()}” and “{@present_later.pumps.label()}”. "
            <button type="button" class="link" on.click={carry_on()}>
              "Carry on with the new ranges"
            </button>
          </span>
        </p>
      }
      <footer>
        <button type="button" on.click={on.close()}>"Cancel"</button>
        <button class="primary">"Move it"</button>
      </footer>
    </form>
  </dialog.Dialog>
}
