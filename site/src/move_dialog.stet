// Where a writer corrects the serial that a wording begins at.
import widgets/dialog
import ../../share/bands { Serial }
import ../../share/moves as past_moves { follow, has_shifted }
import ../../share/standings { Standing }
import ../../src/moves { Neighbors }
import ./layout { Field }

fn neighbors_at(section: Standing, first_serial: Serial) -> Neighbors {
  Neighbors {
    earlier: section.wording_for(first_serial - 1).pumps,
    later: section.wording_for(first_serial).pumps,
    move_count: section.moves.size,
  }
}

// The wording is the one that began at `from` as this was opened. The section goes on following
// other people's work, but the ranges that are shown and sent change only if the writer says so.
pub view MoveDialog(section: Standing, from: Serial, on.close) {
  var opened = neighbors_at(section, from)
  live present =
    neighbors_at(section, follow(@opened.later.first, section.moves, @opened.move_count))
  live is_stale = (@present.earlier, @present.later) != (@opened.earlier, @opened.later)
    or [@opened.earlier, @opened.later].any(
      it => has_shifted(it, section.moves, @opened.move_count)
    )

  <dialog.Dialog aria-label="Move a wording's first serial" on.close={on.close()}>
    <form
      on.submit={
        await Server.moves.move(section.id, @opened, form)
        on.close()
      }
    >
      <h2>"Move the wording that begins at {@opened.later.first}"</h2>
      <p>
        "It can begin anywhere from {@opened.earlier.first + 1} to {@opened.later.last}. The pumps in between get the words of the wording on the other side. They keep any objections and get that wording's too, and are confirmed only if those words have been cleared for them."
      </p>
      <Field
        label="New first serial"
        name="to"
        inputmode="numeric"
        autocomplete="off"
        required
        autofocus
      />
      <Field label="Reason" name="reason" required/>
      if @is_stale {
        <p class="alert danger moved" role="alert">
          <span>
            "The ranges have changed. They're now “{@present.earlier.label()}” and “{@present.later.label()}”. "
            <button type="button" class="link" on.click={@opened = @present}>
              "Carry on with the new ranges"
            </button>
          </span>
        </p>
      }
      <footer>
        <button type="button" on.click={on.close()}>"Cancel"</button>
        <button class="primary">"Move it"</button>
      </footer>
    </form>
  </dialog.Dialog>
}
