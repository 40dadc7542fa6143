// The dialogs that add a part and correct one.
import editing { Draft }
import widgets/dialog
import ../../src/parts { ListedPart, PartDetails }
import ./layout { Field }

pub view NewPartDialog(on.add: Text, on.close) {
  var draft = Draft<PartDetails>.blank()

  <dialog.Dialog aria-label="New part" on.close={on.close()}>
    <form
      edits={edit @draft}
      key={1}
      on.submit={
        id = await Server.parts.add(form)
        form.reset()
        await on.add(id)
        on.close()
      }
    >
      <h2>"New part"</h2>
      <PartFields draft={edit @draft} on.cancel={on.close()}/>
    </form>
  </dialog.Dialog>
}

pub view CorrectPartDialog(part: ListedPart, on.close) {
  var draft = Draft.of(PartDetails { code: part.code, name: part.name })

  <dialog.Dialog aria-label="Correct a part" on.close={on.close()}>
    <form
      edits={edit @draft}
      key={part.id}
      on.submit={
        await Server.parts.correct(part.id, form)
        on.close()
      }
    >
      <h2>"Correct a part"</h2>
      <p class="muted">
        "This only mends how it's listed. A new design is logged as a change. The number is fixed once a section or a change names the part."
      </p>
      <PartFields draft={edit @draft} on.cancel={on.close()}/>
    </form>
  </dialog.Dialog>
}

view PartFields(edit draft: Draft<PartDetails>, on.cancel) {
  <Field label="Part number" value={edit @draft.code} placeholder="MS-200" required autofocus/>
  <Field label="Part name" value={edit @draft.name} placeholder="Mechanical seal" required/>
  <footer>
    <button type="button" on.click={on.cancel()}>"Cancel"</button>
    <button class="primary">"Save"</button>
  </footer>
}
