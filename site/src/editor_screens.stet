// Where a writer adds a section, or revises one.
import drafts
import editing { Draft }
import router
import ../../share/pumps { every_pump }
import ../../src/parts { ListedPart }
import ../../src/sections { SectionDetails }
import ./check_views { CheckList }
import ./layout { Field, Shell }
import ./part_dialogs { NewPartDialog }
import ./part_picker { PartPicker }
import ../../src/history
import ../../src/account

view NewSectionScreen() at "/new-section" in Shell {
  live me = await Server.account.me()
  live parts = await Server.parts.list()
  var draft = Draft<SectionDetails>.blank()
  var is_adding_part = false

  <title>"New section"</title>
  <header>
    <hgroup>
      <h1>"New section"</h1><p>"It will be unchecked until an engineer vouches for it."</p>
    </hgroup>
  </header>
  if not @me.duties.has(:write) {
    <WritersOnly/>
    return
  }
  <form
    class="card editor"
    edits={edit @draft}
    key={1}
    on.submit={
      id = await Server.sections.add(form)
      router.push("/sections/{id}")
    }
  >
    <SectionFields draft={edit @draft} parts={@parts} on.new_part={@is_adding_part = true}/>
    <drafts.Autosave name="new section"/>
    <footer>
      <button
        type="button"
        on.click={
          form.reset()
          router.push("/")
        }
      >
        "Cancel"
      </button>
      <button class="primary">"Add the section"</button>
    </footer>
  </form>
  if @is_adding_part {
    <NewPartDialog
      on.add={@draft.part_ids.push(Draft.of(value))}
      on.close={@is_adding_part = false}
    />
  }
}

view ReviseScreen(id: Text) at "/sections/{id}/revise" in Shell {
  live me = await Server.account.me()
  live parts = await Server.parts.list()
  live details = await Server.sections.details(id, 1)
  live past = await Server.history.of_section(id)
  live objections = @past.standing.wordings[0].checks.filter(check => check.status is :wrong)
  var draft = Draft.of(@details)
  var is_adding_part = false

  <title>"Revise section {@details.details.number}"</title>
  <h1>"Revise section {@details.details.number}"</h1>
  if not @me.duties.has(:write) {
    <WritersOnly/>
    return
  }
  <div class="with-aside">
    <form
      class="card editor"
      edits={edit @draft}
      key={id}
      on.submit={
        await Server.sections.revise(id, every_pump, form)
        router.push("/sections/{id}")
      }
    >
      <SectionFields
        draft={edit @draft.details}
        parts={@parts}
        on.new_part={@is_adding_part = true}
      />
      <Field label="What you changed, for the engineers (optional)" name="note"/>
      <p class="alert warning">
        "Changing the title, the parts or the text ends this section's clearances, so it's confirmed for no pump until an engineer has read it again. Any objection stands until an engineer answers it."
      </p>
      <drafts.Autosave name="revision"/>
      <footer>
        <button
          type="button"
          on.click={
            form.reset()
            router.push("/sections/{id}")
          }
        >
          "Cancel"
        </button>
        <button class="primary">"Save the section"</button>
      </footer>
    </form>
    if not @objections.is_empty() {
      <aside class="stack">
        <h2>"What engineers asked for"</h2>
        <CheckList checks={@objections}/>
      </aside>
    }
  </div>
  if @is_adding_part {
    <NewPartDialog
      on.add={@draft.details.part_ids.push(Draft.of(value))}
      on.close={@is_adding_part = false}
    />
  }
}

view WritersOnly() {
  <p class="alert warning">"Only writers can change the manual's sections."</p>
}

view SectionFields(edit draft: Draft<SectionDetails>, parts: List<ListedPart>, on.new_part) {
  <div class="number-and-title">
    <Field label="Number" value={edit @draft.number} placeholder="4.2" required/>
    <Field label="Title" value={edit @draft.title} required/>
  </div>
  <PartPicker part_ids={edit @draft.part_ids} parts={parts} on.new_part={on.new_part()}/>
  <div>
    <label>
      "Text"
      <textarea
        value={edit @draft.text}
        placeholder="The section's wording, or which version of which document has it"
        required
      ></textarea>
    </label>
  </div>
}
