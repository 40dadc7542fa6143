// Where a writer adds a section, revises a wording, or starts a new one.
import calls
import drafts
import editing { Draft }
import router
import ../../share/bands { Serial, last_serial }
import ../../share/checks { Check, objections_for }
import ../../share/opened { OpenedRange }
import ../../share/pumps { Pumps }
import ../../src/parts { ListedPart }
import ../../src/sections { SectionDetails }
import ./check_views { CheckList }
import ./layout { Field, Shell }
import ./part_dialogs { NewPartDialog }
import ./part_picker { PartPicker }
import ./past_revisions { first_revision_of }
import ./wording_links { ReviseLink }
import ../../src/history { SignedRevision }
import ../../src/account

view NewSectionScreen() at "/new-section" in Shell {
  live me = await Server.account.me()
  live parts = await Server.parts.list()
  var draft = Draft<SectionDetails>.blank()
  var is_adding_part = false

  <title>"New section"</title>
  <header>
    <hgroup>
      <h1>"New section"</h1><p>"It will be unchecked until an engineer vouches for it."</p>
    </hgroup>
  </header>
  if not @me.duties.has(:write) {
    <WritersOnly/>
    return
  }
  <form
    class="card editor"
    edits={edit @draft}
    key={1}
    on.submit={
      id = await Server.sections.add(form)
      router.push("/sections/{id}")
    }
  >
    <SectionFields draft={edit @draft} parts={@parts} on.new_part={@is_adding_part = true}/>
    <drafts.Autosave name="new section"/>
    <footer>
      <button
        type="button"
        on.click={
          form.reset()
          router.push("/")
        }
      >
        "Cancel"
      </button>
      <button class="primary">"Add the section"</button>
    </footer>
  </form>
  if @is_adding_part {
    <NewPartDialog
      on.add={@draft.part_ids.push(Draft.of(value))}
      on.close={@is_adding_part = false}
    />
  }
}

// `from` and `to` are the range that the wording had when it was opened, after `moves` moves.
view ReviseScreen(
  id: Text,
  from: Serial = 1,
  to: Serial = last_serial,
  moves: Int = 0,
) at "/sections/{id}/revise" in Shell {
  live me = await Server.account.me()
  live parts = await Server.parts.list()
  live saved = await Server.sections.details(id, from, moves)
  live past = await Server.history.of_section(id)
  live opened = range_in_address(from, to, moves)
  live wording = @past.standing.wording_since(from, moves)
  live name = draft_name(@past.revisions, @wording.pumps.first)
  live is_range_as_opened = @opened is some(range) and @past.standing.still_has(range)
  live objections = objections_for(@wording.pumps.last, @wording.checks())
  var draft = Draft.of(@saved)
  var is_adding_part = false
  live is_starting = not @draft.new_from.text().is_blank()

  <title>"Revise section {@saved.details.number}"</title>
  <hgroup>
    <h1>"Revise section {@saved.details.number}"</h1>
    <p>"{@wording.pumps.label()} · Revision {@wording.revision}"</p>
  </hgroup>
  if not @me.duties.has(:write) {
    <WritersOnly/>
    return
  }
  <div class="with-aside">
    <form
      class="card editor"
      edits={edit @draft}
      key="{id} {@name}"
      on.submit={
        range = @opened else fail calls.invalid("That isn't this wording's range.")
        await Server.sections.revise(id, range, form)
        router.push("/sections/{id}")
      }
    >
      <SectionFields
        draft={edit @draft.details}
        parts={@parts}
        on.new_part={@is_adding_part = true}
      />
      <NewWordingField
        new_from={edit @draft.new_from}
        pumps={@wording.pumps}
        objections={@objections}
      />
      <Field label="What you changed, for the engineers (optional)" name="note"/>
      <p class="alert warning">
        if @is_starting {
          "The new wording takes over the rest of this one's pumps, and is confirmed for none of them until an engineer has read it. Earlier pumps keep their words and clearances."
        } else {
          "Changing the title, the parts or the text ends this wording's clearances, so it's confirmed for none of its pumps until an engineer has read it again."
        }
        " Any objection stands until an engineer answers it."
      </p>
      if not @is_range_as_opened {
        <p class="alert danger moved" role="alert">
          <span>
            "This wording's range has changed. It's now “{@wording.pumps.label()}”. "
            <ReviseLink
              id={id}
              version={@past.standing.version()}
              pumps={@wording.pumps}
              label="Carry on with its new range"
            >
              "Carry on with its new range"
            </ReviseLink>
          </span>
        </p>
      }
      <drafts.Autosave name={@name}/>
      <footer>
        <button
          type="button"
          on.click={
            form.reset()
            router.push("/sections/{id}")
          }
        >
          "Cancel"
        </button>
        <button class="primary">
          if @is_starting { "Start the wording" } else { "Save the section" }
        </button>
      </footer>
    </form>
    if not @objections.is_empty() {
      <aside class="stack">
        <h2>"What engineers asked for"</h2>
        <CheckList checks={@objections}/>
      </aside>
    }
  </div>
  if @is_adding_part {
    <NewPartDialog
      on.add={@draft.details.part_ids.push(Draft.of(value))}
      on.close={@is_adding_part = false}
    />
  }
}

// A draft has to stay with its wording through a move, so it's named for where that was started.
// Another may have been started there earlier, and moved away.
fn draft_name(revisions: [SignedRevision], begins_at: Serial) -> Text {
  origin = first_revision_of(revisions, begins_at)
  name = "wording from {origin.first_serial}"
  is_taken =
    revisions.any(it => it.number < origin.number and it.first_serial == origin.first_serial)
  if is_taken { "{name}, revision {origin.number}" } else { name }
}

// Only an address that was edited by hand has its ends the wrong way round.
fn range_in_address(first: Serial, last: Serial, move_count: Int) -> OpenedRange? {
  if first > last { return none }
  OpenedRange { pumps: Pumps { first, last }, move_count }
}

view NewWordingField(edit new_from: Draft<Serial?>, pumps: Pumps, objections: List<Check>) {
  suggested = Set.of(objections.map(it => it.first_serial).filter(it => pumps.may_split_at(it)))

  <div class="stack new-wording">
    <Field
      label="Start a new wording from serial (optional)"
      value={edit @new_from}
      inputmode="numeric"
      autocomplete="off"
    />
    <div class="row">
      <small class="muted">
        "Leave this blank to revise the words for all of this wording's pumps."
      </small>
      for serial in suggested key serial {
        <button type="button" class="small" on.click={@new_from.set(serial)}>
          "Start from {serial}"
        </button>
      }
    </div>
  </div>
}

view WritersOnly() {
  <p class="alert warning">"Only writers can change the manual's sections."</p>
}

view SectionFields(edit draft: Draft<SectionDetails>, parts: List<ListedPart>, on.new_part) {
  <div class="number-and-title">
    <Field label="Number" value={edit @draft.number} placeholder="4.2" required/>
    <Field label="Title" value={edit @draft.title} required/>
  </div>
  <PartPicker part_ids={edit @draft.part_ids} parts={parts} on.new_part={on.new_part()}/>
  <div>
    <label>
      "Text"
      <textarea
        value={edit @draft.text}
        placeholder="The section's wording, or which version of which document has it"
        required
      ></textarea>
    </label>
  </div>
}
