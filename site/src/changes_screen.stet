// The log of design changes, and the dialog that adds to it.
import icons { Icon }
import router
import extra/data_table { FilterOption }
import widgets/combobox
import widgets/dialog
import ../../src/account
import ../../src/change_log { Involved, Progress }
import ../../src/changes
import ../../src/parts { ListedPart }
import ./layout { Field, Shell }
import ./part_picker { part_options }

view ChangesScreen() at "/changes" in Shell {
  live me = await Server.account.me()
  live logged = await Server.change_log.list()
  live parts = await Server.parts.list()
  live stages = Progress.all.map(it => FilterOption { value: it.name, label: look_of(it).0 })
  live columns = [
    data_table.column("code", "Change", cell_class: "wrap", also_shows: ["summary", "engineer"]),
    data_table.column("part", "Part", filter: true),
    data_table.column("first_serial", "From serial"),
    data_table.column("cleared", "Sections cleared", numeric: true, has_data: false),
    data_table.column("progress", "Progress", options: @stages),
  ]
  live table = data_table.table(@logged, change => change.code, @columns)
  var is_logging = false

  <title>"Design changes"</title>
  <header>
    <hgroup>
      <h1>"Design changes"</h1>
      <p>"What has changed in the pump, and whether the manual has caught up."</p>
    </hgroup>
    if @me.duties.has(:vouch) {
      <button class="primary" on.click={@is_logging = true}>
        <Icon name={icons.plus}/>"Log a change"
      </button>
    }
  </header>
  <data_table.DataTable
    table={@table}
    label="Design changes"
    empty="No changes have been logged yet."
  >
    view cell(change, field) {
      match field {
        "code" => <div class="two-lines">
          <a class="row-link" href="/changes/{change.number}">{change.summary}</a>
          <small>"{change.code} · {change.engineer}"</small>
        </div>
        "part" => "{change.part}"
        "first_serial" => "{change.first_serial}"
        "cleared" => if not change.wordings.is_empty() { {sections_cleared(change.wordings)} }
        else => <ProgressBadge progress={change.progress}/>
      }
    }
  </data_table.DataTable>
  if @is_logging {
    <LogDialog parts={@parts} on.close={@is_logging = false}/>
  }
}

// A section is cleared once each of its wordings that's involved is.
fn sections_cleared(wordings: [Involved]) -> Text {
  involved = Set.of(wordings.map(it => it.id)).size
  waiting = Set.of(wordings.filter(it => it.status is not :confirmed).map(it => it.id)).size
  "{involved - waiting} of {involved}"
}

// Gives a badge's words and its tone.
table look_of(progress: Progress) -> (Str, Literal) {
  :needs_rewrite => ("Rewrite needed", "danger")
  :waiting       => ("Waiting for checks", "warning")
  :not_described => ("Not in the manual", "primary")
  :cleared       => ("Cleared", "success")
  :withdrawn     => ("Withdrawn", "")
}

view ProgressBadge(progress: Progress) {
  (label, tone) = look_of(progress)

  <span class="badge {tone}">{label}</span>
}

view LogDialog(parts: List<ListedPart>, on.close) {
  var typed = ""

  <dialog.Dialog aria-label="New design change" on.close={on.close()}>
    // allow(unchecked-edit): This only adds a change, and its fields start blank.
    <form
      on.submit={
        number = await Server.changes.log(form)
        router.push("/changes/{number}")
      }
    >
      <h2>"New design change"</h2>
      <div class="part-picker">
        <label for="part">"Part that changed"</label>
        <combobox.SearchableSelect
          id="part"
          name="part_id"
          placeholder="Type its name or number"
          required
          options={part_options(parts, @typed)}
          no_options="No part matches. List it under Parts first."
          on.search={@typed = value}
        />
      </div>
      <Field
        label="First serial number affected"
        name="first_serial"
        inputmode="numeric"
        autocomplete="off"
        required
      />
      <div><label>"What changed" <textarea name="summary" required></textarea></label></div>
      <p class="muted">
        "From that pump on, no section about this part is confirmed until it has been checked."
      </p>
      <footer>
        <button type="button" on.click={on.close()}>"Cancel"</button>
        <button class="primary">"Log the change"</button>
      </footer>
    </form>
  </dialog.Dialog>
}
