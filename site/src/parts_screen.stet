// The list of parts.
import icons { Icon }
import extra/data_table
import ../../share/part_labels { part_label }
import ../../src/parts
import ./layout { Shell }
import ./part_dialogs { CorrectPartDialog, NewPartDialog }
import ../../src/account

view PartsScreen() at "/parts" in Shell {
  live me = await Server.account.me()
  live parts = await Server.parts.with_uses()
  live may_edit = @me.duties.has(:list_parts)
  live columns = [
    data_table.column("part.name", "Part"),
    data_table.column("part.code", "Number"),
    data_table.column("sections", "Described in", cell_class: "wrap"),
    data_table.column("change_count", "Changes"),
    data_table.actions_column("Actions"),
  ]
  live table = data_table.table(@parts, row => row.part.id, @columns)
  var is_adding = false
  var correcting_id: Text? = none

  <title>"Parts"</title>
  <header>
    <hgroup>
      <h1>"Parts"</h1>
      <p>"A change to a part puts every section that describes it in doubt."</p>
    </hgroup>
    if @may_edit {
      <button class="primary" on.click={@is_adding = true}>
        <Icon name={icons.plus}/>"Add a part"
      </button>
    }
  </header>
  <data_table.DataTable table={@table} label="Parts" empty="No parts have been listed yet.">
    view cell(row, field) {
      part = row.part
      match field {
        "part.name" => <strong>{part.name}</strong>
        "sections" if row.sections.is_empty() => <span class="badge primary">
          "Not in the manual"
        </span>
        "actions" => if @may_edit {
          <button
            class="ghost icon small"
            aria-label="Correct {part_label(part.name, part.code)}"
            on.click={@correcting_id = part.id}
          >
            <Icon name={icons.pencil}/>
          </button>
        }
        else => "{@table.cell_text(row, field)}"
      }
    }
  </data_table.DataTable>
  if @is_adding { <NewPartDialog on.close={@is_adding = false}/> }
  if @parts.first_where(row => row.part.id == @correcting_id) is some(row) {
    <CorrectPartDialog part={row.part} on.close={@correcting_id = none}/>
  }
}
