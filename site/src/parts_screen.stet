// The list of parts.
import icons { Icon }
import extra/data_table
import ../../src/parts { ListedPart }
import ./layout { Shell }
import ./part_dialogs { CorrectPartDialog, NewPartDialog }
import ../../src/account

view PartsScreen() at "/parts" in Shell {
  live me = await Server.account.me()
  live parts = await Server.parts.list()
  live may_edit = @me.duties.has(:list_parts)
  live columns = [
    data_table.column("name", "Part"),
    data_table.column("code", "Number"),
    data_table.actions_column("Actions"),
  ]
  live table = data_table.table(@parts, part => part.id, @columns)
  var is_adding = false
  var correcting_id: Text? = none

  <title>"Parts"</title>
  <header>
    <hgroup>
      <h1>"Parts"</h1>
      <p>"A change to a part puts every section that describes it in doubt."</p>
    </hgroup>
    if @may_edit {
      <button class="primary" on.click={@is_adding = true}>
        <Icon name={icons.plus}/>"Add a part"
      </button>
    }
  </header>
  <data_table.DataTable table={@table} label="Parts" empty="No parts have been listed yet.">
    view cell(part, field) {
      match field {
        "name" => <strong>{part.name}</strong>
        "actions" => if @may_edit {
          <button
            class="ghost icon small"
            aria-label="Correct {part.name}"
            on.click={@correcting_id = part.id}
          >
            <Icon name={icons.pencil}/>
          </button>
        }
        else => "{@table.cell_text(part, field)}"
      }
    }
  </data_table.DataTable>
  if @is_adding { <NewPartDialog on.close={@is_adding = false}/> }
  if @parts.first_where(part => part.id == @correcting_id) is some(part) {
    <CorrectPartDialog part={part} on.close={@correcting_id = none}/>
  }
}
