// The board's table of bands, which share one ruler.
import fields
import extra/data_table { FilterOption, Query }
import ../../share/bands { Serial, Status, last_serial }
import ../../share/standings { Standing }
import ./band_views { BandBar, Legend, Ruler, StatusBadge, axis_for }

// What the table sorts, searches and filters by. `position` finds the rest of the section.
data BoardRow {
  id: Text,
  position: Int,
  heading: Text,
  parts: Text,
  status: Status,
  every_wording: Text,  // This is only searched.
}

BoardRow is fields.Fields

fn rows_for(sections: [Standing], serial: Serial) -> List<BoardRow> {
  List.filled_by(sections.size, position => {
    section = sections[position]
    BoardRow {
      id: section.id,
      position,
      heading: section.heading(serial),
      parts: section.wording_for(serial).part_labels(),
      status: section.status(serial),
      every_wording: section.wordings.map(it => "{it.title} {it.part_labels()}").join(" "),
    }
  })
}

pub view BoardTable(sections: List<Standing>, pump: Serial?, on.pick: Serial) {
  var from: Serial? = none
  var to: Serial? = none
  var query = Query { page_size: 100 }
  live axis = axis_for(sections).including(pump).zoomed(@from, @to)
  live rows = rows_for(sections, pump else last_serial)
  live statuses = Status.all.map(it => FilterOption { value: it.name, label: it.label })
  live columns = [
    data_table.column("heading", "Section", cell_class: "wrap", also_shows: ["every_wording"]),
    data_table.column("band", "Band", cell_class: "band-cell", has_data: false),
    data_table.column("status", "Status", options: @statuses, cell_class: "card-top"),
  ]
  live table = data_table.table(@rows, row => row.id, @columns, @query, on.query: @query = value)

  <div class="row">
    <data_table.Search table={@table} label="Find a section or a part"/>
    <data_table.Filter table={@table} field="status"/>
    <div class="row end zoom wide-only">
      <span class="muted">"Show serials"</span>
      <input
        aria-label="First serial shown"
        inputmode="numeric"
        placeholder="{@axis.low}"
        value={edit @from}
      />
      <span class="muted">"to"</span>
      <input
        aria-label="Last serial shown"
        inputmode="numeric"
        placeholder="{@axis.high}"
        value={edit @to}
      />
    </div>
  </div>
  <data_table.Table table={@table} label="Sections" class="board">
    view header(index, column) {
      if column.field == "band" {
        <th scope="col" class="band-cell" aria-label="Serial numbers">
          <Ruler axis={@axis} pump={pump}/>
        </th>
      } else {
        <data_table.Header table={@table} index={index} column={column}/>
      }
    }
    view cell(row, field) {
      section = sections.get(row.position) else return
      match field {
        "heading" => <div class="two-lines">
          <a href="/sections/{row.id}">{row.heading}</a><small>{row.parts}</small>
        </div>
        "band" => {
          <BandBar section={section} axis={@axis} pump={pump} on.pick={on.pick(value)}/>
          <small class="narrow-only muted" aria-hidden="true">{section.describe()}</small>
        }
        else => <StatusBadge status={row.status}/>
      }
    }
  </data_table.Table>
  if @table.page_count > 1 { <data_table.Footer table={@table}/> }
  <Legend/>
}
