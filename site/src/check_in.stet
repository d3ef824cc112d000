// The list on which a teacher ticks off supplies as they come through the door.
import extra/data_table { DataTable }
import ../../src/arrivals { Line }
import ./promise_cells { TickButtons, WhoCell, line_id }

pub view CheckIn(lines: List<Line>) {
  live columns = [
    data_table.column("family", "Family", also_shows: ["parent"]),
    data_table.column("supply", "Supply", filter: true),
    data_table.column("ticket.progress.promised", "Promised", cell_class: "wide-only"),
    data_table.column("ticket.progress.arrived", "Arrived", cell_class: "wide-only"),
    data_table.column("state", "Status", has_data: false),
    data_table.actions_column("Tick off", width: 190),
  ]
  live table = data_table.table(lines, line => line_id(line), @columns)

  <DataTable table={@table} label="Promises" empty="Nobody has promised anything for this day.">
    view cell(line, field) {
      match field {
        "family" => <WhoCell line={line}/>
        "state" => <StateCell line={line}/>
        "actions" => <TickButtons line={line}/>
        else => "{@table.cell_text(line, field)}"
      }
    }
  </DataTable>
}

view StateCell(line: Line) {
  if line.not_brought > 0 {
    <span class="badge danger">"{line.not_brought} not brought"</span>
  } else if line.to_come > 0 {
    <span class="badge warning">"{line.to_come} to come"</span>
  } else if line.ticket.progress.arrived >= line.ticket.progress.promised {
    <span class="badge success">"All here"</span>
  } else {
    <span class="badge">"Not counted"</span>
  }
}
