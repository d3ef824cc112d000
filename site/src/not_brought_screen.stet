// What was promised and didn't come, and from whom. Only teachers can open this.
import extra/data_table { DataTable }
import ../../src/arrivals
import ./dates
import ./layout { Shell }
import ./promise_cells { TickButtons, WhoCell, line_id }

view NotBroughtScreen() at "/not-brought" in Shell {
  live lines = await Server.arrivals.not_brought()
  live columns = [
    data_table.column("family", "Family", also_shows: ["parent"]),
    data_table.column("date", "Day"),
    data_table.column("supply", "Supply"),
    data_table.column("not_brought", "Not brought"),
    data_table.actions_column("Tick off", width: 190),
  ]
  live table = data_table.table(@lines, line => line_id(line), @columns)

  <title>"Not brought"</title>
  <hgroup>
    <h1>"Not brought"</h1>
    <p>
      "Only teachers see this. It has what you marked as not coming, and what wasn't ticked off by the end of its day."
    </p>
  </hgroup>
  <DataTable table={@table} label="Not brought" empty="Nobody has missed a promise.">
    view cell(line, field) {
      match field {
        "family" => <WhoCell line={line}/>
        "date" => "{dates.day_name(line.date)}"
        "not_brought" => "{line.not_brought} of {line.ticket.progress.promised}"
        "actions" => <TickButtons line={line}/>
        else => "{@table.cell_text(line, field)}"
      }
    }
  </DataTable>
}
