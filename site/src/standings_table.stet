// Each driver's record in a rodeo.
import extra/data_table
import ../../share/clock_text
import ../../src/standings

pub view StandingsTable(rodeo_id: Text) {
  live rows = Server.standings.get(rodeo_id)
  live columns = [
    data_table.column("name", "Driver"),
    data_table.column("result", "Result", sortable: false, cell_class: "card-top"),
    data_table.column("wins", "Duels won", cell_class: "wide-only"),
    data_table.column("runs", "Runs"),
    data_table.column("touches", "Touches"),
    data_table.column("clean_runs", "Clean runs", cell_class: "wide-only"),
    data_table.column("best_clean_time", "Best clean run"),
  ]
  live table = data_table.table(@rows, row => row.id, @columns)

  <data_table.Table table={@table} label="Standings">
    view cell(row, field) {
      match field {
        "result" => <span class="badge" class.primary={row.lost_in_round is none}>
          {row.result}
        </span>
        "best_clean_time" => if row.best_clean_time is some(time) {
          "{clock_text.write(time)}"
        } else {
          "–"
        }
        else => "{@table.cell_text(row, field)}"
      }
    }
  </data_table.Table>
  if @table.page_count > 1 { <data_table.Footer table={@table}/> }
  <p class="muted">
    "Only accepted and reviewed runs count. A run-off takes the place of its dead heat. "
    "A run that was recorded for a withdrawn driver is left out, unless a ruling gave it a score."
  </p>
}
