// Everyone who has come during the shift, and how long each waited.
import fields
import extra/data_table
import ../desk
import ../rules/clock
import ../rules/tally { Wait }
import ./words

data Row { name: Text, needs: Text, came: Int, waited: Int, bed: Text }
Row is fields.Fields

const columns = [
  data_table.column("name", "Patient"),
  data_table.column("needs", "Needs"),
  data_table.column("came", "Came"),
  data_table.column("bed", "Admitted to"),
  data_table.column("waited", "Waited", numeric: true),
]

fn row_for(wait: Wait) -> Row {
  Row {
    name: wait.arrival.patient.name(),
    needs: words.needs(wait.arrival.patient),
    came: wait.arrival.at,
    waited: wait.minutes,
    bed: wait.bed.map(id => words.bed_name(desk.shift, id)) else "Still waiting",
  }
}

pub view Waits() {
  live rows = tally.waits(desk.shift).map(row_for)
  live table = data_table.table(@rows, row => row.name, columns)

  <section class="panel waits">
    <h2>"Every wait"</h2>
    <data_table.Table table={@table} label="Every wait" cards={false}>
      view cell(row, field) {
        match field {
          "came" => "{clock.day_and_time(row.came)}"
          "waited" => <span class.danger={row.waited > tally.target_wait}>
            {clock.span(row.waited)}
          </span>
          else => "{@table.cell_text(row, field)}"
        }
      }
    </data_table.Table>
  </section>
}
