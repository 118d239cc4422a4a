// Everyone who has come during the shift, and how long each waited.
import fields
import extra/data_table
import ../desk
import ../rules/clock
import ../rules/patient { Patient }
import ../rules/tally { Wait }
import ./token { Token }
import ./words

data Row { name: Text, patient: Patient, came: Int, waited: Int, bed: Text }
Row is fields.Fields

const columns = [
  data_table.column("name", "Patient"),
  data_table.column("came", "Came"),
  data_table.column("bed", "Bed"),
  data_table.column("waited", "Waited", numeric: true),
]

fn row_for(wait: Wait) -> Row {
  Row {
    name: wait.arrival.patient.name(),
    patient: wait.arrival.patient,
    came: wait.arrival.at,
    waited: wait.minutes,
    bed: wait.bed.map(id => words.bed_name(desk.shift, id)) else "None yet",
  }
}

pub view Waits() {
  live rows = tally.waits(desk.shift).map(row_for)
  live table = data_table.table(@rows, row => row.name, columns)

  <section class="panel waits">
    <h2>"Every wait"</h2>
    <data_table.Table table={@table} label="Every wait" cards={false}>
      view cell(row, field) {
        match field {
          "name" => <Token patient={row.patient}/>
          "came" => "{clock.day_and_time(row.came)}"
          "waited" => <span class.danger={row.waited > tally.target_wait}>
            {clock.span(row.waited)}
          </span>
          else => "{@table.cell_text(row, field)}"
        }
      }
    </data_table.Table>
  </section>
}
