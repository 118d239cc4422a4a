// How the shift went, beside how the autopilot did on the same day.
import fields
import extra/data_table
import widgets/dialog
import ../desk
import ../dialogs
import ../rules/autopilot
import ../rules/clock
import ../rules/tally { Tally }

// Each is a figure that's better when it's lower.
table Measure    | label: Str                  | is_time: Bool {
  left_waiting   | "Left without a bed"        | false
  planned_missed | "Planned admissions missed" | false
  over_target    | "Waits over 4 hours"        | false
  mean_wait      | "Mean wait"                 | true
  longest_wait   | "Longest wait"              | true
  transfers      | "Bed moves"                 | false
  risky_moves    | "Moves that risked a bug"   | false
}

fn Measure.read(self, figures: Tally) -> Int {
  match self {
    :left_waiting => figures.arrived - figures.admitted
    :planned_missed => figures.planned_missed
    :over_target => figures.over_target
    :mean_wait => figures.mean_wait
    :longest_wait => figures.longest_wait
    :transfers => figures.transfers
    :risky_moves => figures.risky_moves
  }
}

fn Measure.show(self, figure: Int) -> Text {
  if @is_time { clock.span(figure) } else { "{figure}" }
}

data Row { measure: Measure, yours: Int, theirs: Int }
Row is fields.Fields

const columns = [
  data_table.column("measure", "Lower is better", sortable: false),
  data_table.column("yours", "You", sortable: false, numeric: true),
  data_table.column("theirs", "Autopilot", sortable: false, numeric: true),
]

pub view Debrief() {
  live yours = tally.count(desk.shift)
  live theirs = tally.count(autopilot.play(desk.shift.script))
  live rows = Measure.all.map(measure => Row {
    measure,
    yours: measure.read(@yours),
    theirs: measure.read(@theirs),
  })

  live table = data_table.table(@rows, row => row.measure.name, columns)

  <dialog.Dialog aria-label="Debrief" class="debrief" on.close={dialogs.close()}>
    <hgroup>
      <p>"{desk.scenario.label}, day {desk.seed}"</p>
      <h2 tabindex="-1" autofocus>
        "You found beds for {@yours.admitted} of {@yours.arrived} people"
      </h2>
    </hgroup>
    <p class="comparison">
      "The autopilot played the same day. "
      "It books the first chain on offer at once, and never closes a bay. "
      "It never keeps a bed for tomorrow. "
      "It never asks for a chain's beds to be cleaned first. "
      <strong>{comparison(@rows)}</strong>
    </p>
    <data_table.Table table={@table} label="You and the autopilot" cards={false}>
      view cell(row, field) {
        match field {
          "yours" => <Score
            figure={row.measure.show(row.yours)}
            is_better={row.yours < row.theirs}
          />
          "theirs" => <Score
            figure={row.measure.show(row.theirs)}
            is_better={row.theirs < row.yours}
          />
          else => "{row.measure.label}"
        }
      }
    </data_table.Table>
    <footer>
      <button class="ghost" on.click={dialogs.close()}>"Look back"</button>
      <button on.click={desk.start(desk.scenario, desk.seed)}>"Play this day again"</button>
      <button class="primary" on.click={dialogs.open(:new_shift)}>"Another day"</button>
    </footer>
  </dialog.Dialog>
}

view Score(figure: Str, is_better: Bool) {
  if is_better {
    <strong class="badge success">{figure}</strong>
  } else {
    <span class="plain-score">{figure}</span>
  }
}

fn comparison(rows: [Row]) -> Text {
  (better, worse) =
    (rows.count(row => row.yours < row.theirs), rows.count(row => row.yours > row.theirs))
  if better == 0 and worse == 0 { return "You matched it on every measure." }
  "You did better on {better.with_noun("measure", "measures")}, and worse on {worse}."
}
