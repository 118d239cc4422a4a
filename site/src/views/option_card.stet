// One proposed chain, with what it would cost and the button that books it.
import icons { Icon }
import ../desk
import ../rules/advice { Option }
import ../rules/bed { Move }
import ../selection
import ./steps { Steps }
import ./words

pub view OptionCard(index: Size, option: Option) {
  <li
    id={if index == 0 { "panel-answer" } else { none }}
    class="option"
    class.previewed={selection.previewed == option}
    on.pointermove={selection.preview(index)}
    on.click={selection.preview(index)}
    on.focusin={selection.preview(index)}
  >
    <header>
      <h3>
        {words.chain_length(option.moves.size - 1)}
        <small>" {words.done_at(desk.shift, option.moves[0].goal, option.done_at)}"</small>
      </h3>
      <button
        class="small"
        class.primary={selection.previewed == option}
        aria-label="Book option {index + 1}"
        // Booking brings up the next patient's options, which a double click mustn't book too.
        on.click={
          event.stop_propagation()
          if event.click_count <= 1 { selection.book(option) }
        }
      >
        "Book"
      </button>
    </header>
    <Steps moves={option.moves}/>
    <ul class="costs">
      for move in option.risky_moves key move.patient.id {
        <li class="danger">
          <Icon name={icons.bug}/>"Moving {move.patient.name()} could spread the bug"
        </li>
      }
      for move in option.upgrades key move.patient.id {
        <li><Icon name={icons.door_closed}/>{upgrade(move)}</li>
      }
      if option.planned_fit != desk.planned_fit {
        <li class="tomorrow" class.success={option.planned_fit > desk.planned_fit}>
          <Icon name={icons.calendar_clock}/>
          "{option.planned_fit} of the planned would fit, instead of {desk.planned_fit}"
        </li>
      }
    </ul>
  </li>
}

fn upgrade(move: Move) -> Text {
  room = desk.shift.hospital.beds[move.to].room
  kind = if room.kind == :isolation { "an isolation room" } else { "a single room" }
  "{move.patient.name()} doesn't need {kind}"
}
