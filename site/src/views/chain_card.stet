// One proposed chain, with what it would cost and the button that books it. Its class is `option`,
// as its button says, because Stet's look has rules of its own for `card`.
import icons { Icon }
import ../desk
import ../rules/advice { Card }
import ../rules/bed { Move }
import ../selection
import ./clicks
import ./steps { Steps }
import ./words

pub view ChainCard(index: Size, card: Card, id: Literal?) {
  <li
    id={id}
    class="option"
    class.previewed={selection.previewed == card}
    on.pointermove={selection.preview(index)}
    on.click={selection.preview(index)}
    on.focusin={selection.preview(index)}
  >
    <header>
      <h3>
        {words.chain_length(card.moves.size - 1)}
        <small>" {words.done_at(desk.shift, card.moves[0].goal, card.done_at)}"</small>
      </h3>
      <button
        class="small"
        class.primary={selection.previewed == card}
        aria-label="Book option {index + 1}"
        on.click={
          event.stop_propagation()
          if clicks.is_first(event) { selection.book(card) }
        }
      >
        "Book"
      </button>
    </header>
    <Steps moves={card.moves}/>
    <ul class="costs">
      for move in card.risky_moves key move.patient.id {
        <li class="danger">
          <Icon name={icons.bug}/>"Moving {move.patient.name()} could spread the bug"
        </li>
      }
      for move in card.upgrades key move.patient.id {
        <li><Icon name={icons.door_closed}/>{upgrade(move)}</li>
      }
      if card.planned_fit != desk.planned_fit {
        <li class="tomorrow" class.success={card.planned_fit > desk.planned_fit}>
          <Icon name={icons.calendar_clock}/>
          "{card.planned_fit} of the planned would fit, instead of {desk.planned_fit}"
        </li>
      }
    </ul>
  </li>
}

fn upgrade(move: Move) -> Text {
  room = desk.shift.hospital.beds[move.to].room
  kind = if room.kind == :isolation { "an isolation room" } else { "a single room" }
  "{move.patient.name()} doesn't need {kind}"
}
