// The moves of a chain, as a numbered list.
import ../desk
import ../rules/bed { Move }
import ./token { Token }
import ./words

pub view Steps(moves: List<Move>) {
  <ol class="steps">
    for i, move in moves key move.patient.id {
      <li>
        <span class="step-number" aria-hidden="true">{i + 1}</span>
        <Token patient={move.patient}/>
        <span class="route">
          if move.from is some(from) {
            "{words.bed_name(desk.shift, from)} → "
          } else {
            "{words.hold_for(desk.shift, move.patient.id).step} "
          }
          <strong>{words.bed_name(desk.shift, move.to)}</strong>
        </span>
        if desk.shift.hospital.beds[move.to].state != :clean { <small>"after a clean"</small> }
      </li>
    }
  </ol>
}
