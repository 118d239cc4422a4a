// What the manager is told about a patient. The search proposes chains that would give them a bed,
// and a few of those proposals get a card, which says what the chain would cost.
import ./bed { BedId, Move }
import ./chain
import ./clock { Minute }
import ./patient { Patient }
import ./promises
import ./search { Proposal }
import ./shift { Shift }
import ./staff
import ./suspicion
import ./tomorrow

pub data Card {
  moves: List<Move>,
  // For a chain for tomorrow, this is when it would be ready. It's none if the shift would end
  // first.
  done_at: Minute?,
  upgrades: List<Move>,
  risky_moves: List<Move>,
  // How many of tomorrow's planned admissions would fit once it's done.
  planned_fit: Int,
}

// The proposals that get a card, in order. If any is free of risk, a risky one is only offered for
// being shorter, and then it comes last.
pub fn proposals(shift: Shift, patient: Patient, to: BedId? = none) -> List<Proposal> {
  spec bugs_aside = search.propose(shift.hospital, patient, to)
  spec has_safe =
    not search.propose(shift.hospital, patient, to, suspicion.current(shift)).is_empty()

  // A suspected bug never takes away someone's last way in.
  claim result.is_empty() == bugs_aside.is_empty() and result.size <= 3
  claim if not has_safe
      or every bug in shift.script.bugs { not promises.is_suspected(shift, bug) } {
    result == bugs_aside
  }

  // If the search has a chain that risks no bug, the first card never risks one.
  claim every i, proposal in result {
    if has_safe and any move in proposal.moves { risks_a_bug(shift, move) } {
      i == result.size - 1 and proposal.moves.size < result[0].moves.size
    }
  }

  best = search.propose(shift.hospital, patient, to)
  suspicions = suspicion.current(shift)
  if best.is_empty() or suspicions.is_empty() { return best }

  var offered = search.propose(shift.hospital, patient, to, avoiding: suspicions)
  if offered.is_empty() { return best }
  if best[0].displaced() < offered[0].displaced() {
    offered.truncate(search.most_proposals - 1)
    offered.push(best[0])
  }

  offered
}

pub spec fn risks_a_bug(shift: Shift, move: Move) -> Bool {
  shift.hospital.beds.get(move.to) is some(bed)
    and promises.risks_a_bug(shift, move.patient.id, bed.room)
}

pub fn cards(shift: Shift, patient: Patient, to: BedId? = none) -> List<Card> {
  claim every card in result {
    search.is_fit_to_offer(shift.hospital, patient, to, card.moves)
  }

  claim every card in result {
    card.planned_fit == tomorrow.fit_after(shift, card.moves)
      and card.planned_fit
        <= tomorrow.empty_after(shift.hospital.beds, card.moves).size
          + tomorrow.kept_by(shift, card.moves)
  }

  claim result.map(card => card.moves) == proposals(shift, patient, to).map(it => it.moves)

  // A card warns of each of its moves that would risk a bug, and of no other.
  claim every card in result {
    every move: Move {
      card.risky_moves.has(move) == (card.moves.has(move) and risks_a_bug(shift, move))
    }
  }

  proposals(shift, patient, to).map(proposal => weigh(shift, proposal))
}

fn weigh(shift: Shift, proposal: Proposal) -> Card {
  var booked = shift.hospital
  chain.book(edit booked, proposal.moves) catch _ { panic("a proposed chain was refused") }

  Card {
    moves: proposal.moves,
    done_at: staff.finish_time(
      booked,
      shift.script.rota,
      shift.now,
      proposal.last().goal,
      shift.script.arrivals,
    ),
    upgrades: proposal.upgrades(shift.hospital),
    risky_moves: proposal.risky_moves(shift.hospital, suspicion.current(shift)),
    planned_fit: tomorrow.fit_after(shift, proposal.moves),
  }
}

// How someone who is waiting stands. `displaced` is how many others their first card would move.
pub type Prospect = booked(done_at: Minute?) | way_in(displaced: Int) | needs_kept_bed | stuck

pub fn prospect(shift: Shift, patient: Patient) -> Prospect {
  if shift.hospital.booking_of(patient.id) is not none { return :booked(shift.done_at(patient.id)) }
  if proposals(shift, patient).first() is some(first) { return :way_in(first.displaced()) }
  if releases(shift, patient).is_empty() { :stuck } else { :needs_kept_bed }
}

pub type Hint =
  | release_one
  | release_several
  | reopen
  | wait_for_chains
  | wait_for_morning
  | wait_for_discharge
  | move_someone

// What might help someone who has no bed and no card. `standing` is their prospect if they're
// waiting, and none if they're still to come.
pub fn hint(shift: Shift, patient: Patient, standing: Prospect?) -> Hint {
  if standing == :needs_kept_bed { return :release_one }
  if standing == :stuck and could_releasing_help(shift, patient) { return :release_several }
  if not shift.hospital.closed.is_empty() { return :reopen }
  if not shift.hospital.under_way().is_empty() { return :wait_for_chains }
  if shift.hospital.beds.any(bed => bed.occupant()?.is_settled == true) { return :wait_for_morning }
  if not tomorrow.expected_discharges(shift).is_empty() { return :wait_for_discharge }
  :move_someone
}

// The kept beds whose release would, by itself, leave the patient with a chain.
pub fn releases(shift: Shift, patient: Patient) -> List<Move> {
  shift.kept().filter(kept => has_way_in_after_releasing(shift, patient, [kept]))
}

// Whether there are kept beds, and the patient would have a chain if they were all released.
fn could_releasing_help(shift: Shift, patient: Patient) -> Bool {
  kept = shift.kept()
  not kept.is_empty() and has_way_in_after_releasing(shift, patient, kept)
}

fn has_way_in_after_releasing(shift: Shift, patient: Patient, kept: [Move]) -> Bool {
  var hospital = copy shift.hospital
  for move in kept { hospital.call_off(move.goal) }
  not search.propose(hospital, patient).is_empty()
}
