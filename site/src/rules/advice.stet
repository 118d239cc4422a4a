// What the manager is told about a patient: the chains that would give them a bed, and what each
// of those would cost.
import ./bed { BedId, Move }
import ./chain
import ./clock { Minute }
import ./patient { Patient }
import ./search { Proposal }
import ./shift { Shift }
import ./staff
import ./suspicion
import ./tomorrow

pub data Option {
  moves: List<Move>,
  // This is none if the shift would end first.
  done_at: Minute?,
  upgrades: List<Move>,
  risky_moves: List<Move>,
  // How many of tomorrow's planned admissions would fit once it's done.
  planned_fit: Int,
}

pub fn options(shift: Shift, patient: Patient, to: BedId? = none) -> List<Option> {
  claim every option in result {
    search.is_fit_to_offer(shift.hospital, patient, to, option.moves)
  }

  claim every option in result {
    option.planned_fit == tomorrow.fit_after(shift, option.moves)
      and option.planned_fit <= tomorrow.empty_after(shift.hospital.beds, option.moves).size
  }

  search.propose(shift.hospital, patient, to).map(proposal => weigh(shift, proposal))
}

fn weigh(shift: Shift, proposal: Proposal) -> Option {
  var booked = shift.hospital
  chain.book(edit booked, proposal.moves) catch _ { panic("a proposed chain was refused") }
  suspicions = shift.suspicions()

  Option {
    moves: proposal.moves,
    done_at: staff.finish_time(booked, shift.script.rota, shift.now, proposal.last().goal),
    upgrades: proposal.upgrades(shift.hospital),
    risky_moves: proposal.moves.filter(move => {
      suspicion.is_risky(suspicions, move.patient.id, shift.hospital.beds[move.to].room)
    }),
    planned_fit: tomorrow.fit_after(shift, proposal.moves),
  }
}

// How someone who is waiting stands. `displaced` is the fewest others who would have to move.
pub type Prospect = booked(done_at: Minute?) | way_in(displaced: Int) | stuck

pub fn prospect(shift: Shift, patient: Patient) -> Prospect {
  if shift.hospital.booking_of(patient.id) is not none { return :booked(shift.done_at(patient.id)) }
  shortest = search.propose(shift.hospital, patient).first() else return :stuck
  :way_in(shortest.displaced())
}
