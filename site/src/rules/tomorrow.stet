// The forecast for a shift's planned admissions, as the page shows it.
import ./bed { Bed, BedId, Move }
import ./chain
import ./forecast
import ./patient { Patient }
import ./promises
import ./rooms { meets_needs }
import ./shift { Discharge, Shift }

// `bed` is none if the patient wouldn't fit, or if their chain is still making room.
pub data Place { patient: Patient, bed: BedId?, has_booked_chain: Bool = false }

// Where each planned admission that's still to come could go.
pub fn places(shift: Shift) -> List<Place> {
  // Whatever the shift knows about discharges, only a bed that's empty now is counted.
  claim every place in result {
    if place.bed is some(bed) {
      bed < shift.hospital.beds.size and shift.hospital.beds[bed].is_empty()
    }
  }

  // It's open, it isn't held for anyone else, it suits its patient, and nobody else is shown in it.
  claim every place in result {
    if place.bed is some(bed) {
      bed < shift.hospital.beds.size
        and not shift.hospital.closed.has(shift.hospital.beds[bed].room)
        and (every move in shift.hospital.booked {
          move.to != bed or move.patient == place.patient
        })
        and meets_needs(shift.hospital.beds[bed].room, place.patient)
        and every other in result { other.bed != bed or other.patient == place.patient }
    }
  }

  // Nor is its bay held for the other sex.
  claim every place in result {
    every move in shift.hospital.booked {
      if place.bed is some(bed)
          and shift.hospital.beds.get(bed)?.room == shift.hospital.beds[move.to].room {
        move.patient.sex == place.patient.sex
      }
    }
  }

  admissions = forecast.kept(shift.hospital, shift.to_come()) + fit_now(shift)
  shift.to_come().map(patient => {
    Place {
      patient,
      bed: admissions.first_where(move => move.patient == patient)?.to,
      has_booked_chain: shift.hospital.booking_of(patient.id) is not none,
    }
  })
}

// How many are waiting with no chain booked, and have no bed in the forecast.
pub fn left_out(shift: Shift) -> Int {
  admissions = fit_now(shift)
  shift.unplaced().count(patient => not admissions.any(move => move.patient == patient))
}

fn fit_now(shift: Shift) -> List<Move> {
  forecast.fit(shift.hospital, shift.unplaced(), shift.to_come())
}

// How many of the planned would fit once this chain was done, with its own patient if it keeps a
// bed.
pub fn fit_after(shift: Shift, moves: [Move]) -> Int {
  // Each of the others has a different bed, which is empty now or which this chain empties.
  claim result <= empty_after(shift.hospital.beds, moves).size + kept_by(shift, moves)
  claim result == admissions_after(shift, moves).size + kept_by(shift, moves)

  beds = admissions_after(shift, moves).map(move => move.to)

  // They're all different and all among the empty beds, so there can't be more of them.
  prove every bed in beds { range_list(0, shift.hospital.beds.size)[bed] == bed }
  proof pigeonhole(beds, bed => Int(bed), empty_after(shift.hospital.beds, moves))
  beds.size + kept_by(shift, moves)
}

// How many beds the chain keeps.
pub fn kept_by(shift: Shift, moves: [Move]) -> Int {
  claim result
    == if moves.last() is some(last) and promises.is_to_come(shift, last.patient.id) {
      1
    } else {
      0
    }

  if moves.last() is some(last) and shift.is_to_come(last.patient.id) { 1 } else { 0 }
}

// Where the others would go.
fn admissions_after(shift: Shift, moves: [Move]) -> List<Move> {
  claim every move in result {
    move.to < shift.hospital.beds.size
      and chain.occupant_after(shift.hospital.beds, moves, move.to) is none
  }

  // No bed is closed, or held for someone else whom this chain doesn't move.
  claim every move in result {
    move.to < shift.hospital.beds.size
      and not shift.hospital.closed.has(shift.hospital.beds[move.to].room)
      and every held in shift.hospital.booked {
        held.to != move.to
          or not chain.is_left_out(held, moves)
          or (held == move and shift.to_come().has(held.patient))
      }
  }

  claim every i in 0..result.size {
    every j in 0..i { result[i].to != result[j].to }
  }

  hospital = chain.outcome(shift.hospital, moves) catch _ { panic("a proposed chain was refused") }
  planned = shift.to_come().filter(patient => hospital.bed_of(patient.id) is none)
  waiting = shift.unplaced().filter(patient => hospital.bed_of(patient.id) is none)
  admissions = forecast.kept(hospital, planned) + forecast.fit(hospital, waiting, planned)

  // The kept beds are held, so none of them is among the rest.
  prove every i in 0..admissions.size {
    every j in 0..i { admissions[i].to != admissions[j].to }
  }

  admissions.filter(move => planned.has(move.patient))
}

// The beds that would be empty after these moves, if nobody went home.
pub spec fn empty_after(beds: [Bed], moves: [Move]) -> [Int] {
  range_list(0, beds.size).filter(id => chain.occupant_after(beds, moves, id) is none)
}

// Neither forecast depends at all on who is going home, or when.
pub proof fn discharges_are_ignored(one: Shift, other: Shift, moves: [Move]) {
  require identical(one.hospital, other.hospital), one.now == other.now
  require one.waiting == other.waiting, one.script.arrivals == other.script.arrivals

  claim places(one) == places(other) and left_out(one) == left_out(other)
  claim fit_after(one, moves) == fit_after(other, moves)
}

// One for each patient in a bed who should be going home.
pub fn expected_discharges(shift: Shift) -> List<Discharge> {
  shift.hospital.beds.filter_map(bed => shift.expected_discharge(try bed.occupant()?.id))
}
