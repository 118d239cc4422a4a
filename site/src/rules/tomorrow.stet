// The forecast for a shift's planned admissions, as the page shows it.
import ./bed { BedId, Move }
import ./chain
import ./clock { Minute }
import ./forecast
import ./patient { Patient }
import ./shift { Shift }

// `bed` is none if the patient wouldn't fit.
pub data Place { patient: Patient, bed: BedId? }

// Where each planned admission that's still to come could go.
pub fn places(shift: Shift) -> List<Place> {
  // Whatever the shift knows about discharges, only a bed that's empty now is counted.
  claim every place in result {
    if place.bed is some(bed) {
      bed < shift.hospital.beds.size and shift.hospital.beds[bed].is_empty()
    }
  }

  planned = still_to_come(shift)
  admissions = forecast.fit(shift.hospital, shift.unplaced(), planned)
  planned.map(patient => {
    Place { patient, bed: admissions.first_where(move => move.patient.id == patient.id)?.to }
  })
}

// How many of them would fit once this chain was done.
pub fn fit_after(shift: Shift, moves: [Move]) -> Int {
  var hospital = shift.hospital
  for move in moves {
    chain.make_after_cleaning(edit hospital, move) catch _ { panic("a proposed chain was refused") }
  }

  planned = still_to_come(shift)
  waiting = shift.unplaced().filter(patient => hospital.bed_of(patient.id) is none)
  forecast.fit(hospital, waiting, planned).count(move => planned.has(move.patient))
}

fn still_to_come(shift: Shift) -> List<Patient> {
  shift.script.arrivals.filter(it => it.is_planned and it.at > shift.now).map(it => it.patient)
}

// When each patient who should be going home was expected to.
pub fn expected_discharges(shift: Shift) -> List<Minute> {
  shift.hospital.beds.filter_map(bed => shift.expected_discharge(try bed.occupant()?.id))
}
