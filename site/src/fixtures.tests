// Short ways to set up a hospital in a test.
import ./bed { BedId, Move }
import ./hospital { Hospital }
import ./patient { Patient, PatientId, Privacy, Ward }
import ./rooms { Room }

pub fn woman(id: PatientId, specialty: Ward? = none, needs: Privacy = :bay) -> Patient {
  Patient { id, sex: :female, specialty, needs }
}

pub fn man(id: PatientId, specialty: Ward? = none, needs: Privacy = :bay) -> Patient {
  Patient { id, sex: :male, specialty, needs }
}

// The bed with this name, such as "2C" or "Iso 1".
pub fn at(name: Str) -> BedId {
  Hospital().beds.find_where(bed => bed.name() == name) else panic("no bed has that name")
}

pub fn admission(patient: Patient, to: Str) -> Move {
  Move { patient, from: none, to: at(to), goal: patient.id }
}

pub fn transfer(patient: Patient, from: Str, to: Str, goal: PatientId? = none) -> Move {
  Move { patient, from: at(from), to: at(to), goal: goal else patient.id }
}

// A hospital with these people in it, in which only these rooms are open.
pub fn hospital_with(people: [(Str, Patient)], open: [Room] = Room.all) -> Hospital {
  var hospital = Hospital()
  for (name, patient) in people {
    hospital.make(admission(patient, name)) catch _ { panic("the test's hospital breaks a rule") }
  }

  for room in Room.all { hospital.set_closed(room, not open.has(room)) }
  hospital
}
