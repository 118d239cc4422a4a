// Short ways to set up a hospital in a test.
import random
import ./bed { BedId, Move }
import ./chain
import ./clock { Minute }
import ./hospital { Hospital }
import ./patient { Patient, PatientId, Privacy, Sex, Ward }
import ./rooms { Room }
import ./script { Arrival, Bug, Departure, Script }
import ./shift { Order, Shift, Step }
import ./staff { Headcount, Rota }

pub fn woman(id: PatientId, specialty: Ward? = none, needs: Privacy = :bay) -> Patient {
  Patient { id, sex: :female, specialty, needs }
}

pub fn man(id: PatientId, specialty: Ward? = none, needs: Privacy = :bay) -> Patient {
  Patient { id, sex: :male, specialty, needs }
}

// The bed with this name, such as "2C" or "Iso 1".
pub fn at(name: Str) -> BedId {
  Hospital().beds.find_where(bed => bed.name() == name) else panic("no bed has that name")
}

pub fn admission(patient: Patient, to: Str) -> Move {
  Move { patient, from: none, to: at(to), goal: patient.id }
}

pub fn transfer(patient: Patient, from: Str, to: Str, goal: PatientId? = none) -> Move {
  Move { patient, from: at(from), to: at(to), goal: goal else patient.id }
}

// A hospital with these people in it, in which only these rooms are open.
pub fn hospital_with(people: [(Str, Patient)], open: [Room] = Room.all) -> Hospital {
  var hospital = Hospital()
  for (name, patient) in people {
    hospital.make(admission(patient, name)) catch _ { panic("the test's hospital breaks a rule") }
  }

  for room in Room.all { hospital.set_closed(room, not open.has(room)) }
  hospital
}

pub fn random_patient(edit rng: random.Rng, id: PatientId) -> Patient {
  Patient {
    id,
    sex: Sex.all[rng.below(2)],
    specialty: Ward.all.get(rng.below(5)),
    needs: [Privacy.bay, :bay, :bay, :single, :isolation][rng.below(5)],
  }
}

// A crowded hospital with only a few rooms open, so that a slow search can try everything. Some of
// its people are settled, some of its beds are dirty, and one may be held.
pub fn random_hospital(edit rng: random.Rng) -> Hospital {
  var hospital = Hospital()
  for room in rng.sample(Room.all, 7) { hospital.set_closed(room, true) }
  for id in 1..=rng.between(15, 90) {
    (patient, to) = (random_patient(edit rng, id), rng.below(30))
    hospital.make(Move { patient, from: none, to, goal: id }) catch _ { continue }
    if rng.chance(0.1) { hospital.mark(to, true) }
    if rng.chance(0.1) { hospital.discharge(to) }
  }

  (patient, to) = (random_patient(edit rng, 99), rng.below(30))
  chain.book(edit hospital, [Move { patient, from: none, to, goal: 99 }]) catch _ {}
  hospital
}

// A shift in which only these things happen. It has these cleaners by day, and one by night.
pub fn shift_with(
  opening: Hospital,
  arrivals: [Arrival] = [],
  departures: [Departure] = [],
  bugs: [Bug] = [],
  cleaners: Headcount = 2,
) -> Shift {
  rota = Rota { by_day: cleaners, by_night: 1 }
  Shift(Script { opening, rota, arrivals, departures, bugs })
}

pub fn planned_arrival(patient: Patient) -> Arrival {
  Arrival { patient, at: time(31), is_planned: true }
}

// Some people come to a crowded hospital at this time, and three more are planned. Nothing else
// happens. They're numbered from 100, and there are one or two cleaners unless `cleaners` says.
pub fn quiet_shift(
  edit rng: random.Rng,
  now: Minute,
  waiting: Size,
  cleaners: Headcount? = none,
) -> Shift {
  opening = random_hospital(edit rng)
  arrivals = List.filled_by(waiting + 3, i => {
    patient = random_patient(edit rng, 100 + i)
    if i < waiting { Arrival { patient, at: now } } else { planned_arrival(patient) }
  })

  var shift = shift_with(opening, arrivals: arrivals, cleaners: cleaners else rng.between(1, 2))
  shift.run_until(now)
  shift
}

// A time on Monday, or from 24 hours on, on Tuesday.
pub fn time(hours: Int, minutes: Int = 0) -> Minute { hours * 60 + minutes }

pub fn booking(steps: [(PatientId, Str)]) -> Order {
  :book(steps.map(((patient, to)) => Step { patient, to: at(to) }))
}

// Whether each move so far was logged as risking a bug.
pub fn risks_of(shift: Shift) -> List<Bool> {
  shift.log.filter_map(entry => if entry.event is :moved(_, is_risky) { is_risky } else { none })
}
