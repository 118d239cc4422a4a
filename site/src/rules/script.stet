// Everything that will happen to the hospital in a shift, whatever its manager does. A scenario and
// a seed always give the same script, so a day can be played again.
import random { Rng }
import ./bed { Bed, Move }
import ./clock { Minute, hour }
import ./hospital { Hospital }
import ./patient { Patient, PatientId, Privacy, Sex, Ward }
import ./rooms { Room }
import ./staff { Rota }

pub table Scenario | label: Str | cleaners: Int | emergencies: Int | planned: Int | discharges: Int
    | bugs: Int {
  ordinary      | "An ordinary Monday" | 2 | 10 | 4 | 13 | 1
  short_staffed | "One cleaner"        | 1 | 11 | 5 | 15 | 1
  winter        | "Winter pressures"   | 2 | 13 | 5 | 16 | 3
}

pub data Arrival { patient: Patient, at: Minute, is_planned: Bool = false }

// The planned admissions who haven't come yet. A chain for one of them is a chain for tomorrow.
pub fn still_to_come(arrivals: [Arrival], now: Minute) -> List<Patient> {
  arrivals.filter(it => it.is_planned and it.at > now).map(it => it.patient)
}

// The manager is only told `expected`.
pub data Departure { patient: PatientId, expected: Minute, actual: Minute }

// A stomach bug is suspected in a bay.
pub data Bug { room: Room, from: Minute, until: Minute }

pub data Script {
  opening: Hospital,
  rota: Rota,
  arrivals: List<Arrival> = [],
  departures: List<Departure> = [],
  bugs: List<Bug> = [],
}

const empty_at_first = 5
const waiting_at_first = 2

pub fn write(scenario: Scenario, seed: Int) -> Script {
  var rng = random.new(seed)
  opening = opening_hospital(edit rng)
  leavers = rng.sample(opening.beds.filter_map(bed => bed.occupant()), scenario.discharges)
  bays = rng.sample(Room.all.filter(room => room.kind == :bay), scenario.bugs)

  Script {
    opening,
    rota: Rota { by_day: scenario.cleaners, by_night: 1 },
    arrivals: emergencies(edit rng, scenario.emergencies) + planned(edit rng, scenario.planned),
    departures: leavers.map(patient => departure(edit rng, patient.id)),
    bugs: bays.map(room => bug(edit rng, room)),
  }
}

// Each ward has a bay for each sex. A few beds are empty, and one of those has only just been left.
fn opening_hospital(edit rng: Rng) -> Hospital {
  var hospital = Hospital()
  var ids = hospital.bed_ids().map(id => id + 10)
  rng.shuffle(edit ids)
  empty = rng.sample(hospital.bed_ids(), empty_at_first)
  first_sex = rng.below(2)

  for to, bed in copy hospital.beds {
    if empty[1..].has(to) { continue }
    sex = Sex.all[
      if bed.room.kind == :bay { (first_sex + Int(bed.room)) % 2 } else { rng.below(2) }
    ]
    patient = inpatient(edit rng, ids[to], sex, bed)
    hospital.make(Move { patient, from: none, to, goal: patient.id }) catch _ {
      panic("an inpatient doesn't suit their bed")
    }
  }

  hospital.discharge(empty[0])
  hospital
}

// Many of those who have a room to themselves no longer need it, which is what makes chains
// possible.
fn inpatient(edit rng: Rng, id: PatientId, sex: Sex, bed: Bed) -> Patient {
  Patient {
    id,
    sex,
    specialty: if rng.chance(0.6) { bed.room.ward } else { none },
    needs: Privacy.all[rng.below(Int(bed.room.kind) + 1)],
  }
}

fn newcomer(edit rng: Rng, id: PatientId, specialty: Ward?) -> Patient {
  needs: Privacy = match rng.below(100) {
    0..=71 => :bay
    72..=85 => :single
    else => :isolation
  }

  Patient { id, sex: Sex.all[rng.below(2)], specialty, needs }
}

// Most come before the afternoon's discharges have freed any beds, and a few come in the night.
fn emergencies(edit rng: Rng, count: Int) -> List<Arrival> {
  var times = List.filled(waiting_at_first, clock.shift_start)
  while times.size < count {
    last = if rng.chance(0.55) { 15 * hour } else { clock.night_end - hour }
    times.push(time_between(edit rng, clock.shift_start + 30, last))
  }

  times.sort()
  List.filled_by(count, i => {
    var patient = newcomer(edit rng, 41 + i, Ward.all[rng.below(Ward.all.size)])

    // Each ward has just one isolation room, so most of those who need one may have any ward's.
    if rng.chance(if patient.needs == :isolation { 0.7 } else { 0.15 }) { patient.specialty = none }
    Arrival { patient, at: times[i] }
  })
}

// They come for an operation or a heart procedure, and would be put off if they were infectious.
fn planned(edit rng: Rng, count: Int) -> List<Arrival> {
  List.filled_by(count, i => {
    var patient = newcomer(edit rng, 71 + i, [Ward.surgical, :cardiac][i % 2])
    if patient.needs == :isolation { patient.needs = :bay }
    Arrival { patient, at: clock.planned_arrive, is_planned: true }
  })
}

// Nobody leaves early. Anyone who's still here at nightfall stays until the morning or later.
fn departure(edit rng: Rng, patient: PatientId) -> Departure {
  expected = 9 * hour + 30 * rng.below(18)
  delay = if rng.chance(0.2) { 0 } else { time_between(edit rng, 20, 5 * hour) }
  next_morning = time_between(edit rng, clock.day + 8 * hour, clock.day + 12 * hour)
  actual = if expected + delay < clock.night_start { expected + delay } else { next_morning }
  Departure { patient, expected, actual }
}

fn bug(edit rng: Rng, room: Room) -> Bug {
  from = time_between(edit rng, 10 * hour, 17 * hour)
  Bug { room, from, until: from + time_between(edit rng, 4 * hour, 9 * hour) }
}

fn time_between(edit rng: Rng, first: Minute, last: Minute) -> Minute {
  rng.between(first / clock.tick, last / clock.tick) * clock.tick
}

test "a script has its scenario's numbers, and every event falls on a tick" (
  scenario: Scenario,
  seed: Int,
) {
  script = write(scenario, seed)
  expect script.opening.beds.count(bed => bed.is_empty()) == 5
  expect script.arrivals.count(arrival => arrival.is_planned) == scenario.planned
  expect script.arrivals.all(arrival => arrival.is_planned == (arrival.at == 31 * hour))
  expect script.arrivals.count(arrival => not arrival.is_planned) == scenario.emergencies
  expect script.arrivals.all(arrival => script.opening.bed_of(arrival.patient.id) is none)
  expect Set.of(script.arrivals.map(arrival => arrival.patient.id)).size == script.arrivals.size
  expect script.departures.size == scenario.discharges
  expect script.departures.all(it => it.actual >= it.expected and not clock.is_night(it.actual))

  times = script.arrivals.map(it => it.at)
    + script.departures.map(it => it.actual)
    + script.bugs.flat_map(it => [it.from, it.until])
  expect times.all(at => at % clock.tick == 0 and at >= clock.shift_start)
}
