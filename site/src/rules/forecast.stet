// Works out how many of tomorrow's planned admissions would fit in the beds that are empty now,
// without moving anyone. Those who are already waiting get first call on them.
import ./bed { BedId, Move }
import ./chain
import ./hospital { Hospital }
import ./patient { Patient, Sex }
import ./rooms { Room }

// The admissions to the beds that are kept for the planned, where there's nobody else left to move.
pub fn kept(hospital: Hospital, planned: [Patient]) -> List<Move> {
  claim every move in result {
    hospital.booked.has(move)
      and planned.has(move.patient)
      and is_usable(hospital, move.patient, move.to)
  }

  claim every i in 0..result.size {
    every j in 0..i { result[i].to != result[j].to }
  }

  admissions = hospital.booked.filter(move => {
    planned.has(move.patient) and not hospital.is_making_room(move.patient.id)
  })

  if not admissions.all(move => is_usable(hospital, move.patient, move.to)) {
    panic("a kept bed breaks a rule")
  }

  admissions
}

// An admission for as many of the waiting as possible, and then for as many of the planned. It
// leaves out those who have a chain booked.
pub fn fit(hospital: Hospital, waiting: [Patient], planned: [Patient]) -> List<Move> {
  // A bed with someone in it is never counted, however soon they're expected to leave.
  claim every move in result {
    move.to < hospital.beds.size and hospital.beds[move.to].is_empty()
  }

  claim chain.is_safe(hospital, result) and chain.respects_holds(hospital, result)

  var admissions = List<Move>()
  for to, guest in best_guests(hospital, waiting, planned) {
    if guest is some(patient) {
      if not hospital.beds[to].is_empty() { panic("the forecast counts a bed that's taken") }
      admissions.push(Move { patient, from: none, to, goal: patient.id })
    }
  }

  if not chain.can_book(hospital, admissions) { panic("the forecast breaks a rule") }
  admissions
}

// Who would have each bed. An empty bay can go to either sex, so this tries every way to share
// them.
fn best_guests(hospital: Hospital, waiting: [Patient], planned: [Patient]) -> List<Patient?> {
  people = (waiting + planned).filter(patient => hospital.booking_of(patient.id) is none)
  usable = people.map(patient => usable_beds(hospital, patient))
  empty_bays = Room.all.filter(room => room.kind == :bay and hospital.sex_of(room) is none)

  var best = List<Patient?>(), best_score = (-1, -1)
  for choice in 0..(1 << empty_bays.size) {
    options = List.filled_by(people.size, person => {
      usable[person].filter(to => {
        bay = empty_bays.find(hospital.beds[to].room) else return true
        Sex.all[(choice >> bay) & 1] == people[person].sex
      })
    })

    guests =
      largest_matching(options, hospital.beds.size).map(it => it.map(person => people[person]))
    score = (count_among(guests, waiting), count_among(guests, planned))
    if score > best_score { (best, best_score) = (guests, score) }
  }

  best
}

// The empty beds that would do once they're clean, with the least private first.
fn usable_beds(hospital: Hospital, patient: Patient) -> List<BedId> {
  hospital.bed_ids()
    .filter(to => is_usable(hospital, patient, to))
    .sorted_by(to => Int(hospital.beds[to].room.kind))
}

fn is_usable(hospital: Hospital, patient: Patient, to: BedId) -> Bool {
  hospital.obstacle(patient, to) is none | some(:not_cleaned)
}

fn count_among(guests: [Patient?], people: [Patient]) -> Int {
  people.count(patient => guests.has(patient))
}

// For each bed, the position of the person who gets it. Nobody loses a bed to someone later in the
// list, though they may be given another.
fn largest_matching(options: [List<BedId>], bed_count: Size) -> List<Size?> {
  var holders = List<Size?>.filled(bed_count, none)
  for person in 0..options.size {
    var tried = Set<BedId>()
    _ = find_bed(options, person, edit holders, edit tried)
  }

  holders
}

fn find_bed(
  options: [List<BedId>],
  person: Size,
  edit holders: List<Size?>,
  edit tried: Set<BedId>,
) -> Bool {
  for to in options[person] {
    if tried.has(to) { continue }
    tried.add(to)
    if holders[to] is some(holder) and not find_bed(options, holder, edit holders, edit tried) {
      continue
    }

    holders[to] = person
    return true
  }

  false
}
