import random
import ./fixtures { admission, at, hospital_with, man, random_hospital, random_patient, woman }

test "someone who can go anywhere leaves the isolation room to someone who can't" {
  hospital = hospital_with([], open: [:iso_1, :iso_2])
  (anyone, infectious) = (man(1), man(2, specialty: :medical, needs: :isolation))
  expect fit(hospital, [], [anyone, infectious])
    == [admission(infectious, "Iso 1"), admission(anyone, "Iso 2")]
}

test "an empty bay goes to the sex that fills more of it" {
  hospital = hospital_with([], open: [:bay_1])
  ids = fit(hospital, [], [woman(1), man(2), man(3)]).map(move => move.patient.id)
  expect ids.sorted() == [2, 3]
}

test "one woman who is waiting takes the bay from two men who are planned" {
  hospital = hospital_with([], open: [:bay_1])
  expect fit(hospital, [woman(1)], [man(2), man(3)]) == [admission(woman(1), "1A")]
}

test "a bed counts once its patient has gone, and not while it's held" {
  var hospital = hospital_with([("Single 1", man(1))], open: [:single_1])
  expect fit(hospital, [], [man(2)]).is_empty()
  hospital.discharge(at("Single 1"))
  expect fit(hospital, [], [man(2)]).size == 1
  hospital.hold(admission(man(3), "Single 1"))
  expect fit(hospital, [man(3)], [man(2)]).is_empty()
}

// Tries everyone in every empty bed, and in none. A waiting patient is worth more than all the
// rest.
fn best_worth(hospital: Hospital, people: [(Patient, Int)]) -> Int {
  (patient, worth) = people.first() else return 0
  var best = best_worth(hospital, people[1..])
  for to in hospital.bed_ids() {
    if hospital.obstacle(patient, to) is not (none | some(:not_cleaned)) { continue }
    next = chain.outcome(hospital, [Move { patient, from: none, to, goal: patient.id }])
    best = max(best, worth + best_worth(next, people[1..]))
  }

  best
}

test "the forecast fits as many as trying everything does" {
  set_time_limit(120s)
  for seed in 0..200 {
    var rng = random.new(seed)
    hospital = random_hospital(edit rng)
    people = [100, 101, 102, 103].map(id => random_patient(edit rng, id))
    for waiting in 1..=3 {
      worths = people.map(it => (it, if it.id < 100 + waiting { 10 } else { 1 }))
      admissions = fit(hospital, people[..waiting], people[waiting..])
      expect admissions.sum(move => worths[move.goal - 100].1) == best_worth(hospital, worths)
    }
  }
}
