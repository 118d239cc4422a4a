import random
import ./fixtures {
  admission, at, hospital_with, man, random_hospital, random_patient, transfer, woman,
}

test "a bed in a bay comes before a single room that isn't needed" {
  hospital = hospital_with([("1A", man(1)), ("2A", woman(2))], open: [:bay_1, :bay_2, :single_1])
  expect propose(hospital, woman(9)).map(proposal => proposal.moves) == [
    [admission(woman(9), "2B")],
    [admission(woman(9), "Single 1")],
    [transfer(man(1), "1A", "Single 1", goal: 9), admission(woman(9), "1B")],
  ]
}

test "two women leave a bay so that a man can have it" {
  people = [("4A", woman(1)), ("4B", woman(2)), ("1A", woman(3))]
  hospital = hospital_with(people, open: [:bay_1, :bay_4])
  [proposal] = propose(hospital, man(9, specialty: :surgical)) else panic("there's one way")
  expect proposal.moves.map(move => hospital.beds[move.to].room) == [:bay_1, :bay_1, :bay_4]
  expect proposal.last().patient.id == 9
}

test "a chain of three runs from the empty bed back to the isolation room" {
  (shy, heart) = (man(1, needs: :single), woman(2, specialty: :cardiac))
  hospital = hospital_with(
    [("Iso 1", shy), ("Single 3", heart), ("6A", man(3)), ("4A", man(4, specialty: :surgical))],
    open: [:iso_1, :single_3, :bay_6, :bay_4],
  )
  arrival = woman(9, needs: :isolation)
  expect propose(hospital, arrival)[0].moves == [
    transfer(man(3), "6A", "4B", goal: 9),
    transfer(heart, "Single 3", "6B", goal: 9),
    transfer(shy, "Iso 1", "Single 3", goal: 9),
    admission(arrival, "Iso 1"),
  ]
}

test "nothing is proposed when the only way would wake someone" {
  var hospital = hospital_with([("Iso 1", man(1))], open: [:iso_1, :bay_1])
  expect propose(hospital, woman(9, needs: :isolation)).size == 1
  hospital.mark(at("Iso 1"), true)
  expect propose(hospital, woman(9, needs: :isolation)).is_empty()
}

test "a chain can be asked to end in one bed" {
  hospital = hospital_with([("4A", woman(1))])
  [proposal] = propose(hospital, man(9), to: at("4B")) else panic("there's one way")
  expect proposal.moves.map(move => move.patient.id) == [1, 9] and proposal.last().to == at("4B")
}

// Tries every move by everyone who hasn't moved yet, with none of the search's shortcuts.
fn has_way_in(hospital: Hospital, arrival: Patient, moved: [Move], more: Int) -> Bool {
  empty = hospital.bed_ids().filter(id => hospital.beds[id].is_empty())
  if empty.any(to => hospital.obstacle(arrival, to) is none | some(:not_cleaned)) { return true }
  if more == 0 { return false }
  for from, bed in hospital.beds {
    patient = bed.occupant() else continue
    if moved.any(move => move.patient.id == patient.id) { continue }
    for to in empty {
      if hospital.obstacle(patient, to) is not (none | some(:not_cleaned)) { continue }
      move = Move { patient, from, to, goal: arrival.id }
      var next = copy hospital
      chain.make_after_cleaning(edit next, move) catch _ { continue }
      if has_way_in(next, arrival, moved + [move], more - 1) { return true }
    }
  }

  false
}

test "the first proposal is as short as trying everything can find" {
  set_time_limit(120s)
  var lengths_seen = Set<Int?>()
  for seed in 0..3000 {
    var rng = random.new(seed)
    hospital = random_hospital(edit rng)
    arrival = random_patient(edit rng, 100)
    shortest = [0, 1, 2, 3].first_where(more => has_way_in(hospital, arrival, [], more))
    expect propose(hospital, arrival).first()?.displaced() == shortest
    lengths_seen.add(shortest)
  }

  // The hospitals had chains of every length, and some had none.
  expect lengths_seen.size == 5
}
