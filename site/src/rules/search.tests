import random
import ./exhaustive { fewest_displaced }
import ./fixtures {
  admission, at, hospital_with, man, random_hospital, random_patient, transfer, woman,
}

test "a bed in a bay comes before a single room that isn't needed" {
  hospital = hospital_with([("1A", man(1)), ("2A", woman(2))], open: [:bay_1, :bay_2, :single_1])
  expect propose(hospital, woman(9)).map(proposal => proposal.moves) == [
    [admission(woman(9), "2B")],
    [admission(woman(9), "Single 1")],
    [transfer(man(1), "1A", "Single 1", goal: 9), admission(woman(9), "1B")],
  ]
}

test "two women leave a bay so that a man can have it" {
  people = [("4A", woman(1)), ("4B", woman(2)), ("1A", woman(3))]
  hospital = hospital_with(people, open: [:bay_1, :bay_4])
  [proposal] = propose(hospital, man(9, specialty: :surgical)) else panic("there's one way")
  expect proposal.moves.map(move => hospital.beds[move.to].room) == [:bay_1, :bay_1, :bay_4]
  expect proposal.last().patient.id == 9
}

test "a chain of three runs from the empty bed back to the isolation room" {
  (shy, heart) = (man(1, needs: :single), woman(2, specialty: :cardiac))
  hospital = hospital_with(
    [("Iso 1", shy), ("Single 3", heart), ("6A", man(3)), ("4A", man(4, specialty: :surgical))],
    open: [:iso_1, :single_3, :bay_6, :bay_4],
  )
  arrival = woman(9, needs: :isolation)
  expect propose(hospital, arrival)[0].moves == [
    transfer(man(3), "6A", "4B", goal: 9),
    transfer(heart, "Single 3", "6B", goal: 9),
    transfer(shy, "Iso 1", "Single 3", goal: 9),
    admission(arrival, "Iso 1"),
  ]
}

test "nothing is proposed when the only way would wake someone" {
  var hospital = hospital_with([("Iso 1", man(1))], open: [:iso_1, :bay_1])
  expect propose(hospital, woman(9, needs: :isolation)).size == 1
  hospital.mark(at("Iso 1"), true)
  expect propose(hospital, woman(9, needs: :isolation)).is_empty()
}

test "a chain can be asked to end in one bed" {
  hospital = hospital_with([("4A", woman(1))])
  [proposal] = propose(hospital, man(9), to: at("4B")) else panic("there's one way")
  expect proposal.moves.map(move => move.patient.id) == [1, 9] and proposal.last().to == at("4B")
}

test "someone can leave a bay by changing places with a person who goes there" {
  hospital = hospital_with([("4A", man(1)), ("Single 1", man(2))], open: [:bay_4, :single_1])
  expect propose(hospital, man(1)).map(proposal => proposal.moves)
    == [[transfer(man(2), "Single 1", "4B", goal: 1), transfer(man(1), "4A", "Single 1")]]
}

test "nobody is turned out of bed for someone who could take their new bed instead" {
  hospital = hospital_with([("Single 1", man(1)), ("Iso 1", man(2))], open: [:iso_1, :single_2])
  expect propose(hospital, man(1)).map(proposal => proposal.moves)
    == [[transfer(man(1), "Single 1", "Single 2")]]
  expect propose(hospital, man(9)).map(proposal => proposal.moves)
    == [[admission(man(9), "Single 2")]]
}

test "someone is turned out of bed for a contact, but only to go to a bay" {
  hospital =
    hospital_with([("Iso 1", man(1)), ("Single 1", man(2))], open: [:iso_1, :single_1, :bay_1])
  (arrival, suspicions) = (woman(9, needs: :isolation), [Suspicion { bay: :bay_4, contacts: [1] }])
  expect propose(hospital, arrival, avoiding: suspicions).map(proposal => proposal.moves) == [
    [
      transfer(man(2), "Single 1", "1A", goal: 9),
      transfer(man(1), "Iso 1", "Single 1", goal: 9),
      admission(arrival, "Iso 1"),
    ],
  ]

  roomy = hospital_with([("4A", man(1)), ("Iso 1", man(2))], open: [:iso_1, :single_2])
  expect propose(roomy, man(1), avoiding: suspicions).map(proposal => proposal.moves)
    == [[transfer(man(1), "4A", "Single 2")]]
}

test "a chain that isn't the one that was asked for is turned away" {
  (leave, enter) = (transfer(woman(1), "4A", "5A", goal: 9), admission(man(9), "4B"))
  expect Proposal { moves: [leave, enter] }.answers(man(9), at("4B"))
  expect not Proposal { moves: [leave, enter] }.answers(man(9), at("4A"))
  expect not Proposal { moves: [leave] }.answers(man(9), none)
  expect not Proposal { moves: [] }.answers(man(9), none)
}

test "the first proposal is as short as trying everything can find" {
  set_time_limit(120s)
  var lengths_seen = Set<Int?>()
  for seed in 0..3000 {
    var rng = random.new(seed)
    hospital = random_hospital(edit rng)
    arrival = random_patient(edit rng, 100)
    shortest = fewest_displaced(hospital, arrival, hospital.bed_ids())
    expect propose(hospital, arrival).first()?.displaced() == shortest
    lengths_seen.add(shortest)
  }

  // The hospitals had chains of every length, and some had none.
  expect lengths_seen.size == 5
}

test "so is the first that ends in an empty bed that she picks, for anyone who can be moved" {
  set_time_limit(120s)
  var lengths_seen = Set<Int?>()
  for seed in 0..1000 {
    var rng = random.new(seed)
    hospital = random_hospital(edit rng)
    awake = hospital.beds.filter_map(bed => bed.occupant()).filter(it => not it.is_settled)
    seeker = rng.choice(if seed % 2 == 0 { awake } else { [] }) else random_patient(edit rng, 100)
    picked = rng.choice(hospital.bed_ids().filter(id => {
      bed = hospital.beds[id]
      bed.is_empty() and bed.room.suits(seeker) and not hospital.closed.has(bed.room)
    })) else continue

    shortest = fewest_displaced(hospital, seeker, [picked])
    expect propose(hospital, seeker, picked).first()?.displaced() == shortest
    lengths_seen.add(shortest)
  }

  expect lengths_seen.size == 5
}

test "so is the first that takes someone who has a bed to another room" {
  set_time_limit(120s)
  var lengths_seen = Set<Int?>()
  for seed in 0..1000 {
    var rng = random.new(seed)
    hospital = random_hospital(edit rng)
    bed = rng.choice(hospital.beds.filter(it => it.occupant()?.is_settled == false)) else continue
    seeker = bed.occupant() else continue
    elsewhere = hospital.bed_ids().filter(id => hospital.beds[id].room != bed.room)
    shortest = fewest_displaced(hospital, seeker, elsewhere)
    expect propose(hospital, seeker).first()?.displaced() == shortest
    lengths_seen.add(shortest)
  }

  expect lengths_seen.size == 5
}
