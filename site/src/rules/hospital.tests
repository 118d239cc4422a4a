import ./fixtures { admission, at, hospital_with, man, transfer, woman }

test "a bed that's been left takes nobody until all its cleaning is done" {
  var hospital = hospital_with([("1A", woman(1))])
  expect hospital.make(admission(woman(2), "1A")) fails :occupied
  hospital.discharge(at("1A"))
  hospital.scrub(at("1A"), 25)
  expect hospital.make(admission(woman(2), "1A")) fails :not_cleaned
  hospital.scrub(at("1A"), 5)
  hospital.make(admission(woman(2), "1A"))
  expect hospital.bed_of(2) == at("1A") and hospital.bed_of(1) is none
}

test "moving an isolated patient leaves a deep clean behind" {
  patient = man(1, needs: :isolation)
  var hospital = hospital_with([("Iso 1", patient)])
  hospital.make(transfer(patient, "Iso 1", "Iso 2"))
  expect hospital.beds[at("Iso 1")].state == :dirty(90)
}

test "a bed has to have the specialty and the privacy" {
  var hospital = Hospital()
  expect hospital.make(admission(man(1, specialty: :cardiac), "1A")) fails :wrong_ward
  expect hospital.make(admission(man(1, needs: :single), "1A")) fails :not_private_enough
  expect hospital.make(admission(man(1, needs: :isolation), "Single 1")) fails :not_private_enough
  hospital.make(admission(man(1, needs: :single), "Iso 1"))
  hospital.make(admission(man(2, specialty: :cardiac), "Single 3"))
}

test "a bay can change sex only once it's empty" {
  var hospital = hospital_with([("4A", woman(1))])
  expect hospital.make(admission(man(2), "4B")) fails :other_sex
  hospital.make(transfer(woman(1), "4A", "5A"))
  hospital.make(admission(man(2), "4B"))
}

test "a held bed is kept for its patient, and its bay for their sex" {
  var hospital = Hospital()
  hospital.hold(admission(woman(1), "4A"))
  expect hospital.hold(admission(woman(2), "4A")) fails :held
  expect hospital.hold(admission(woman(1), "5A")) fails :already_booked
  expect hospital.make(admission(woman(2), "4A")) fails :held
  expect hospital.make(admission(man(3), "4B")) fails :other_sex
  hospital.call_off(1)
  hospital.make(admission(man(3), "4A"))
}

test "people can leave a closed bay, but can't enter it" {
  var hospital = hospital_with([("1A", woman(1))], open: [:bay_2])
  expect hospital.make(admission(woman(2), "1B")) fails :closed
  hospital.make(transfer(woman(1), "1A", "2A"))
  hospital.set_closed(:bay_1, false)
  hospital.make(admission(woman(2), "1B"))
}

test "someone who is settled stays put, even for a move that was planned while they were awake" {
  var hospital = hospital_with([("1A", woman(1))])
  hospital.mark(at("1A"), true)
  asleep = Patient { ..woman(1), is_settled: true }
  expect hospital.make(transfer(asleep, "1A", "2A")) fails :settled
  expect hospital.make(transfer(woman(1), "1A", "2A")) fails :not_there
  hospital.mark(at("1A"), false)
  hospital.make(transfer(woman(1), "1A", "2A"))
}

test "nobody is admitted twice" {
  var hospital = hospital_with([("1A", woman(1))])
  expect hospital.make(admission(woman(1), "2A")) fails :not_there
}

test "a closed bay stays closed, whatever is done in the others" {
  var hospital = hospital_with([("1A", woman(1))])
  for room in [Room.bay_1, :bay_3, :bay_4] { hospital.set_closed(room, true) }
  hospital.set_closed(:bay_3, false)
  hospital.make(transfer(woman(1), "1A", "2A"))
  hospital.hold(admission(woman(2), "2B"))
  hospital.call_off(2)
  expect hospital.closed == Set.of([Room.bay_1, :bay_4])
}

test "a bed that doesn't exist can't be held" {
  var hospital = Hospital()
  expect hospital.hold(Move { ..admission(woman(1), "1A"), to: 30 }) fails :no_such_bed
}
