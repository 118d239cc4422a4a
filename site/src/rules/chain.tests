import ./fixtures { admission, at, hospital_with, man, transfer, woman }

const infectious = woman(9, specialty: :medical, needs: :isolation)
const out_of_isolation = transfer(man(1), "Iso 1", "1A", goal: 9)
const into_isolation = admission(infectious, "Iso 1")

test "booking a chain holds its beds, and moves nobody yet" {
  var hospital = hospital_with([("Iso 1", man(1))])
  book(edit hospital, [out_of_isolation, into_isolation])
  expect hospital.booked == [out_of_isolation, into_isolation]
  expect hospital.bed_of(1) == at("Iso 1") and hospital.bed_of(9) is none
}

test "the right moves in the wrong order are refused, and hold nothing" {
  var hospital = hospital_with([("Iso 1", man(1))])
  expect book(edit hospital, [into_isolation, out_of_isolation]) fails :other_sex
  expect hospital.booked.is_empty()
}

test "a chain that ends well is refused if a bay is mixed along the way" {
  hospital = hospital_with([("4A", woman(1))])
  (leave, enter) = (transfer(woman(1), "4A", "5A", goal: 2), admission(man(2), "4B"))
  expect can_book(hospital, [leave, enter])
  expect not can_book(hospital, [enter, leave])
}

test "a chain can't move someone who is settled" {
  var hospital = hospital_with([("Iso 1", man(1))])
  hospital.mark(at("Iso 1"), true)
  asleep = Move { ..out_of_isolation, patient: Patient { ..man(1), is_settled: true } }
  expect book(edit hospital, [asleep, into_isolation]) fails :settled
}

test "a second chain can't take the first one's bed, patient or bay" {
  var hospital = hospital_with([("Iso 1", man(1))])
  book(edit hospital, [out_of_isolation, into_isolation])
  expect book(edit hospital, [admission(man(2), "1A")]) fails :held
  expect book(edit hospital, [transfer(man(1), "Iso 1", "2A")]) fails :already_booked
  expect book(edit hospital, [admission(woman(3), "1B")]) fails :other_sex
  book(edit hospital, [admission(man(2), "1B")])
}

test "a chain can't admit someone who already has a bed" {
  var hospital = hospital_with([("1A", man(1))])
  expect book(edit hospital, [admission(man(1), "2A")]) fails :not_there
}
