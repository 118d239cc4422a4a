import ./chain
import ./fixtures { admission, at, hospital_with, man, time, transfer, woman }

const noon = 12 * 60
const one_cleaner = Rota { by_day: 1, by_night: 1 }
const two_by_day = Rota { by_day: 2, by_night: 1 }

// Beds 1A and 1B need half an hour of cleaning, and Iso 1 needs an hour and a half.
fn three_dirty_beds() -> Hospital {
  var hospital =
    hospital_with([("1A", man(1)), ("1B", man(2)), ("Iso 1", man(3, needs: :isolation))])
  for name in ["1A", "1B", "Iso 1"] { hospital.discharge(at(name)) }
  hospital
}

test "a cleaner works on one bed at a time, and goes to a held bed first" {
  var hospital = three_dirty_beds()
  clean_for_a_tick(edit hospital, 1, to_come: [])
  expect ["1A", "1B", "Iso 1"].map(name => hospital.beds[at(name)].cleaning_left()) == [25, 30, 90]
  chain.book(edit hospital, [admission(woman(9), "Iso 1")])
  expect being_cleaned(hospital, 2, to_come: []) == [at("Iso 1"), at("1A")]
}

test "a chain waits for the cleaner behind one that was booked earlier" {
  var hospital = three_dirty_beds()
  chain.book(edit hospital, [admission(woman(8), "Iso 1")])
  chain.book(edit hospital, [admission(man(9), "1B")])
  expect finish_time(hospital, one_cleaner, noon, 9, arrivals: []) == noon + 120
  expect finish_time(hospital, two_by_day, noon, 9, arrivals: []) == noon + 30
  expect finish_time(hospital, two_by_day, 22 * 60, 9, arrivals: []) == 24 * 60
  expect finish_time(hospital, two_by_day, clock.shift_end - 25, 9, arrivals: []) is none
}

test "a chain's time allows for the cleaner who goes home at 21:00" {
  var hospital = three_dirty_beds()
  chain.book(edit hospital, [admission(woman(8), "Iso 1")])
  chain.book(edit hospital, [admission(man(9), "1B")])

  // 1B is half done at 21:00, and then has to wait until Iso 1 is finished at 22:15.
  expect finish_time(hospital, two_by_day, time(20, 45), 9, arrivals: []) == time(22, 30)
}

test "the moves of a chain are made in order, even if a later one's bed is ready first" {
  var hospital = hospital_with([("1A", man(1)), ("Single 1", man(2))])
  hospital.discharge(at("1A"))
  moves = [transfer(man(2), "Single 1", "1A", goal: 9), admission(woman(9), "2A")]
  chain.book(edit hospital, moves)
  expect make_ready_moves(edit hospital, to_come: []).is_empty()
  hospital.scrub(at("1A"), 30)
  expect make_ready_moves(edit hospital, to_come: []) == moves
  expect hospital.booked.is_empty()
}
