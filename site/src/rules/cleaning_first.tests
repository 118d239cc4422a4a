// Chains whose beds she has asked to be cleaned first.
import random
import ./advice
import ./clock { Minute }
import ./fixtures {
  at, booking, hospital_with, man, planned_arrival, quiet_shift, shift_with, time, woman,
}
import ./script { Arrival }
import ./shift { Shift, order_to_book }

// There's one cleaner. M6 and M7 are waiting, and W8 and W9 are planned. These three of them have a
// chain each, in this order, that waits for the clean of the single room that M1, M2 or M3 has
// left.
fn three_chains(now: Minute, goals: [Int]) -> Shift {
  opening = hospital_with([("Single 1", man(1)), ("Single 2", man(2)), ("Single 3", man(3))])
  waiting = [6, 7].map(id => Arrival { patient: man(id), at: time(8) })
  planned = [8, 9].map(id => planned_arrival(woman(id)))
  var shift = shift_with(opening, arrivals: waiting + planned, cleaners: 1)
  shift.run_until(now)
  shift.obey(booking([(1, "1A"), (goals[0], "Single 1")]))
  shift.obey(booking([(2, "1B"), (goals[1], "Single 2")]))
  shift.obey(booking([(3, "1C"), (goals[2], "Single 3")]))
  shift
}

fn times(shift: Shift, goals: [Int]) -> List<Text> {
  goals.map(goal => clock.time_of_day(shift.done_at(goal) else panic("the shift ends first")))
}

test "until 07:00, a chain for tomorrow passes the others for tomorrow, and none of today's" {
  var shift = three_chains(time(8), [8, 6, 9])
  expect times(shift, [8, 6, 9]) == ["09:00", "08:30", "09:30"]
  expect [8, 6, 9].map(goal => shift.sooner_at(goal)) == [none, none, time(9)]
  shift.obey(:clean_first(9))
  expect shift.being_cleaned() == [at("Single 2")]
  expect times(shift, [8, 6, 9]) == ["09:30", "08:30", "09:00"]
}

test "at 07:00 it keeps its place, and passes today's chains until one is cleaned first" {
  var shift = three_chains(time(30, 45), [6, 8, 9])
  expect shift.sooner_at(9) == time(31, 30)
  shift.obey(:clean_first(9))
  expect shift.being_cleaned() == [at("Single 1")]
  expect times(shift, [6, 8, 9]) == ["07:45", "08:15", "07:30"]
  shift.run_until(time(31))
  expect shift.being_cleaned() == [at("Single 3")]
  shift.obey(:clean_first(6))
  expect times(shift, [6, 8, 9]) == ["07:15", "08:15", "07:45"]
}

test "once a chain is done, its patient's next one takes its turn" {
  var shift = three_chains(time(8), [6, 8, 7])
  shift.obey(:clean_first(7))
  shift.run_until(time(8, 30))
  expect shift.hospital.bed_of(7) == at("Single 3")
  shift.obey(:call_off(8))
  shift.obey(booking([(7, "Single 2")]))
  expect times(shift, [6, 7]) == ["09:00", "09:30"]
}

test "asking for someone who has no chain of their own does nothing" {
  var shift = three_chains(time(8), [6, 8, 9])
  shift.obey(:call_off(9))
  shift.obey(booking([(1, "Single 3"), (7, "1A")]))
  before = copy shift

  // M1 only makes way for M7, M2 is in bed, W9 has no chain, and nobody has the last number.
  shift.obey(:clean_first(each(1, 2, 9, 99)))
  expect shift == before
}

test "a chain that would outlast the shift is only offered a time that's within it" {
  var shift = three_chains(time(33, 30), [6, 7, 9])
  expect shift.done_at(9) is none and shift.sooner_at(9) == time(34)
  shift.advance()
  expect shift.done_at(9) is none and shift.sooner_at(9) is none
}

// When the chain is really done or ready, if the clock just runs on.
fn played_out(take shift: Shift, goal: Int) -> Minute? {
  while shift.hospital.under_way().has(goal) {
    if shift.is_over() { return none }
    shift.advance()
  }

  shift.now
}

test "whatever is cleaned first, the times on the cards, the chains and the buttons come true" {
  set_time_limit(120s)
  var kinds_seen = Set<(Bool, Bool)>()
  for seed in 0..300 {
    var rng = random.new(seed)

    // The cleaners change at 21:00 and 06:00, their order at 07:00, and the shift ends at 10:00.
    start = [time(8), time(20, 30), time(29, 40), time(30, 30), time(32, 45)][seed % 5]
    var shift = quiet_shift(edit rng, start, waiting: 3)
    for patient in rng.sample(shift.unplaced() + shift.to_come(), 6) {
      card = rng.choice(advice.cards(shift, patient)) else continue
      shift.obey(order_to_book(card.moves))
      expect played_out(shift, patient.id) == card.done_at

      goals = shift.hospital.under_way().keys()
      goal = rng.choice(goals) else continue
      before = copy shift
      shift.obey(:clean_first(goal))
      expect shift.hospital.beds == before.hospital.beds
      expect shift.hospital.booked == before.hospital.booked
      expect goals.all(it => played_out(shift, it) == shift.done_at(it))

      (was, now) = (played_out(before, goal), played_out(shift, goal))
      expect before.sooner_at(goal) == if now == was { none } else { now }
      expect shift.sooner_at(goal) is none
      kinds_seen.add((shift.is_to_come(goal), now == was))
      if rng.chance(0.5) { shift.advance() }
    }
  }

  // Chains for today and for tomorrow were each seen with a button, and without.
  expect kinds_seen.size == 4
}
