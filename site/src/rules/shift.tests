import ./fixtures { at, booking, hospital_with, man, shift_with, time, woman }
import ./script { Departure }

const infectious = woman(9, specialty: :medical, needs: :isolation)

// W9 needs Iso 1. M1 can leave it for Single 1, once M2 has left that for Bay 1.
fn chain_under_way(from: Minute, departures: [Departure] = []) -> Shift {
  opening = hospital_with([("Iso 1", man(1, needs: :single)), ("Single 1", man(2))])
  var shift = shift_with(
    opening,
    arrivals: [Arrival { patient: infectious, at: from }],
    departures: departures,
  )
  shift.run_until(from)
  shift.obey(booking([(2, "1A"), (1, "Single 1"), (9, "Iso 1")]))
  shift
}

fn last_event(shift: Shift) -> Event { shift.log[shift.log.size - 1].event }

test "a chain plays out with a clean between its moves" {
  var shift = chain_under_way(time(9))
  shift.run_until(time(11))
  expect shift.log.filter(entry => entry.event is :moved(_, _)).map(entry => entry.at)
    == [time(9), time(9, 30), time(10)]
  expect shift.hospital.bed_of(9) == at("Iso 1") and shift.waiting.is_empty()
}

test "a deep clean takes 90 minutes, with a cleaner to spare and the bed booked over and over" {
  opening = hospital_with([("Iso 1", man(1, needs: :isolation))])
  var shift = shift_with(opening, arrivals: [Arrival { patient: infectious, at: time(8) }])
  shift.obey(booking([(1, "Iso 2"), (9, "Iso 1")]))
  while shift.hospital.bed_of(9) is none and not shift.is_over() {
    shift.obey(:call_off(9))
    shift.obey(booking([(9, "Iso 1")]))
    shift.advance()
  }

  expect shift.now == time(9, 30)
}

test "a discharge frees its bed when it really happens, and not when it was expected" {
  late = Departure { patient: 1, expected: time(10), actual: time(13) }
  var shift = shift_with(hospital_with([("1A", man(1))]), departures: [late])
  shift.run_until(time(12, 55))
  expect shift.hospital.bed_of(1) == at("1A")
  shift.advance()
  expect shift.hospital.beds[at("1A")].state == :dirty(30)
}

test "a chain is called off if someone in it goes home" {
  early = Departure { patient: 1, expected: time(9), actual: time(9, 10) }
  var shift = chain_under_way(time(9), departures: [early])
  shift.run_until(time(9, 10))
  expect last_event(shift) == :called_off(infectious, :went_home(man(1, needs: :single)))
  expect shift.hospital.booked.is_empty() and shift.unplaced() == [infectious]
}

test "closing a room calls off the chains into it, and no others" {
  var shift = chain_under_way(time(9))
  shift.obey(:close(:bay_1))
  expect shift.hospital.booked.size == 2
  shift.obey(:close(:single_1))
  expect last_event(shift) == :called_off(infectious, :closed(:single_1))
  expect shift.hospital.booked.is_empty()
}

test "settling someone calls off their chain, and has to wait for the evening" {
  var by_day = chain_under_way(time(17, 55))
  expect by_day.obey(:settle(1)) fails BadTiming {}
  var shift = chain_under_way(time(18))
  shift.obey(:settle(1))
  shift.run_until(time(20))
  expect shift.hospital.booked.is_empty() and shift.hospital.bed_of(1) == at("Iso 1")
}

test "someone who is settled can't be booked until 06:00, though they can go home" {
  leaving = Departure { patient: 2, expected: time(17), actual: time(19) }
  var shift = shift_with(hospital_with([("1A", man(1)), ("1B", man(2))]), departures: [leaving])
  shift.run_until(time(18))
  for id in [1, 2] { shift.obey(:settle(id)) }
  while shift.now < time(30) {
    expect shift.obey(booking([(1, "2A")])) fails Refusal.settled
    shift.advance()
  }

  expect shift.obey(:settle(1)) fails BadTiming {}
  shift.obey(booking([(1, "2A")]))
  expect shift.hospital.bed_of(1) == at("2A") and shift.patient(2) is none
}

test "the nurses leave a chain's people awake until an hour after they've moved" {
  // M1's bedtime is 21:30, and he moves at 21:45.
  var shift = chain_under_way(time(21, 15))
  shift.run_until(time(22, 40))
  expect shift.patient(1)?.is_settled == false and shift.patient(2)?.is_settled == true
  shift.advance()
  expect shift.patient(1)?.is_settled == true
  shift.run_until(time(30))
  expect [1, 2, 9].all(id => shift.patient(id)?.is_settled == false)
}

test "an order that's refused changes nothing, even if its first steps were fine" {
  var shift = shift_with(hospital_with([("1A", man(1)), ("2A", woman(2))]))
  before = copy shift
  expect shift.obey(booking([])) fails Refusal.not_there
  expect shift.obey(booking([(1, "3A"), (2, "3B")])) fails Refusal.other_sex
  expect shift.obey(booking([(1, "3A"), (1, "4A")])) fails Refusal.already_booked
  expect shift.obey(:book([Step { patient: 1, to: 30 }])) fails Refusal.no_such_bed
  expect shift == before
}

test "nobody can be booked before they arrive, or after the shift" {
  var shift = shift_with(Hospital(), arrivals: [Arrival { patient: man(1), at: time(9) }])
  expect shift.obey(booking([(1, "1A")])) fails Refusal.not_there
  shift.run_until(clock.shift_end)
  expect shift.obey(booking([(1, "1A")])) fails BadTiming {}
}
