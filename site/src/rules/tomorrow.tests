import ./fixtures {
  admission, at, booking, hospital_with, man, planned_arrival, shift_with, time, transfer, woman,
}
import ./script { Arrival, Departure }

const planned = planned_arrival(man(9))

test "a discharge that's certain to come in time still isn't counted until it has" {
  departure = Departure { patient: 1, expected: time(9), actual: time(9) }
  opening = hospital_with([("Single 1", man(1))], open: [:single_1])
  var shift = shift_with(opening, arrivals: [planned], departures: [departure])
  shift.run_until(time(8, 55))
  expect places(shift)[0].bed is none
  shift.advance()
  expect places(shift)[0].bed is not none
}

test "after one patient's chain, the others who are waiting still come first" {
  waiting = [1, 2].map(id => Arrival { patient: man(id), at: time(8) })
  shift = shift_with(hospital_with([], open: [:bay_4]), arrivals: waiting + [planned])
  expect fit_after(shift, [admission(man(1), "4A")]) == 0
}

test "a chain's forecast counts the bed that it empties, and not one that's due to be left" {
  departure = Departure { patient: 2, expected: time(8), actual: time(8, 5) }
  opening = hospital_with([("Single 1", man(1)), ("Single 2", man(2))], open: [
    :single_1, :single_2, :bay_1,
  ])
  shy = [8, 9].map(id => planned_arrival(man(id, needs: :single)))
  var shift = shift_with(opening, arrivals: shy, departures: [departure])
  moves = [transfer(man(1), "Single 1", "1A")]
  expect fit_after(shift, []) == 0 and fit_after(shift, moves) == 1
  shift.advance()
  expect fit_after(shift, moves) == 2
}

test "someone whom a chain admits doesn't take a second bed from the planned" {
  arrivals = [Arrival { patient: man(1), at: time(8) }, planned]
  shift = shift_with(hospital_with([], open: [:bay_4]), arrivals: arrivals)
  expect fit_after(shift, [admission(man(1), "4A")]) == 1
}

test "an emergency that's yet to come isn't in the forecast" {
  arrivals = [Arrival { patient: man(1), at: time(9) }, planned]
  shift = shift_with(hospital_with([], open: [:single_1]), arrivals: arrivals)
  expect places(shift) == [Place { patient: man(9), bed: at("Single 1") }]
}

test "a planned patient counts once nobody else has to move, and gets no other bed before that" {
  opening = hospital_with([("Single 1", man(1)), ("Single 2", man(2))])
  var shift = shift_with(opening, arrivals: [planned])
  shift.obey(booking([(1, "1A"), (2, "Single 1"), (9, "Single 2")]))
  expect places(shift) == [Place { patient: man(9), bed: none, has_booked_chain: true }]
  expect fit_after(shift, []) == 0
  shift.run_until(time(8, 30))
  expect shift.hospital.beds[at("Single 2")].state == :dirty(30)
  expect places(shift) == [Place { patient: man(9), bed: at("Single 2"), has_booked_chain: true }]
  expect fit_after(shift, []) == 1
}

test "someone who is waiting comes before the planned, but not for a kept bed" {
  arrivals = [Arrival { patient: man(1), at: time(8) }, planned]
  var shift = shift_with(hospital_with([], open: [:single_1]), arrivals: arrivals)
  expect places(shift)[0].bed is none and left_out(shift) == 0
  expect fit_after(shift, [admission(man(9), "Single 1")]) == 1
  shift.obey(booking([(9, "Single 1")]))
  expect places(shift)[0].bed == at("Single 1") and left_out(shift) == 1
}

test "a kept bed takes its bay from the other sex in the forecast, and not from its own" {
  others = [woman(7), man(8)].map(planned_arrival)
  var shift = shift_with(hospital_with([], open: [:bay_4]), arrivals: others + [planned])
  expect fit_after(shift, [admission(woman(7), "4A")]) == 1
  expect fit_after(shift, [admission(man(9), "4A")]) == 2
  shift.obey(booking([(9, "4A")]))
  expect places(shift).map(it => it.bed) == [none, at("4B"), at("4A")]
}
