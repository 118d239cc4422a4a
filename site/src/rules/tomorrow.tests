import ./fixtures { admission, hospital_with, man, shift_with, time }
import ./script { Arrival, Departure }

const planned = Arrival { patient: man(9), at: time(31), is_planned: true }

test "a discharge that's certain to come in time still isn't counted until it has" {
  departure = Departure { patient: 1, expected: time(9), actual: time(9) }
  opening = hospital_with([("Single 1", man(1))], open: [:single_1])
  var shift = shift_with(opening, arrivals: [planned], departures: [departure])
  shift.run_until(time(8, 55))
  expect places(shift)[0].bed is none
  shift.advance()
  expect places(shift)[0].bed is not none
}

test "after one patient's chain, the others who are waiting still come first" {
  waiting = [1, 2].map(id => Arrival { patient: man(id), at: time(8) })
  shift = shift_with(hospital_with([], open: [:bay_4]), arrivals: waiting + [planned])
  expect fit_after(shift, [admission(man(1), "4A")]) == 0
}
