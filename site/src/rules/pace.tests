import ./fixtures { booking, hospital_with, man, planned_arrival, shift_with, time, woman }
import ./script { Departure }

test "a discharge is only news if someone is waiting, or it ends a chain" {
  departures =
    [1, 2].map(id => Departure { patient: id, expected: time(8), actual: time(8, 5 * id) })
  var shift = shift_with(hospital_with([("1A", man(1)), ("1B", man(2))]), departures: departures)
  shift.advance()
  expect not has_news(shift)
  shift.obey(booking([(2, "1A")]))
  shift.advance()
  expect has_news(shift)
}

test "the clock stops at 07:00, even if nobody is left waiting" {
  var shift = shift_with(hospital_with([]), arrivals: [planned_arrival(woman(9))])
  shift.obey(booking([(9, "1A")]))
  shift.run_until(time(31))
  expect shift.waiting.is_empty() and has_news(shift)
}
