import ./fixtures { booking, hospital_with, man, shift_with, time }
import ./script { Bug }

test "the figures for a shift that was worked out by hand" {
  arrivals = [
    Arrival { patient: man(2), at: time(8) },
    Arrival { patient: man(3), at: time(9) },
    Arrival { patient: man(4), at: time(9, 5) },
    Arrival { patient: man(5), at: time(12), is_planned: true },
    Arrival { patient: man(6), at: time(20), is_planned: true },
  ]
  bug = Bug { room: :bay_2, from: time(8), until: time(20) }
  var shift = shift_with(hospital_with([("1A", man(1))]), arrivals: arrivals, bugs: [bug])
  shift.run_until(time(8, 20))
  shift.obey(booking([(1, "2A"), (2, "1B")]))
  shift.run_until(time(13))
  shift.obey(booking([(3, "1C")]))
  shift.obey(booking([(5, "1D")]))
  shift.obey(booking([(2, "3A")]))
  shift.run_until(time(13, 15))

  // A wait of exactly four hours is within the target, and M4 is still waiting.
  expect waits(shift).map(wait => wait.minutes) == [20, 240, 250, 60]
  expect count(shift) == Tally {
    arrived: 4,
    admitted: 3,
    mean_wait: 143,
    longest_wait: 250,
    over_target: 1,
    planned_missed: 0,
    transfers: 2,
    risky_moves: 1,
  }
}

test "a shift that nobody has come to has no waits" {
  expect count(shift_with(hospital_with([]))).mean_wait == 0
}
