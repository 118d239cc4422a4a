import ./fixtures { at, booking, hospital_with, man, risks_of, shift_with, time, transfer }

test "a move is risky into a bay with a bug, or out of it to another bay" {
  opening = hospital_with([("1A", man(1)), ("1B", man(2)), ("2A", man(3)), ("2B", man(4))])
  var shift = shift_with(opening, bugs: [Bug { room: :bay_1, from: time(8), until: time(9) }])
  for step in [(1, "3A"), (2, "Single 1"), (3, "1C")] { shift.obey(booking([step])) }
  shift.run_until(time(9))
  shift.obey(booking([(4, "1D")]))
  expect risks_of(shift) == [true, false, true, false]
}

test "a move isn't risky if it's made just before the bug is reported" {
  opening = hospital_with([("1A", man(1)), ("2A", man(2))])
  var shift = shift_with(opening, bugs: [Bug { room: :bay_1, from: time(8, 30), until: time(12) }])
  shift.obey(booking([(1, "3A"), (2, "1A")]))
  shift.run_until(time(8, 30))
  expect shift.log[2..].map(entry => entry.event)
    == [:moved(transfer(man(2), "2A", "1A"), false), :bug_found(:bay_1)]
}

test "a move counts against her just when she had been told of its bug, and it hadn't cleared" {
  // The second move is made at 08:30, and each bug starts and ends before, with or after it.
  from = each(time(8), time(8, 25), time(8, 30), time(8, 35))
  bug = Bug { room: each(Room.bay_1, :bay_2, :bay_3, :bay_4), from, until: from + each(5, 30, 60) }
  var shift = shift_with(hospital_with([("1A", man(1)), ("2A", man(2))]), bugs: [bug])
  shift.obey(booking([(1, "3A"), (2, "1A")]))
  shift.run_until(time(10))
  expect shift.hospital.bed_of(2) == at("1A")

  var has_been_told = false
  for entry in shift.log {
    if entry.event is :bug_found(_) { has_been_told = true }
    :moved(move, is_risky) = entry.event else continue
    is_in_the_way =
      [move.from else move.to, move.to].any(id => shift.hospital.beds[id].room == bug.room)
    expect is_risky == (has_been_told and entry.at < bug.until and is_in_the_way)
  }
}

test "a contact of two bays stays one until both are clear" {
  (one, other) = each((time(9), time(10)), (time(10), time(9)))
  bugs = [
    Bug { room: :bay_1, from: time(8), until: one },
    Bug { room: :bay_2, from: time(8), until: other },
  ]
  var shift = shift_with(hospital_with([("1A", man(1))]), bugs: bugs)
  for to in ["2A", "Single 1", "Iso 1"] { shift.obey(booking([(1, to)])) }
  shift.run_until(each(time(9, 55), time(10)))
  shift.obey(booking([(1, "3A")]))
  expect risks_of(shift) == [true, false, false, shift.now < time(10)]
}

test "each move of a contact to a bay counts, but those who share it don't become contacts" {
  opening = hospital_with([("1A", man(1)), ("2A", man(2))])
  var shift = shift_with(opening, bugs: [Bug { room: :bay_1, from: time(8), until: time(9) }])
  for step in [(1, "2B"), (1, "2C"), (2, "3A"), (2, "2D")] { shift.obey(booking([step])) }
  expect risks_of(shift) == [true, true, false, false]
  expect current(shift) == [Suspicion { bay: :bay_1, contacts: [1] }]
}

test "someone who left just before the report isn't a contact" {
  opening = hospital_with([("Single 1", man(1)), ("2A", man(2))])
  var shift = shift_with(opening, bugs: [Bug { room: :bay_2, from: time(8, 30), until: time(12) }])
  shift.obey(booking([(1, "3A"), (2, "Single 1")]))
  shift.run_until(time(8, 30))
  shift.obey(booking([(2, "3B")]))
  expect has_bug(shift, :bay_2) and risks_of(shift) == [false, false, false]
}
