import ./fixtures { time }
import ./search
import ./shift { order_to_book }

test "a saved journal plays back to the same shift" {
  var journal = set_day(:winter), played = journal.replay()
  for at in [time(8), time(8), time(11, 35), time(22)] {
    played.run_until(at)
    patient = played.unplaced().first() else continue
    proposal = search.propose(played.hospital, patient).first() else continue
    played.obey(order_to_book(proposal.moves))
    journal.decisions.push(Decision { at, order: order_to_book(proposal.moves) })
  }

  journal.now = time(23)
  played.run_until(time(23))
  loaded = json.decode<Journal>(json.encode(journal)).replay()
  expect journal.decisions.size >= 3
  expect loaded.log == played.log and loaded.hospital.beds == played.hospital.beds
}

test "undo goes back to the time of the last decision" {
  decision = Decision { at: time(9), order: :close(:bay_1) }
  var journal = Journal { ..set_day(:ordinary), decisions: [decision], now: time(15) }
  journal.undo()
  expect journal == Journal { ..set_day(:ordinary), now: time(9) }
  journal.undo()
  expect journal.now == time(9)
}

test "any journal at all plays back to a time within the shift" (journal: Journal) {
  expect clock.shift_start <= journal.replay().now <= clock.shift_end
}

test "each set day opens with empty beds, none of which its first patient can have" {
  shift = set_day(each(Scenario.all)).replay()
  expect search.propose(shift.hospital, shift.unplaced()[0])[0].displaced() > 0
}
