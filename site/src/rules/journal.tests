import random
import ./bed { Move }
import ./chain
import ./fixtures { time }
import ./search
import ./shift { order_to_book }

test "a saved journal plays back to the same shift" {
  var journal = set_day(:winter), played = journal.replay()
  for at in [time(8), time(8), time(11, 35), time(22)] {
    played.run_until(at)
    patient = played.unplaced().first() else continue
    proposal = search.propose(played.hospital, patient).first() else continue
    played.obey(order_to_book(proposal.moves))
    journal.decisions.push(Decision { at, order: order_to_book(proposal.moves) })
  }

  journal.now = time(23)
  played.run_until(time(23))
  loaded = json.decode<Journal>(json.encode(journal)).replay()
  expect journal.decisions.size >= 3
  expect loaded.log == played.log and loaded.hospital.beds == played.hospital.beds
}

test "undo goes back to the time of the last decision" {
  decision = Decision { at: time(9), order: :close(:bay_1) }
  var journal = Journal { ..set_day(:ordinary), decisions: [decision], now: time(15) }
  journal.undo()
  expect journal == Journal { ..set_day(:ordinary), now: time(9) }
  journal.undo()
  expect journal.now == time(9)
}

test "any journal at all plays back to a time within the shift" (journal: Journal) {
  expect clock.shift_start <= journal.replay().now <= clock.shift_end
}

// Up to four moves of anyone into any bed that would be free by then, with no aim at all.
fn aimless_chain(shift: Shift, edit rng: random.Rng) -> List<Move> {
  people = shift.hospital.beds.filter_map(bed => bed.occupant()) + shift.unplaced()
  var moves = List<Move>()
  for patient in rng.sample(people, 4) {
    from = shift.hospital.bed_of(patient.id)
    choices = shift.hospital.bed_ids().map(to => Move { patient, from, to, goal: patient.id })
    moves.push(
      rng.choice(choices.filter(it => chain.can_book(shift.hospital, moves + [it]))) else continue
    )
  }

  moves
}

test "chains that the page would never offer still only wait for cleaning, however they overlap" {
  set_time_limit(120s)
  var most_at_once = 0
  for seed in 0..12 {
    var rng = random.new(seed), shift = Journal { scenario: Scenario.all[seed % 3], seed }.replay()
    while not shift.is_over() {
      moves = if rng.chance(0.3) { aimless_chain(shift, edit rng) } else { [] }
      if not moves.is_empty() { shift.obey(order_to_book(moves)) }
      shift.advance()
      chains = shift.hospital.booked_chains()
      expect chains.all((_, left) => shift.hospital.refusal(left[0]) == :not_cleaned)
      most_at_once = max(most_at_once, chains.size)
    }
  }

  expect most_at_once >= 4
}

test "each set day opens with empty beds, none of which its first patient can have" {
  shift = set_day(each(Scenario.all)).replay()
  expect search.propose(shift.hospital, shift.unplaced()[0])[0].displaced() > 0
}
