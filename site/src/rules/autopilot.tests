import random
import ./bed { Bed }
import ./rooms { Room }
import ./script { Scenario }
import ./staff
import ./tally

test "the autopilot finds beds for most people in every scenario" {
  set_time_limit(120s)
  for scenario in Scenario.all {
    figures = [1, 2, 3, 4].map(seed => tally.count(play(script.write(scenario, seed))))
    expect figures.sum(it => it.admitted) * 4 > figures.sum(it => it.arrived) * 3
  }
}

// Does something that a manager might, for better or worse.
fn meddle(edit shift: Shift, edit rng: random.Rng) {
  someone = shift.hospital.beds[rng.below(30)].occupant() else return
  room = Room.all[rng.below(Room.all.size)]
  match rng.below(12) {
    0 => shift.obey(:close(room))
    1..=4 => shift.obey(:reopen(room))
    5 => if shift.can_settle() { shift.obey(:settle(someone.id)) }
    6 => if shift.hospital.booked.first() is some(move) { shift.obey(:call_off(move.goal)) }
    else => {
      patient = rng.choice(shift.unplaced()) else someone
      proposal = rng.choice(search.propose(shift.hospital, patient)) else return
      shift.obey(order_to_book(proposal.moves))
    }
  }
}

// In one tick, a bed gets five minutes of cleaning at most, and only a clean one gets a new
// patient.
fn expect_honest_tick(before: [Bed], after: [Bed], cleaners: Int) {
  var cleaned = 0
  for id, bed in before {
    if bed.cleaning_left() > after[id].cleaning_left() {
      expect bed.cleaning_left() - after[id].cleaning_left() == 5
      cleaned += 1
    }

    if bed.state is :taken(patient) and after[id].occupant()?.id != patient.id {
      expect after[id].cleaning_left() >= 30
    }
  }

  expect cleaned <= cleaners
}

test "however a shift is managed, nobody is lost, and every booked chain can finish" {
  set_time_limit(120s)
  for seed in 0..12 {
    var rng = random.new(seed)
    var shift = Shift(script.write(Scenario.all[seed % 3], seed))
    while not shift.is_over() {
      if rng.chance(0.4) { meddle(edit shift, edit rng) }
      for move in shift.hospital.booked {
        finish = staff.finish_time(shift.hospital, shift.script.rota, 0, move.goal, arrivals: [])
        expect finish is not none
      }

      before = copy shift
      shift.advance()
      expect_honest_tick(before.hospital.beds, shift.hospital.beds, before.cleaners())

      came = 25 + shift.script.arrivals.count(arrival => arrival.at <= shift.now)
      left = shift.script.departures.count(departure => departure.actual <= shift.now)
      expect shift.hospital.beds.count(bed => not bed.is_empty()) + shift.waiting.size
        == came - left
    }
  }
}
