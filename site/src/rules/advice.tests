import random
import ./events { Entry }
import ./fixtures { hospital_with, man, random_hospital, random_patient, shift_with, time }
import ./script { Arrival }
import ./shift { order_to_book }

// Two people come to a crowded hospital at this time, and three are planned. Nothing else happens.
fn quiet_shift(edit rng: random.Rng, now: Minute) -> Shift {
  opening = random_hospital(edit rng)
  waiting = [100, 101].map(id => Arrival { patient: random_patient(edit rng, id), at: now })
  planned = [102, 103, 104].map(id => {
    Arrival { patient: random_patient(edit rng, id), at: time(31), is_planned: true }
  })

  var shift = shift_with(opening, arrivals: waiting + planned)
  shift.run_until(now)
  shift
}

fn moves_for(log: [Entry], goal: Patient) -> List<(Move, Minute)> {
  log.filter_map(entry => {
    if entry.event is :moved(move, _) and move.goal == goal.id { (move, entry.at) } else { none }
  })
}

test "booking a card makes its moves, and its time and its forecast come true" {
  set_time_limit(120s)
  var lengths_seen = Set<Int>()
  for seed in 0..1000 {
    var rng = random.new(seed)

    // A chain that's booked at 20:45 runs on into the night, when there's just one cleaner.
    shift = quiet_shift(edit rng, [time(8), time(20, 45)][seed % 2])
    inpatients = rng.sample(shift.hospital.beds, 2).filter_map(bed => bed.occupant())
    patient = rng.choice(shift.unplaced() + inpatients) else continue
    for option in options(shift, patient) {
      var played = copy shift
      played.obey(order_to_book(option.moves))
      played.run_until(option.done_at else panic("there's time for any chain"))
      made = moves_for(played.log[shift.log.size..], patient)
      expect made.map(it => it.0) == option.moves and made.last().map(it => it.1) == option.done_at
      expect tomorrow.places(played).count(it => it.bed is not none) == option.planned_fit
      lengths_seen.add(made.size)
    }
  }

  expect lengths_seen == Set.of([1, 2, 3, 4])
}

test "a card gives a time if its chain would be done by the last minute, and not if it wouldn't" {
  opening = hospital_with([("Iso 1", man(1))], open: [:iso_1, :bay_1])
  infectious = man(9, needs: :isolation)
  var shift = shift_with(opening, arrivals: [Arrival { patient: infectious, at: time(31) }])
  shift.run_until(time(33, 30))
  expect options(shift, infectious).map(option => option.done_at) == [time(34)]
  shift.advance()
  expect options(shift, infectious).map(option => option.done_at) == [none]
}
