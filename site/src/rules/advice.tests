import random
import ./events { Entry }
import ./exhaustive { fewest_displaced }
import ./fixtures {
  admission, hospital_with, man, planned_arrival, quiet_shift, random_hospital, random_patient,
  shift_with, time, woman,
}
import ./rooms { Room }
import ./script { Arrival, Bug }
import ./shift { order_to_book }

fn moves_for(log: [Entry], goal: Patient) -> List<(Move, Minute)> {
  log.filter_map(entry => {
    if entry.event is :moved(move, _) and move.goal == goal.id { (move, entry.at) } else { none }
  })
}

test "booking a card makes its moves, and its time and its forecast come true" {
  set_time_limit(120s)
  var lengths_seen = Set<Int>()
  for seed in 0..1000 {
    var rng = random.new(seed)

    // A chain that's booked at 20:45 runs on into the night, when there's just one cleaner.
    shift = quiet_shift(edit rng, [time(8), time(20, 45)][seed % 2], waiting: 2, cleaners: 2)
    inpatients = rng.sample(shift.hospital.beds, 2).filter_map(bed => bed.occupant())
    patient = rng.choice(shift.unplaced() + inpatients) else continue
    for card in cards(shift, patient) {
      var played = copy shift
      played.obey(order_to_book(card.moves))
      played.run_until(card.done_at else panic("there's time for any chain"))
      made = moves_for(played.log[shift.log.size..], patient)
      expect made.map(it => it.0) == card.moves and made.last().map(it => it.1) == card.done_at
      expect tomorrow.places(played).count(it => it.bed is not none) == card.planned_fit
      lengths_seen.add(made.size)
    }
  }

  expect lengths_seen == Set.of([1, 2, 3, 4])
}

test "a card for tomorrow is ready when it says, counts as it says, and gets its patient the bed" {
  set_time_limit(120s)
  var lengths_seen = Set<Int>(), waits_seen = Set<Bool>()
  for seed in 0..600 {
    var rng = random.new(seed)
    start = [time(8), time(20, 45), time(30, 20)][seed % 3]
    var shift = quiet_shift(edit rng, start, waiting: 2, cleaners: 2)
    [first, patient] = rng.sample(shift.to_come(), 2) else panic("three are planned")
    if proposals(shift, first).first() is some(other) { shift.obey(order_to_book(other.moves)) }
    for card in cards(shift, patient) {
      ready = card.done_at else panic("there's time for any chain")
      var played = copy shift
      played.obey(order_to_book(card.moves))
      while played.hospital.booking_of(patient.id) is not none
          and not played.hospital.is_ready(patient.id) {
        played.advance()
      }

      expect played.now == ready
      if ready < time(31) and not shift.hospital.is_making_room(first.id) {
        expect tomorrow.places(played).count(it => it.bed is not none) == card.planned_fit
      }

      played.run_until(time(34))
      made = moves_for(played.log, patient)
      expect made.map(it => it.0) == card.moves
      expect made.last().map(it => it.1) == max(ready, time(31))
      lengths_seen.add(made.size)
      waits_seen.add(ready > time(31))
    }
  }

  expect lengths_seen == Set.of([1, 2, 3, 4]) and waits_seen.size == 2
}

test "someone needs a kept bed just when trying everything finds a chain after one release" {
  set_time_limit(120s)
  var kinds_seen = Set<(Prospect, Bool)>()
  for seed in 0..600 {
    var rng = random.new(seed)
    var shift = quiet_shift(edit rng, time(8), waiting: 2, cleaners: 2)
    for planned in shift.to_come() {
      if rng.choice(proposals(shift, planned)) is some(it) { shift.obey(order_to_book(it.moves)) }
    }

    (patient, beds) = (shift.unplaced()[0], shift.hospital.bed_ids())
    if fewest_displaced(shift.hospital, patient, beds) is some(displaced) {
      expect prospect(shift, patient) == :way_in(displaced)
      continue
    }

    var helpful = List<Move>(), all_released = copy shift
    for kept in shift.hospital.booked.filter(it => it.patient.id >= 102) {
      var released = copy shift
      released.obey(:call_off(kept.patient.id))
      all_released.obey(:call_off(kept.patient.id))
      if fewest_displaced(released.hospital, patient, beds) is not none { helpful.push(kept) }
    }

    could_help = fewest_displaced(all_released.hospital, patient, beds) is not none
    expect releases(shift, patient) == helpful
      and could_releasing_help(shift, patient) == could_help
    expect prospect(shift, patient) == if helpful.is_empty() { :stuck } else { :needs_kept_bed }
    kinds_seen.add((prospect(shift, patient), could_help))
  }

  // It's rare for several releases to be needed, so the next test has that.
  expect kinds_seen.has((:needs_kept_bed, true)) and kinds_seen.has((:stuck, false))
}

test "a man has no way into a bay with two beds kept for women, though releasing both would help" {
  planned = [7, 8].map(id => planned_arrival(woman(id)))
  arrivals = planned + [Arrival { patient: man(9), at: time(8) }]
  var shift = shift_with(hospital_with([], open: [:bay_4]), arrivals: arrivals)
  kept = [admission(woman(7), "4A"), admission(woman(8), "4B")]
  for move in kept { shift.obey(order_to_book([move])) }
  expect prospect(shift, man(9)) == :stuck and could_releasing_help(shift, man(9))
  shift.obey(:call_off(7))
  expect prospect(shift, man(9)) == :needs_kept_bed and releases(shift, man(9)) == kept[1..]
}

test "a card gives a time if its chain would be done by the last minute, and not if it wouldn't" {
  opening = hospital_with([("Iso 1", man(1))], open: [:iso_1, :bay_1])
  infectious = man(9, needs: :isolation)
  var shift = shift_with(opening, arrivals: [Arrival { patient: infectious, at: time(31) }])
  shift.run_until(time(33, 30))
  expect cards(shift, infectious).map(card => card.done_at) == [time(34)]
  shift.advance()
  expect cards(shift, infectious).map(card => card.done_at) == [none]
}

test "the safe cards are those that closing the suspected bay would leave, with a risky one third" {
  people = [("1A", woman(1)), ("2A", woman(2)), ("4A", woman(3)), ("5A", woman(4))]
  is_single_open = each(false, true)
  var opening = hospital_with(people, open: [:bay_1, :bay_2, :bay_3, :bay_4, :bay_5])
  opening.set_closed(:single_1, not is_single_open)
  var shift = shift_with(opening, arrivals: [Arrival { patient: man(9), at: time(8) }], bugs: [
    Bug { room: :bay_3, from: time(8), until: time(12) },
  ])

  offered = proposals(shift, man(9)).map(it => it.moves)
  shift.obey(:close(:bay_3))
  safe = search.propose(shift.hospital, man(9)).map(it => it.moves)
  expect safe.size == 3
  expect offered == if is_single_open { safe } else { safe[..2] + [[admission(man(9), "3A")]] }
}

// Someone comes to a crowded hospital with up to three suspected bays, which some people have left.
fn shift_with_bugs(edit rng: random.Rng) -> Shift {
  bay_count = rng.between(1, 3)
  bays = rng.sample(Room.all.filter(room => room.kind == :bay), bay_count)
  opening = random_hospital(edit rng)
  var shift = shift_with(
    opening,
    arrivals: [Arrival { patient: random_patient(edit rng, 100), at: time(8) }],
    bugs: bays.map(room => Bug { room, from: time(8), until: time(12) }),
  )

  for from, bed in opening.beds {
    patient = bed.occupant() else continue
    if not bays.has(bed.room) or rng.chance(0.6) { continue }
    moves = opening.bed_ids().map(to => Move { patient, from, to, goal: patient.id })
    move = rng.choice(moves.filter(it => shift.hospital.refusal(it) is none)) else continue
    shift.obey(order_to_book([move]))
  }

  shift
}

type Request = admission | transfer | picked_bed

// Whom she asks about, the bed that she picks, and all the beds that would do.
fn ask(shift: Shift, request: Request, edit rng: random.Rng) -> (Patient, BedId?, List<BedId>)? {
  (beds, ids) = (shift.hospital.beds, shift.hospital.bed_ids())
  bed = try rng.choice(beds.filter(it => it.occupant()?.is_settled == false))
  (arrival, inpatient) = (shift.unplaced()[0], try bed.occupant())
  match request {
    :admission => (arrival, none, ids)
    :transfer => (inpatient, none, ids.filter(id => beds[id].room != bed.room))
    :picked_bed => {
      patient = if rng.chance(0.5) { arrival } else { inpatient }
      picked = try rng.choice(ids.filter(id => {
        room = beds[id].room
        beds[id].is_empty() and room.suits(patient) and not shift.hospital.closed.has(room)
      }))

      (patient, picked, [picked])
    }
  }
}

test "the first card only risks a bug if trying everything finds no chain that doesn't" {
  set_time_limit(120s)
  request = each(Request.all)
  var kinds_seen = Set<Text>(), safe_lengths_seen = Set<Int>()
  for seed in 0..3000 {
    var rng = random.new(seed)
    shift = shift_with_bugs(edit rng)
    (patient, to, wanted) = ask(shift, request, edit rng) else continue
    offered =
      cards(shift, patient, to).map(it => (it.moves.size - 1, not it.risky_moves.is_empty()))
    shortest = fewest_displaced(shift.hospital, patient, wanted) else {
      expect offered.is_empty()
      continue
    }

    expect 1 <= offered.size <= 3
    if request == :admission { expect prospect(shift, patient) == :way_in(offered[0].0) }
    risky = offered.filter(((_, is_risky)) => is_risky)
    safe = fewest_displaced(
      shift.hospital,
      patient,
      wanted,
      avoiding: suspicion.current(shift),
    ) else {
      expect offered[0] == (shortest, true)
      expect cards(shift, patient, to).map(it => it.moves)
        == search.propose(shift.hospital, patient, to).map(it => it.moves)
      kinds_seen.add("all are risky")
      continue
    }

    expect offered[0] == (safe, false)
    safe_lengths_seen.add(safe)
    if shortest < safe {
      expect risky == [(shortest, true)] and offered.last() == (shortest, true)
      kinds_seen.add("the last is risky")
    } else {
      expect risky.is_empty()
      kinds_seen.add("none is risky")
    }
  }

  expect kinds_seen.size == 3 and safe_lengths_seen.size == 4
}
