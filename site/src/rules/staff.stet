// What the cleaners and the porters do as time passes.
import ./bed { Bed, BedId, Move }
import ./clock { Minute }
import ./hospital { Hospital, same_building }
import ./patient { Patient, PatientId }
import ./promises
import ./script { Arrival, still_to_come }

pub type Headcount = Int where 1 <= it

// How many cleaners are on duty.
pub data Rota { by_day: Headcount, by_night: Headcount }

pub fn Rota.on_duty(self, now: Minute) -> Headcount {
  if clock.is_night(now) { @by_night } else { @by_day }
}

// The beds that have a cleaner. They drop other work for a held bed, taking the chains that are
// `to_clean_first` and then the rest in the order of booking, and otherwise take whichever is
// nearest to done. The chains for those who are still `to_come` go behind all the other chains,
// even if they're to be cleaned first.
pub fn being_cleaned(hospital: Hospital, cleaners: Headcount, to_come: [Patient]) -> List<BedId> {
  // Each has a dirty bed of their own, and none is idle while one is left.
  claim result.size <= cleaners
  claim if result.size < cleaners {
    every id, bed in hospital.beds {
      if bed.state is :dirty(_) { result.has(id) }
    }
  }

  claim every id in result {
    id < hospital.beds.size and hospital.beds[id].state is :dirty(_)
  }

  claim every i in 0..result.size {
    every j in 0..i { result[i] != result[j] }
  }

  // No bed that can wait has a cleaner while a dirty one that can't is without.
  claim every id in result {
    every other, bed in hospital.beds {
      if can_wait(hospital, id, to_come)
          and not can_wait(hospital, other, to_come)
          and bed.state is :dirty(_) {
        result.has(other)
      }
    }
  }

  // Short of that, they go by the rank of the chain that holds the bed.
  claim every id in result {
    every other, bed in hospital.beds {
      if rank(hospital, other) < rank(hospital, id)
          and (can_wait(hospital, id, to_come) or not can_wait(hospital, other, to_come))
          and bed.state is :dirty(_) {
        result.has(other)
      }
    }
  }

  var dirty = hospital.bed_ids().filter(id => hospital.beds[id].state is :dirty(_))
  dirty.sort_by(id => {
    turn = hospital.booked.find_where(move => move.to == id) else hospital.booked.size
    (can_wait(hospital, id, to_come), rank(hospital, id), turn, hospital.beds[id].cleaning_left())
  })

  dirty.truncate(cleaners)
  dirty
}

// Whether the bed isn't held, or is held by a chain for tomorrow.
fn can_wait(hospital: Hospital, bed: BedId, to_come: [Patient]) -> Bool {
  hospital.booked.all(move => move.to != bed or to_come.any(it => it.id == move.goal))
}

// How many of the chains to clean first go before this bed. That's all, unless it's held by one.
fn rank(hospital: Hospital, bed: BedId) -> Size {
  claim every move in hospital.booked {
    if move.to == bed {
      result == (hospital.to_clean_first.find(move.goal) else hospital.to_clean_first.size)
    }
  }

  move = hospital.booking_for(bed) else return hospital.to_clean_first.size
  hospital.to_clean_first.find(move.goal) else hospital.to_clean_first.size
}

pub fn clean_for_a_tick(edit hospital: Hospital, cleaners: Headcount, to_come: [Patient]) {
  // Each cleaner does five minutes' work on one bed, and nothing else changes.
  claim hospital.booked == old hospital.booked and identical(hospital.closed, old hospital.closed)
  claim is_scrubbed(
    old hospital.beds,
    hospital.beds,
    being_cleaned(old hospital, cleaners, to_come),
  )

  for id in being_cleaned(hospital, cleaners, to_come) { hospital.scrub(id, clock.tick) }
}

spec fn is_scrubbed(before: [Bed], after: [Bed], ids: [BedId]) -> Bool {
  same_building(before, after) and every i in 0..before.size {
    after[i].state == match before[i].state {
      :dirty(left) if ids.has(i) => if left <= 5 { :clean } else { :dirty(left - 5) }
      else => before[i].state
    }
  }
}

// Makes each booked move whose turn has come and whose bed is clean, and returns those moves.
// The bed of someone who is still `to_come` stays held for them.
pub fn make_ready_moves(edit hospital: Hospital, to_come: [Patient]) -> List<Move> {
  // Whatever was booked, nobody is taken out of bed once settled, or put in a bed that's dirty.
  claim leaves_alone(old hospital.beds, hospital.beds)
  claim promises.only_booked_moves(old hospital, hospital)
  claim promises.clean_first_lasts(old hospital, hospital)
  claim promises.are_held_or_made(old hospital.booked, hospital)
  claim identical(hospital.closed, old hospital.closed)

  // Each bed that's left has all its cleaning to come, and nobody is left without one.
  claim every i in 0..hospital.beds.size {
    promises.cleaning_takes_time((old hospital.beds)[i], hospital.beds[i], 0)
  }

  claim every bed in old hospital.beds {
    if bed.state is :taken(patient) { promises.has_a_bed(patient.id, hospital.beds) }
  }

  claim every move in result { promises.has_a_bed(move.patient.id, hospital.beds) }

  // Nobody is let in before they've come, and a hold only ends with its patient in the bed.
  claim every patient in to_come {
    if promises.has_a_bed(patient.id, hospital.beds) {
      promises.has_a_bed(patient.id, old hospital.beds)
    }
  }

  claim every move in old hospital.booked { hospital.booked.has(move) or result.has(move) }
  claim every move in result { hospital.beds.get(move.to)?.state == :taken(move.patient) }

  // No move out of a bed goes unreported.
  claim every i, bed in old hospital.beds {
    if bed.state is :taken(patient) and hospital.beds[i] != bed {
      any move in result { move.from == i and move.patient == patient }
    }
  }

  var made = List<Move>(), stalled = Set<PatientId>()
  for step, move in copy hospital.booked {
    invariant every done in made {
      (old hospital.booked)[..step].has(done)
        and hospital.beds.get(done.to)?.state == :taken(done.patient)
    }

    if stalled.has(move.goal) or to_come.any(it => it.id == move.patient.id) { continue }
    hospital.make(move) catch reason {
      if reason != :not_cleaned { panic("a booked chain only ever waits for a clean") }
      stalled.add(move.goal)
      continue
    }

    made.push(move)
  }

  made
}

spec fn leaves_alone(before: [Bed], after: [Bed]) -> Bool {
  after.size == before.size and every i in 0..before.size {
    is_off_limits = match before[i].state {
      :taken(patient) => patient.is_settled
      :dirty(_) => true
      :clean => false
    }

    if is_off_limits { after[i] == before[i] }
  }
}

// When this patient's booked chain will be done if nothing else happens, or be ready if they won't
// have come by then. It's none if the shift ends first.
pub fn finish_time(
  take hospital: Hospital,
  rota: Rota,
  now: Minute,
  goal: PatientId,
  arrivals: [Arrival],
) -> Minute? {
  for at in now..=clock.shift_end by clock.tick {
    to_come = still_to_come(arrivals, at)
    _ = make_ready_moves(edit hospital, to_come)
    if hospital.booking_of(goal) is none or hospital.is_ready(goal) { return at }
    clean_for_a_tick(edit hospital, rota.on_duty(at), to_come)
  }

  none
}
