// What the cleaners and the porters do as time passes.
import ./bed { Bed, BedId, Move }
import ./clock { Minute }
import ./hospital { Hospital }
import ./patient { PatientId }

pub type Headcount = Int where 1 <= it

// How many cleaners are on duty.
pub data Rota { by_day: Headcount, by_night: Headcount }

pub fn Rota.on_duty(self, now: Minute) -> Headcount {
  if clock.is_night(now) { @by_night } else { @by_day }
}

// The beds that have a cleaner. They drop other work for a held bed, in the order of booking, and
// otherwise take whichever is nearest to done.
pub fn being_cleaned(hospital: Hospital, cleaners: Headcount) -> List<BedId> {
  claim result.size <= cleaners

  var dirty = hospital.bed_ids().filter(id => hospital.beds[id].state is :dirty(_))
  dirty.sort_by(id => {
    turn = hospital.booked.find_where(move => move.to == id) else hospital.booked.size
    (turn, hospital.beds[id].cleaning_left())
  })

  dirty.truncate(cleaners)
  dirty
}

pub fn clean_for_a_tick(edit hospital: Hospital, cleaners: Headcount) {
  for id in being_cleaned(hospital, cleaners) { hospital.scrub(id, clock.tick) }
}

// Makes each booked move whose turn has come and whose bed is clean, and returns those moves.
pub fn make_ready_moves(edit hospital: Hospital) -> List<Move> {
  // Whatever was booked, nobody is taken out of bed once settled, or put in a bed that's dirty.
  claim leaves_alone(old hospital.beds, hospital.beds)

  var made = List<Move>(), stalled = Set<PatientId>()
  for move in copy hospital.booked {
    if stalled.has(move.goal) { continue }
    hospital.make(move) catch _ {
      stalled.add(move.goal)
      continue
    }

    made.push(move)
  }

  made
}

spec fn leaves_alone(before: [Bed], after: [Bed]) -> Bool {
  after.size == before.size and every i in 0..before.size {
    is_off_limits = match before[i].state {
      :taken(patient) => patient.is_settled
      :dirty(_) => true
      :clean => false
    }

    if is_off_limits { after[i] == before[i] }
  }
}

// When this patient's booked chain will be done if nothing else happens. It's none if the shift
// ends first.
pub fn finish_time(take hospital: Hospital, rota: Rota, now: Minute, goal: PatientId) -> Minute? {
  for at in now..=clock.shift_end by clock.tick {
    _ = make_ready_moves(edit hospital)
    if hospital.booking_of(goal) is none { return at }
    clean_for_a_tick(edit hospital, rota.on_duty(at))
  }

  none
}
