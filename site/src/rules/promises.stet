// What a shift promises, whatever its manager does. It's all for claims to use, so it has its own
// figures and shares none with the code that it judges.
import ./bed { Bed, Move }
import ./chain
import ./clock { Minute }
import ./events { Entry }
import ./hospital { Hospital, has_booked_chain, same_building }
import ./patient { Patient, PatientId }
import ./rooms { Room }
import ./script { Bug, Script }
import ./shift { Shift }

// This is 06:00 on Tuesday.
const morning = 30 * 60

// What holds between any moment of a shift and any later one.
pub spec fn are_kept(before: Shift, after: Shift) -> Bool {
  (was, now) = (before.hospital.beds, after.hospital.beds)
  identical(after.script, before.script)
    and before.now <= after.now
    and same_building(was, now)
    and (every i in 0..was.size { cleaning_takes_time(was[i], now[i], after.now - before.now) })
    and sleepers_stay(before, after)
    and nobody_is_lost(before, after)
    and nobody_is_early(before, after)
}

// No planned patient gets into a bed before their time.
spec fn nobody_is_early(before: Shift, after: Shift) -> Bool {
  every id: PatientId {
    if is_to_come(after, id) and has_a_bed(id, after.hospital.beds) {
      has_a_bed(id, before.hospital.beds)
    }
  }
}

pub spec fn is_to_come(shift: Shift, id: PatientId) -> Bool {
  any arrival in shift.script.arrivals {
    arrival.is_planned and arrival.patient.id == id and shift.now < arrival.at
  }
}

// A bed that's kept or held stays so, until the log says that its move was made or its chain was
// called off.
pub spec fn holds_last(before: Shift, after: Shift) -> Bool {
  before.log.size <= after.log.size
    and (every i in 0..before.log.size { after.log[i] == before.log[i] })
    and every move in before.hospital.booked {
      after.hospital.booked.has(move)
        or any i in before.log.size..after.log.size { ends_hold(after.log[i], move) }
    }
}

spec fn ends_hold(entry: Entry, held: Move) -> Bool {
  match entry.event {
    :moved(move, _) => move == held
    :called_off(patient, _) | :released(patient, _) => patient.id == held.goal
    else => false
  }
}

// No more chains are to be cleaned first, and each that was still is, unless it has ended.
pub spec fn clean_first_lasts(before: Hospital, after: Hospital) -> Bool {
  every goal: PatientId {
    after.to_clean_first.has(goal)
      == (before.to_clean_first.has(goal) and has_booked_chain(after.booked, goal))
  }
}

// She has asked for the one chain to be cleaned first, and hasn't asked for the other since.
pub spec fn is_cleaned_first_ahead_of(
  hospital: Hospital,
  one: PatientId,
  other: PatientId,
) -> Bool {
  any i, goal in hospital.to_clean_first {
    goal == one and every j in 0..=i { hospital.to_clean_first[j] != other }
  }
}

// Until 06:00, someone who is settled stays settled in the same bed, unless they go home.
spec fn sleepers_stay(before: Shift, after: Shift) -> Bool {
  every i, bed in before.hospital.beds {
    if bed.state is :taken(patient) and patient.is_settled and after.now < morning {
      after.hospital.beds.get(i) == bed or has_gone_home(after.script, patient.id, after.now)
    }
  }
}

// At 06:00, nobody is settled any longer.
pub spec fn is_awake_by_morning(shift: Shift) -> Bool {
  shift.now != morning or every bed in shift.hospital.beds {
    if bed.state is :taken(patient) { not patient.is_settled }
  }
}

// Until they've gone home, whoever has a bed keeps one, and nobody leaves the queue without one.
spec fn nobody_is_lost(before: Shift, after: Shift) -> Bool {
  (every bed in before.hospital.beds {
    if bed.state is :taken(patient) { is_looked_after(after, patient.id) }
  })
    and every arrival in before.waiting {
      after.waiting.has(arrival) or is_looked_after(after, arrival.patient.id)
    }
}

spec fn is_looked_after(shift: Shift, id: PatientId) -> Bool {
  has_a_bed(id, shift.hospital.beds) or has_gone_home(shift.script, id, shift.now)
}

// It goes by when they really leave, and not by when they were expected to.
pub spec fn has_gone_home(script: Script, id: PatientId, now: Minute) -> Bool {
  any departure in script.departures { departure.patient == id and departure.actual <= now }
}

pub spec fn has_a_bed(id: PatientId, beds: [Bed]) -> Bool {
  any bed in beds { bed.state is :taken(patient) and patient.id == id }
}

// Unless the same person is in it, a bed has had no more cleaning than there's been time for. So it
// isn't clean, or anyone else's, until 30 minutes after it was left, or 90 after isolation.
pub spec fn cleaning_takes_time(was: Bed, now: Bed, minutes: Int) -> Bool {
  left = if now.state is :dirty(left) { left } else { 0 }
  match was.state {
    :clean => true
    :dirty(owed) => owed - left <= minutes
    :taken(patient) => {
      is_in(patient, now) or (if patient.needs == :isolation { 90 } else { 30 }) - left <= minutes
    }
  }
}

// Whether the patient is in the bed, awake or asleep.
spec fn is_in(patient: Patient, bed: Bed) -> Bool {
  bed.state is :taken(other) and is_same_person(other, patient)
}

// Everyone in a bed or bound for one has the sex and the needs that they came with.
pub spec fn are_as_they_came(script: Script, hospital: Hospital) -> Bool {
  (every bed in hospital.beds {
    if bed.state is :taken(patient) { came_as(script, patient) }
  }) and every move in hospital.booked { came_as(script, move.patient) }
}

pub spec fn came_as(script: Script, patient: Patient) -> Bool {
  (any bed in script.opening.beds { is_in(patient, bed) })
    or (any move in script.opening.booked { is_same_person(move.patient, patient) })
    or any arrival in script.arrivals { is_same_person(arrival.patient, patient) }
}

spec fn is_same_person(one: Patient, other: Patient) -> Bool {
  one == Patient { ..other, is_settled: one.is_settled }
}

// Nothing more has been booked, and anyone who is new to a bed had it held for them, in an open
// room.
pub spec fn only_booked_moves(before: Hospital, after: Hospital) -> Bool {
  only_these_moves(before, after, before.booked)
}

// The chain was safe. It has been added to what was booked, or carried out, and nothing else has.
pub spec fn was_booked(before: Hospital, after: Hospital, moves: [Move]) -> Bool {
  chain.is_safe(before, moves)
    and chain.respects_holds(before, moves)
    and only_these_moves(before, after, before.booked + moves)
    and are_held_or_made(before.booked + moves, after)
}

pub spec fn are_held_or_made(moves: [Move], hospital: Hospital) -> Bool {
  every move in moves {
    hospital.booked.has(move) or hospital.beds.get(move.to)?.state == :taken(move.patient)
  }
}

spec fn only_these_moves(before: Hospital, after: Hospital, moves: [Move]) -> Bool {
  same_building(before.beds, after.beds)
    and (every move in after.booked { moves.has(move) })
    and every i, bed in after.beds {
      if bed.state is :taken(patient) and not is_in(patient, before.beds[i]) {
        not before.closed.has(bed.room)
          and any move in moves { move.to == i and is_same_person(move.patient, patient) }
      }
    }
}

// Their move would go into a suspected bay, or take a contact to a bed in any bay.
pub spec fn risks_a_bug(shift: Shift, id: PatientId, to: Room) -> Bool {
  any bug in shift.script.bugs {
    is_suspected(shift, bug) and (to == bug.room or (to.kind == :bay and has_met(shift, bug, id)))
  }
}

// Until its bay is clear, a bug stays suspected, and keeps each contact who hasn't gone home.
pub spec fn contacts_stay(before: Shift, after: Shift) -> Bool {
  every bug in before.script.bugs {
    if is_suspected(before, bug) and after.now < bug.until {
      is_suspected(after, bug) and every id: PatientId {
        if has_met(before, bug, id) {
          has_met(after, bug, id) or has_gone_home(after.script, id, after.now)
        }
      }
    }
  }
}

// The bug has been reported, and its bay isn't clear yet.
pub spec fn is_suspected(shift: Shift, bug: Bug) -> Bool {
  shift.now < bug.until and any entry in shift.log { is_report(entry, bug) }
}

// They're in the bug's bay, or have been moved out of it since the report.
pub spec fn has_met(shift: Shift, bug: Bug, id: PatientId) -> Bool {
  (any bed in shift.hospital.beds { bed.room == bug.room and bed.occupant()?.id == id })
    or any i, entry in shift.log {
      entry.event is :moved(move, _)
        and move.patient.id == id
        and move.from is some(from)
        and shift.hospital.beds.get(from)?.room == bug.room
        and any earlier in 0..i { is_report(shift.log[earlier], bug) }
    }
}

spec fn is_report(entry: Entry, bug: Bug) -> Bool {
  entry.at == bug.from and entry.event == :bug_found(bug.room)
}

// What holds from one moment to the next holds over any number of them.
pub proof fn carry_on(first: Shift, second: Shift, third: Shift) {
  require are_kept(first, second), are_kept(second, third)

  about are_kept(first, second), are_kept(second, third)
  claim are_kept(first, third)
}
