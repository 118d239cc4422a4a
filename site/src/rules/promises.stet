// What holds between any moment of a shift and any later one, whatever the manager does. It's all
// for claims to use, so it has its own figures and shares none with the code that it judges.
import ./bed { Bed }
import ./hospital { same_building }
import ./patient { Patient }
import ./shift { Shift }

pub spec fn are_kept(before: Shift, after: Shift) -> Bool {
  (was, now) = (before.hospital.beds, after.hospital.beds)
  identical(after.script, before.script)
    and before.now <= after.now
    and same_building(was, now)
    and every i in 0..was.size { cleaning_takes_time(was[i], now[i], after.now - before.now) }
}

// Unless the same person is in it, a bed has had no more cleaning than there's been time for. So it
// isn't clean, or anyone else's, until 30 minutes after it was left, or 90 after isolation.
pub spec fn cleaning_takes_time(was: Bed, now: Bed, minutes: Int) -> Bool {
  left = if now.state is :dirty(left) { left } else { 0 }
  match was.state {
    :clean => true
    :dirty(owed) => owed - left <= minutes
    :taken(patient) => {
      is_in(patient, now) or (if patient.needs == :isolation { 90 } else { 30 }) - left <= minutes
    }
  }
}

// Whether the patient is in the bed, awake or asleep.
pub spec fn is_in(patient: Patient, bed: Bed) -> Bool {
  bed.state is :taken(other) and other == Patient { ..patient, is_settled: other.is_settled }
}

// What holds from one moment to the next holds over any number of them.
pub proof fn carry_on(first: Shift, second: Shift, third: Shift) {
  require are_kept(first, second), are_kept(second, third)

  about are_kept(first, second), are_kept(second, third)
  claim are_kept(first, third)
}
