// When the clock stops for the manager. Running it, skipping ahead and the autopilot all go by
// this.
import ./search
import ./shift { Shift }

// Moves the clock on by a tick, and returns whether it should stop there.
pub fn tick(edit shift: Shift) -> Bool {
  claim shift.now == if old shift.now < 34 * 60 { old shift.now + 5 } else { old shift.now }

  // Whatever the cause, it never runs on once someone who had no way in has one.
  claim every patient in (old shift).unplaced() {
    result
      or search.propose(shift.hospital, patient).is_empty()
      or not search.propose((old shift).hospital, patient).is_empty()
  }

  stuck = shift.unplaced().filter(patient => search.propose(shift.hospital, patient).is_empty())
  shift.advance()
  shift.needs_attention()
    or shift.is_over()
    or stuck.any(patient => not search.propose(shift.hospital, patient).is_empty())
}

// Runs the clock until it next stops.
pub fn skip(edit shift: Shift) {
  loop {
    if tick(edit shift) { return }
  }
}
