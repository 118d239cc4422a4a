// The phrases that more than one view uses.
import ../rules/clock
import ../rules/patient { Patient }
import ../rules/shift { Shift }

pub fn needs(patient: Patient) -> Text {
  "{patient.specialty?.label else "Any ward"} · {patient.needs.label}"
}

// When someone should be going home, if they should.
pub fn discharge(shift: Shift, patient: Patient) -> Text? {
  expected = try shift.expected_discharge(patient.id)
  time = clock.time_of_day(expected)
  if expected < shift.now {
    "Was expected to leave at {time}"
  } else {
    "Expected to leave at {time}"
  }
}
