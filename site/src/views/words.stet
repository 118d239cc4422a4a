// The phrases that more than one view uses.
import ../rules/bed { BedId }
import ../rules/clock { Minute }
import ../rules/patient { Patient }
import ../rules/shift { Shift }

pub fn needs(patient: Patient) -> Text {
  "{patient.specialty?.label else "Any ward"} · {patient.needs.label}"
}

// When someone should be going home, if they should.
pub fn discharge(shift: Shift, patient: Patient) -> Text? {
  expected = try shift.expected_discharge(patient.id)
  time = clock.time_of_day(expected)
  if expected < shift.now {
    "Was expected to leave at {time}"
  } else {
    "Expected to leave at {time}"
  }
}

pub fn bed_name(shift: Shift, id: BedId) -> Text { shift.hospital.beds[id].name() }

pub fn chain_length(displaced: Int) -> Text {
  if displaced == 0 { "Straight in" } else { "Move {displaced.with_noun("other", "others")}" }
}

pub fn done_at(shift: Shift, time: Minute?) -> Text {
  at = time else return "Not this shift"
  if at == shift.now { "In bed at once" } else { "In bed at {clock.time_of_day(at)}" }
}
