// The phrases that more than one view uses.
import ../rules/bed { BedId }
import ../rules/clock { Minute }
import ../rules/hospital { Refusal }
import ../rules/patient { Patient, PatientId }
import ../rules/shift { Shift }

pub fn needs(patient: Patient) -> Text {
  "{patient.specialty?.label else "Any ward"} · {patient.needs.label}"
}

// When someone should be going home, if they should.
pub fn discharge(shift: Shift, patient: Patient) -> Text? {
  due = try shift.expected_discharge(patient.id)
  time = clock.time_of_day(due.expected)
  if due.is_late { "Was expected to leave at {time}" } else { "Expected to leave at {time}" }
}

pub fn bed_name(shift: Shift, id: BedId) -> Text { shift.hospital.beds[id].name() }

pub fn chain_length(displaced: Int) -> Text {
  if displaced == 0 { "Straight in" } else { "Move {displaced.with_noun("other", "others")}" }
}

// A bed is held for a move today, and kept for someone who is still to come. The columns word the
// panel, a bed's tip, its tag on the plan, a chain's last step, and the chain's time.
pub table Hold | word: Str | tip: Str   | tag: Str   | step: Str  | done: Str   | done_now: Str {
  held         | "held"    | "Held for" | "for"      | "admit to" | "In bed at" | "In bed at once"
  kept         | "kept"    | "Kept for" | "kept for" | "keep"     | "Ready at"  | "Ready now"
}

pub fn hold_for(shift: Shift, patient: PatientId) -> Hold {
  if shift.is_to_come(patient) { :kept } else { :held }
}

// When the chain for this patient will be done, or for a chain for tomorrow, when it will be ready.
pub fn done_at(shift: Shift, goal: PatientId, time: Minute?) -> Text {
  at = time else return "Not this shift"
  hold = hold_for(shift, goal)
  if at == shift.now { hold.done_now } else { "{hold.done} {clock.time_of_day(at)}" }
}

// Why a bed won't do for the patient, in few enough words to write on it.
pub fn obstacle(reason: Refusal, patient: Patient) -> Str {
  match reason {
    :wrong_ward => "Wrong ward"
    :not_private_enough => if patient.needs == :isolation { "Not isolated" } else { "Shared" }
    :other_sex => if patient.sex == :female { "Men's bay" } else { "Women's bay" }
    :closed => "Closed"
    :held => "Held"
    :occupied | :not_cleaned | :settled | :already_booked | :not_there | :no_such_bed => "Not ready"
  }
}
