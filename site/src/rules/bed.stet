// One bed, and a move from one bed to another.
import ./patient { Patient, PatientId }
import ./rooms { Room }

pub const ordinary_clean_minutes = 30
pub const deep_clean_minutes = 90

// A bed's position in the hospital's list of beds.
pub type BedId = Size

pub type BedState = clean | dirty(minutes_left: Int) | taken(Patient)

// `place` counts the beds of one room from 0.
pub data Bed { room: Room, place: Size = 0, state: BedState = :clean }

// `from` is none for an admission. `goal` is the patient whom the move's chain is for.
pub data Move { patient: Patient, from: BedId?, to: BedId, goal: PatientId }

// The claims about chains and forecasts go by these two as well as the code, so each has its own.
pub fn Bed.occupant(self) -> Patient? {
  claim every patient: Patient { (result == patient) == (@state == :taken(patient)) }

  if @state is :taken(patient) { patient } else { none }
}

pub fn Bed.is_empty(self) -> Bool {
  claim result == (@state is :clean | :dirty(_))

  @state is not :taken(_)
}

pub fn Bed.cleaning_left(self) -> Int {
  if @state is :dirty(minutes) { minutes } else { 0 }
}

// A bed in a bay is called 2C, for instance, and any other goes by the name of its room.
pub fn Bed.name(self) -> Text {
  number = @room.label.strip_prefix("Bay ") else return @room.label
  "{number}{["A", "B", "C", "D"][@place]}"
}

pub fn clean_minutes_after(patient: Patient) -> Int {
  if patient.needs == :isolation { deep_clean_minutes } else { ordinary_clean_minutes }
}

// What a bed is like once this patient has left it.
pub fn left_by(patient: Patient) -> BedState {
  claim result == :dirty(if patient.needs == :isolation { 90 } else { 30 })

  :dirty(clean_minutes_after(patient))
}

expect Bed { room: :bay_2, place: 2 }.name() == "2C"
expect Bed { room: :iso_3 }.name() == "Iso 3"
