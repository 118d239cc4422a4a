// The made-up people who need beds. A Patient says nothing about going home, so no code that looks
// for a bed can count on a discharge.

pub table Sex | letter: Str | plural: Str {
  female      | "W"         | "women"
  male        | "M"         | "men"
}

pub table Ward | label: Str {
  medical      | "Medical"
  surgical     | "Surgical"
  cardiac      | "Cardiac"
}

// A kind of room. For a patient, it's the least private kind that will do.
pub table Privacy | label: Str {
  bay             | "Same-sex bay"
  single          | "Single room"
  isolation       | "Isolation room"
}

pub type PatientId = Int where 1 <= it

pub data Patient {
  key id: PatientId,
  sex: Sex,
  // Someone who needs no specialty can sleep on any ward.
  specialty: Ward? = none,
  needs: Privacy = :bay,
  is_settled: Bool = false,
}

// What's written on the patient's token, such as W12.
pub fn Patient.name(self) -> Text { "{@sex.letter}{@id}" }

expect Patient { id: 12, sex: :female }.name() == "W12"
