// The building: which rooms it has, and whom each of them suits.
import ./patient { Patient, Privacy, Ward }

pub table Room | ward: Ward | kind: Privacy | label: Str | bed_count: Int {
  bay_1        | :medical   | :bay          | "Bay 1"    | 4
  bay_2        | :medical   | :bay          | "Bay 2"    | 4
  single_1     | :medical   | :single       | "Single 1" | 1
  iso_1        | :medical   | :isolation    | "Iso 1"    | 1
  bay_3        | :surgical  | :bay          | "Bay 3"    | 4
  bay_4        | :surgical  | :bay          | "Bay 4"    | 2
  bay_5        | :surgical  | :bay          | "Bay 5"    | 2
  single_2     | :surgical  | :single       | "Single 2" | 1
  iso_2        | :surgical  | :isolation    | "Iso 2"    | 1
  bay_6        | :cardiac   | :bay          | "Bay 6"    | 2
  bay_7        | :cardiac   | :bay          | "Bay 7"    | 2
  bay_8        | :cardiac   | :bay          | "Bay 8"    | 4
  single_3     | :cardiac   | :single       | "Single 3" | 1
  iso_3        | :cardiac   | :isolation    | "Iso 3"    | 1
}

pub table is_private_enough(kind: Privacy, needs: Privacy) -> Bool {
  :isolation | _               => true
  :single    | :single or :bay => true
  :bay       | :bay            => true
  _          | _               => false
}

pub fn Room.has_specialty_for(self, patient: Patient) -> Bool {
  patient.specialty is none or patient.specialty == @ward
}

// Whether the room would do for the patient, if they had it to themselves.
pub fn Room.suits(self, patient: Patient) -> Bool {
  claim result == meets_needs(self, patient)

  @has_specialty_for(patient) and is_private_enough(@kind, patient.needs)
}

// This says the same as `suits` in the brief's terms, and it's what the claims go by.
pub spec fn meets_needs(room: Room, patient: Patient) -> Bool {
  (if patient.specialty is some(ward) { room.ward == ward })
    and (if patient.needs == :isolation { room.kind == :isolation })
    and (if patient.needs == :single { room.kind != :bay })
}

test "every ward has ten beds, and only bays are shared" {
  for ward in Ward.all {
    expect Room.all.filter(room => room.ward == ward).sum(room => room.bed_count) == 10
  }

  expect Room.all.all(room => (room.bed_count > 1) == (room.kind == :bay))
}
