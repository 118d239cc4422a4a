// A slow, plain search, for tests to compare the real one with.
import ./bed { BedId, Move }
import ./chain
import ./hospital { Hospital }
import ./patient { Patient }
import ./suspicion { Suspicion }

fn can_enter(hospital: Hospital, patient: Patient, to: BedId, avoiding: [Suspicion]) -> Bool {
  hospital.obstacle(patient, to) is none | some(:not_cleaned)
    and not suspicion.is_risky(avoiding, patient.id, hospital.beds[to].room)
}

// Tries every move by everyone else who hasn't moved or been booked, with none of the search's
// shortcuts, to get the seeker into one of the wanted beds.
fn has_way_in(
  hospital: Hospital,
  seeker: Patient,
  wanted: [BedId],
  avoiding: [Suspicion],
  moved: [Move],
  more: Int,
) -> Bool {
  if wanted.any(to => can_enter(hospital, seeker, to, avoiding)) { return true }
  if more == 0 { return false }
  empty = hospital.bed_ids().filter(id => hospital.beds[id].is_empty())
  for from, bed in hospital.beds {
    patient = bed.occupant() else continue
    if patient == seeker or moved.any(move => move.patient.id == patient.id) { continue }
    if hospital.booking_of(patient.id) is not none { continue }
    for to in empty {
      if not can_enter(hospital, patient, to, avoiding) { continue }
      move = Move { patient, from, to, goal: seeker.id }
      next = chain.outcome(hospital, [move]) catch _ { continue }
      if has_way_in(next, seeker, wanted, avoiding, moved + [move], more - 1) { return true }
    }
  }

  false
}

pub fn fewest_displaced(
  hospital: Hospital,
  seeker: Patient,
  wanted: [BedId],
  avoiding: [Suspicion] = [],
) -> Int? {
  [0, 1, 2, 3].first_where(more => has_way_in(hospital, seeker, wanted, avoiding, [], more))
}
