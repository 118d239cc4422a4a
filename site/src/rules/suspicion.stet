// A suspected bug, and which moves could spread it.
import ./patient { PatientId }
import ./rooms { Room }

// `contacts` are all who have been in the bay since the bug was reported, wherever they are now.
pub data Suspicion { key bay: Room, contacts: List<PatientId> }

pub fn is_contact(suspicions: [Suspicion], patient: PatientId) -> Bool {
  suspicions.any(it => it.contacts.has(patient))
}

// Whether a move goes into a suspected bay, or takes a contact to any bay.
pub fn is_risky(suspicions: [Suspicion], patient: PatientId, to: Room) -> Bool {
  suspicions.any(it => it.bay == to) or (to.kind == :bay and is_contact(suspicions, patient))
}
