// The bugs that are suspected in a shift, their contacts, and which moves could spread them.
import ./events { Entry }
import ./patient { PatientId }
import ./promises
import ./rooms { Room }
import ./script { Bug }
import ./shift { Shift }

// `contacts` are all who have been in the bay since the bug was reported, wherever they are now.
pub data Suspicion { key bay: Room, contacts: List<PatientId> }

pub fn is_contact(suspicions: [Suspicion], patient: PatientId) -> Bool {
  suspicions.any(it => it.contacts.has(patient))
}

// Whether a move goes into a suspected bay, or takes a contact to any bay.
pub fn is_risky(suspicions: [Suspicion], patient: PatientId, to: Room) -> Bool {
  suspicions.any(it => it.bay == to) or (to.kind == :bay and is_contact(suspicions, patient))
}

// One for each bug that has been reported, and whose bay isn't clear yet.
pub fn current(shift: Shift) -> List<Suspicion> {
  claim every id: PatientId {
    every to: Room {
      is_risky(result, id, to) == promises.risks_a_bug(shift, id, to)
    }
  }

  shift.script.bugs
    .filter(bug => is_suspected(shift, bug))
    .map(bug => Suspicion { bay: bug.room, contacts: contacts_of(shift, bug) })
}

pub fn has_bug(shift: Shift, room: Room) -> Bool {
  shift.script.bugs.any(bug => bug.room == room and is_suspected(shift, bug))
}

pub fn has_had_bug(shift: Shift, room: Room) -> Bool {
  shift.script.bugs.any(bug => bug.room == room and report_of(shift, bug) is not none)
}

fn is_suspected(shift: Shift, bug: Bug) -> Bool {
  shift.now < bug.until and report_of(shift, bug) is not none
}

// Where the bug's report is in the log. The time alone can't say what came after it, since a tick's
// moves are made before its bugs are reported.
fn report_of(shift: Shift, bug: Bug) -> Size? {
  shift.log.find(Entry { at: bug.from, event: :bug_found(bug.room) })
}

// Those who are in the bug's bay, and those who have been moved out of it since the report.
fn contacts_of(shift: Shift, bug: Bug) -> List<PatientId> {
  claim every id: PatientId { result.has(id) == promises.has_met(shift, bug, id) }

  report = report_of(shift, bug) else panic("a bug has no contacts until it's reported")
  var contacts = List<PatientId>()
  for bed in shift.hospital.beds {
    if bed.room == bug.room and bed.state is :taken(patient) { contacts.push(patient.id) }
  }

  for entry in shift.log[report..] {
    if entry.event is :moved(move, _)
        and move.from is some(from)
        and shift.hospital.beds[from].room == bug.room {
      contacts.push(move.patient.id)
    }
  }

  contacts
}
