// The things that a shift records as they happen.
import ./bed { BedId, Move }
import ./clock { Minute }
import ./patient { Patient }
import ./rooms { Room }

// Why a chain was called off.
pub type Cause = asked | went_home(Patient) | settled(Patient) | closed(Room)

pub type Event =
  | arrived(Patient)
  | booked(Patient, to: BedId)
  | kept(Patient, bed: BedId)
  | released(Patient, bed: BedId)
  | asked_clean_first(Patient)
  // A move is risky if it could spread a suspected bug.
  | moved(Move, is_risky: Bool)
  | called_off(Patient, Cause)
  | went_home(Patient, from: BedId)
  | settled(Patient)
  | closed(Room)
  | reopened(Room)
  | bug_found(Room)
  | bug_cleared(Room)
  | last_call
  | night_fell
  | morning_came

pub data Entry { at: Minute, event: Event }
