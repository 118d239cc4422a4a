// A chain is a list of moves to be made in order, where each bed that's left is cleaned before the
// next person gets into it. This file decides whether a chain is safe, by rehearsing it on a copy
// of the hospital.
import ./bed { Bed, BedId, Move }
import ./hospital { Hospital, mix_sexes, same_building }
import ./patient { Patient }
import ./rooms { meets_needs }

// Who would be in a bed after these moves. It takes no notice of any rule.
pub spec fn occupant_after(beds: [Bed], moves: [Move], id: BedId) -> Patient? {
  require id < beds.size

  last = moves.last() else return beds[id].occupant()
  if last.to == id { return last.patient }
  if last.from == id { return none }
  occupant_after(beds, moves[..moves.size - 1], id)
}

// The next move goes into an empty bed in an open room. It takes someone who's there and awake, or
// admits someone who has no bed.
spec fn can_follow(hospital: Hospital, done: [Move], next: Move) -> Bool {
  next.to < hospital.beds.size
    and occupant_after(hospital.beds, done, next.to) is none
    and not hospital.closed.has(hospital.beds[next.to].room)
    and not next.patient.is_settled
    and match next.from {
      some(from) => {
        from < hospital.beds.size and occupant_after(hospital.beds, done, from) == next.patient
      }
      none => every i in 0..hospital.beds.size {
        occupant_after(hospital.beds, done, i)?.id != next.patient.id
      }
    }
}

// After these moves, everyone's room meets their needs, and nobody shares with the other sex.
spec fn keeps_requirements(beds: [Bed], done: [Move]) -> Bool {
  every i in 0..beds.size {
    if occupant_after(beds, done, i) is some(one) {
      meets_needs(beds[i].room, one) and every j in 0..beds.size {
        if beds[j].room == beds[i].room and occupant_after(beds, done, j) is some(other) {
          other.sex == one.sex
        }
      }
    }
  }
}

// After these moves, everyone who was settled is still in the same bed.
spec fn leaves_sleepers(beds: [Bed], done: [Move]) -> Bool {
  every i in 0..beds.size {
    if beds[i].state is :taken(patient) and patient.is_settled {
      occupant_after(beds, done, i) == patient
    }
  }
}

// What the brief asks of a chain, at every one of its steps.
pub spec fn is_safe(hospital: Hospital, moves: [Move]) -> Bool {
  every step in 0..moves.size {
    can_follow(hospital, moves[..step], moves[step])
      and keeps_requirements(hospital.beds, moves[..step + 1])
      and leaves_sleepers(hospital.beds, moves[..step + 1])
  }
}

// Each move has a patient and a bed that no other move has, whether it's in this chain or booked
// already. Nor is it bound for a bay in which a bed is held for the other sex.
pub spec fn respects_holds(hospital: Hospital, moves: [Move]) -> Bool {
  every step in 0..moves.size {
    (every earlier in 0..step { are_apart(moves[earlier], moves[step]) })
      and every held in hospital.booked {
        are_apart(held, moves[step]) and not mix_sexes(hospital.beds, held, moves[step])
      }
  }
}

spec fn are_apart(one: Move, other: Move) -> Bool {
  one.to != other.to and one.patient.id != other.patient.id
}

// Makes the move as if the cleaners had just been to its bed, so it's only for a copy.
fn make_after_cleaning(edit hospital: Hospital, move: Move) {
  if hospital.beds.get(move.to)?.state is some(:dirty(left)) {
    hospital.scrub(move.to, max(left, 0))
  }

  hospital.make(move)
}

// How the hospital would stand after these moves, if nothing else happened. Nobody else has left.
pub fn outcome(hospital: Hospital, moves: [Move]) -> Hospital {
  claim if succeeds {
    same_building(hospital.beds, result.beds)
      and identical(result.closed, hospital.closed)
      and every i in 0..hospital.beds.size {
        result.beds[i].occupant() == occupant_after(hospital.beds, moves, i)
      }
  }

  // Other chains keep their beds.
  claim if succeeds {
    every held in hospital.booked {
      if is_left_out(held, moves) { result.booked.has(held) }
    }
  }

  var trial = hospital
  for step, move in moves {
    invariant every i in 0..trial.beds.size {
      trial.beds[i].occupant() == occupant_after(hospital.beds, moves[..step], i)
    }

    make_after_cleaning(edit trial, move)
  }

  trial
}

// Holds the bed of every move, or of none if the chain isn't safe or clashes with one that's
// booked.
pub fn book(edit hospital: Hospital, moves: [Move]) {
  claim if succeeds {
    is_safe(old hospital, moves)
      and respects_holds(old hospital, moves)
      and hospital.booked == old hospital.booked + moves
  }

  claim if fails { identical(hospital, old hospital) }
  claim hospital.beds == old hospital.beds and identical(hospital.closed, old hospital.closed)

  var planned = hospital
  for move in moves { planned.hold(move) }
  rehearse(planned, moves)
  hospital = planned
}

pub fn can_book(hospital: Hospital, moves: [Move]) -> Bool {
  claim if result { is_safe(hospital, moves) and respects_holds(hospital, moves) }

  var trial = copy hospital
  book(edit trial, moves) catch _ { return false }
  true
}

// Fails with the reason for the first move that couldn't be made.
fn rehearse(hospital: Hospital, moves: [Move]) {
  claim if succeeds { is_safe(hospital, moves) }
  claim if succeeds {
    every held in hospital.booked {
      if is_left_out(held, moves) {
        every move in moves { not mix_sexes(hospital.beds, held, move) }
      }
    }
  }

  var trial = copy hospital
  for step, move in moves {
    invariant every i in 0..trial.beds.size {
      trial.beds[i].room == hospital.beds[i].room
        and trial.beds[i].occupant() == occupant_after(hospital.beds, moves[..step], i)
    }

    invariant leaves_sleepers(hospital.beds, moves[..step])
    invariant is_safe(hospital, moves[..step])
    invariant every held in hospital.booked {
      if is_left_out(held, moves) {
        trial.booked.has(held)
          and every i in 0..step { not mix_sexes(hospital.beds, held, moves[i]) }
      }
    }

    make_after_cleaning(edit trial, move)
  }
}

pub spec fn is_left_out(held: Move, moves: [Move]) -> Bool {
  every move in moves { move.patient.id != held.patient.id }
}
