// Finds short chains that get someone into a bed. It works backward: pick a bed, see who's in the
// way, and pick beds for them in turn. Nothing here is trusted, since each chain is checked
// and rehearsed before it's proposed.
import ./bed { BedId, Move, clean_minutes_after }
import ./chain
import ./hospital { Hospital }
import ./patient { Patient }
import ./suspicion { Suspicion }

// How many other people a chain may move. Each of them moves once.
pub const most_displaced = 3

pub const most_proposals = 3

// A chain that has been found, and isn't booked. Its own patient makes the last move.
pub data Proposal { moves: List<Move> }

pub fn Proposal.last(self) -> Move { @moves[@moves.size - 1] }

pub fn Proposal.displaced(self) -> Int { @moves.size - 1 }

// The moves that give a room of their own to someone who needs less.
pub fn Proposal.upgrades(self, hospital: Hospital) -> List<Move> {
  @moves.filter(move => hospital.beds[move.to].room.kind != move.patient.needs)
}

pub fn Proposal.risky_moves(self, hospital: Hospital, suspicions: [Suspicion]) -> List<Move> {
  @moves.filter(
    move => suspicion.is_risky(suspicions, move.patient.id, hospital.beds[move.to].room)
  )
}

// The best few chains for a patient, shortest first. With `to`, they have to end in that bed, and
// with `avoiding`, none of their moves may risk those bugs.
pub fn propose(
  hospital: Hospital,
  patient: Patient,
  to: BedId? = none,
  avoiding: [Suspicion] = [],
) -> List<Proposal> {
  claim every proposal in result { is_fit_to_offer(hospital, patient, to, proposal.moves) }
  claim result.size <= 3
  claim every proposal in result {
    every move in proposal.moves {
      move.to < hospital.beds.size
        and not suspicion.is_risky(avoiding, move.patient.id, hospital.beds[move.to].room)
    }
  }

  var proposals = List<Proposal>()
  for proposal in candidates(hospital, patient, to, avoiding) {
    if proposals.size == most_proposals { break }
    if proposals.any(other => are_alike(hospital, other, proposal)) { continue }
    if proposal.answers(patient, to)
        and chain.can_book(hospital, proposal.moves)
        and proposal.risky_moves(hospital, avoiding).is_empty() {
      proposals.push(proposal)
    }
  }

  proposals
}

// The chain is safe, leaves other chains alone, and moves at most three other people. It's all for
// this patient, and it leaves them in a bed, which is `to` if she picked one.
pub spec fn is_fit_to_offer(
  hospital: Hospital,
  patient: Patient,
  to: BedId?,
  moves: [Move],
) -> Bool {
  last = moves.last() else return false
  chain.is_safe(hospital, moves)
    and chain.respects_holds(hospital, moves)
    and moves.size <= 4
    and (every move in moves { move.goal == patient.id })
    and last.to < hospital.beds.size
    and chain.occupant_after(hospital.beds, moves, last.to) == patient
    and if to is some(picked) { last.to == picked }
}

// Whether it's the chain that was asked for, which a rehearsal can't tell.
fn Proposal.answers(self, patient: Patient, to: BedId?) -> Bool {
  0 <= @displaced() <= most_displaced
    and @moves.all(move => move.goal == patient.id)
    and @last().patient == patient
    and (to is none or to == @last().to)
}

// The shortest chains, and those with one more move, which may spare a single room.
fn candidates(
  hospital: Hospital,
  patient: Patient,
  to: BedId?,
  avoiding: [Suspicion],
) -> List<Proposal> {
  var found = List<Proposal>()
  for displaced in 0..=most_displaced {
    is_last_round = not found.is_empty()
    found.append(chains_of(hospital, patient, to, avoiding, displaced))
    if is_last_round { break }
  }

  found.sorted_by(proposal => {
    cleaning = proposal.moves.sum(move => cleaning_needed(hospital, move.to))
    (proposal.moves.size, proposal.upgrades(hospital).size, cleaning)
  })
}

fn cleaning_needed(hospital: Hospital, bed: BedId) -> Int {
  match hospital.beds[bed].state {
    :clean => 0
    :dirty(minutes) => minutes
    :taken(patient) => clean_minutes_after(patient)
  }
}

// Chains are only worth telling apart if they end in different bays, or different kinds of room.
fn are_alike(hospital: Hospital, a: Proposal, b: Proposal) -> Bool {
  (one, other) = (hospital.beds[a.last().to].room, hospital.beds[b.last().to].room)
  one == other or (one.kind == other.kind and one.kind != :bay and a.moves.size == b.moves.size)
}

type Mover { patient: Patient, from: BedId? }

// A chain in the making. The first of its movers have been given `beds`, and the rest are waiting.
type Draft {
  movers: List<Mover>,
  beds: List<BedId> = [],
  length: Int,
  first_bed: BedId?,
  avoiding: [Suspicion],
}

// The chains that move exactly this many other people.
fn chains_of(
  hospital: Hospital,
  patient: Patient,
  to: BedId?,
  avoiding: [Suspicion],
  displaced: Int,
) -> List<Proposal> {
  if not can_be_moved(hospital, patient) { return [] }
  mover = Mover { patient, from: hospital.bed_of(patient.id) }
  var draft = Draft { movers: [mover], length: displaced + 1, first_bed: to, avoiding }
  var found = List<Proposal>()
  extend(hospital, edit draft, edit found)
  found
}

pub fn can_be_moved(hospital: Hospital, patient: Patient) -> Bool {
  not patient.is_settled and hospital.booking_of(patient.id) is none
}

// Tries each bed for the next mover, and leaves the draft as it found it.
fn extend(hospital: Hospital, edit draft: Draft, edit found: List<Proposal>) {
  mover_count = draft.movers.size
  if draft.beds.size == mover_count {
    if mover_count == draft.length and in_order(hospital, draft) is some(moves) {
      found.push(Proposal { moves })
    }

    return
  }

  mover = copy draft.movers[draft.beds.size]
  for to in 0..hospital.beds.size {
    if not is_worth_trying(hospital, draft, mover, to) { continue }
    for blocker in blockers(hospital, mover.patient, to) {
      if not draft.movers.has(blocker) { draft.movers.push(blocker) }
    }

    if draft.movers.size <= draft.length
        and draft.movers.all(other => can_be_moved(hospital, other.patient)) {
      draft.beds.push(to)
      extend(hospital, edit draft, edit found)
      draft.beds.pop()
    }

    draft.movers.truncate(mover_count)
  }
}

fn is_worth_trying(hospital: Hospital, draft: Draft, mover: Mover, to: BedId) -> Bool {
  bed = hospital.beds[to]
  if draft.beds.is_empty() and draft.first_bed is some(first) {
    if first != to { return false }
  } else if mover.from is some(from) and hospital.beds[from].room == bed.room {
    return false
  }

  if not bed.room.suits(mover.patient) or hospital.closed.has(bed.room) { return false }
  not suspicion.is_risky(draft.avoiding, mover.patient.id, bed.room)
    and not is_detour(hospital, draft, mover, to)
    and not is_spoken_for(hospital, draft, mover.patient, to)
}

// Nobody is turned out of bed for someone who could take their new bed instead, since a shorter
// chain leaves them in peace. But a bay is no use to a contact, and if the chain is for someone who
// is leaving a room, that room is no use to them. So the one who makes way may go there.
fn is_detour(hospital: Hospital, draft: Draft, mover: Mover, to: BedId) -> Bool {
  room = hospital.beds[to].room
  if draft.beds.find_where(bed => mover.from == bed) is some(i) {
    taker = draft.movers[i]
    is_leaving_it = i == 0 and taker.from is some(from) and hospital.beds[from].room == room
    if could_stand_in(taker.patient, mover.patient)
        and not is_leaving_it
        and not suspicion.is_risky(draft.avoiding, taker.patient.id, room) {
      return true
    }
  }

  // Unless the mover is one of those two, it's a detour wherever the occupant would go.
  hospital.beds[to].state is :taken(occupant)
    and could_stand_in(mover.patient, occupant)
    and not (draft.beds.is_empty() and mover.from is not none)
    and not suspicion.is_contact(draft.avoiding, mover.patient.id)
}

// Whether the patient could go wherever the occupant could, bugs aside.
fn could_stand_in(patient: Patient, occupant: Patient) -> Bool {
  patient.sex == occupant.sex
    and (patient.specialty is none or patient.specialty == occupant.specialty)
    and Int(patient.needs) <= Int(occupant.needs)
}

// Whether this chain or a booked one wants the bed, or wants its room for the other sex.
fn is_spoken_for(hospital: Hospital, draft: Draft, patient: Patient, to: BedId) -> Bool {
  for i, bed in draft.beds {
    if clashes(hospital, patient, to, draft.movers[i].patient, bed) { return true }
  }

  hospital.booked.any(move => clashes(hospital, patient, to, move.patient, move.to))
}

fn clashes(hospital: Hospital, one: Patient, to: BedId, other: Patient, other_to: BedId) -> Bool {
  to == other_to
    or (one.sex != other.sex and hospital.beds[to].room == hospital.beds[other_to].room)
}

// Who has to leave first: whoever is in the bed, and anyone of the other sex in its room.
fn blockers(hospital: Hospital, patient: Patient, to: BedId) -> List<Mover> {
  var found = List<Mover>()
  for id, bed in hospital.beds {
    if bed.room != hospital.beds[to].room { continue }
    if bed.state is :taken(other) and (id == to or other.sex != patient.sex) {
      found.push(Mover { patient: other, from: id })
    }
  }

  found
}

// Puts each move after those of the people in its way. It's none if they wait for each other.
fn in_order(hospital: Hospital, draft: Draft) -> List<Move>? {
  goal = draft.movers[0].patient.id
  var left = List.filled_by(draft.beds.size, i => {
    Move { patient: draft.movers[i].patient, from: draft.movers[i].from, to: draft.beds[i], goal }
  })

  var moves = List<Move>()
  while not left.is_empty() {
    next = try left.find_last_where(move => {
      blockers(hospital, move.patient, move.to)
        .all(blocker => moves.any(done => done.from == blocker.from))
    })

    moves.push(left.remove(next))
  }

  moves
}
