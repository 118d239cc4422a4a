// Who is in which bed. Other files can only change a Hospital through the functions here, and each
// of those is proved to keep the claims on the type.
import ./bed { Bed, BedId, Move, left_by }
import ./patient { Patient, PatientId, Sex }
import ./rooms { Room, is_private_enough, meets_needs }

// Why a move can't be made.
pub type Refusal =
  | no_such_bed
  | not_there
  | settled
  | wrong_ward
  | not_private_enough
  | closed
  | other_sex
  | occupied
  | held
  | already_booked
  | not_cleaned

pub type Hospital {
  pub readonly beds: List<Bed>,
  pub readonly closed: Set<Room> = Set(),
  // The moves that have been agreed and not yet made, in order. Each one holds its bed.
  pub readonly booked: List<Move> = [],
  // The goals of the chains whose beds she wants cleaned first, starting with her latest request.
  pub readonly to_clean_first: List<PatientId> = [],
}
  // Everyone has the specialty and the privacy that they need.
  claim every bed in @beds {
    if bed.state is :taken(patient) { meets_needs(bed.room, patient) }
  }
  // Nobody has two beds, and no room has both women and men.
  claim every i in 0..@beds.size {
    every j in 0..@beds.size { i == j or can_coexist(@beds[i], @beds[j]) }
  }
  // No bed is held for two people, and nobody has two beds held.
  claim every i in 0..@booked.size {
    every j in 0..i {
      @booked[i].to != @booked[j].to and @booked[i].patient.id != @booked[j].patient.id
    }
  }
  // Every bed that's held exists.
  claim every move in @booked { move.to < @beds.size }
  // A chain loses its place once it's done or called off, so no later one can inherit it.
  claim every goal in @to_clean_first { has_booked_chain(@booked, goal) }
  // Only a bay has more than one bed, so nobody shares a single room or an isolation room.
  claim every i in 0..@beds.size {
    every j in 0..i { @beds[i].room != @beds[j].room or @beds[i].room.kind == :bay }
  }
  // A dirty bed always has some cleaning left.
  claim every bed in @beds {
    if bed.state is :dirty(minutes) { minutes > 0 }
  }
  // No bed is added, taken away or wheeled to another room.
  claim every method { same_building(old @beds, @beds) }
  // Nothing opens or closes a room as a side effect.
  claim every method except [set_closed] { identical(@closed, old @closed) }

pub spec fn same_building(before: [Bed], after: [Bed]) -> Bool {
  after.size == before.size and every i in 0..before.size {
    after[i].room == before[i].room and after[i].place == before[i].place
  }
}

pub spec fn has_booked_chain(booked: [Move], goal: PatientId) -> Bool {
  any move in booked { move.patient.id == goal and move.goal == goal }
}

spec fn can_coexist(a: Bed, b: Bed) -> Bool {
  if a.state is :taken(one) and b.state is :taken(other) {
    one.id != other.id and (a.room != b.room or one.sex == other.sex)
  } else {
    true
  }
}

// The hospital with every bed empty and clean.
pub fn Hospital.new() -> Hospital {
  var beds = List<Bed>()
  for room in Room.all {
    for place in 0..room.bed_count { beds.push(Bed { room, place }) }
  }

  Hospital { beds }
}

pub fn Hospital.bed_ids(self) -> List<BedId> { List.filled_by(@beds.size, id => id) }

// The sex of those who are in the room, or else of those who have a bed held there.
pub fn Hospital.sex_of(self, room: Room) -> Sex? {
  for bed in @beds {
    if bed.room == room and bed.state is :taken(patient) { return patient.sex }
  }

  @booked.first_where(move => @beds.get(move.to)?.room == room)?.patient.sex
}

pub fn Hospital.bed_of(self, id: PatientId) -> BedId? {
  @beds.find_where(bed => bed.state is :taken(patient) and patient.id == id)
}

pub fn Hospital.booking_of(self, id: PatientId) -> Move? {
  @booked.first_where(move => move.patient.id == id)
}

pub fn Hospital.booking_for(self, bed: BedId) -> Move? {
  @booked.first_where(move => move.to == bed)
}

// The last move of the chain for this patient. One who only makes way for another has none.
pub fn Hospital.last_move_for(self, goal: PatientId) -> Move? {
  @booked.first_where(move => move.patient.id == goal and move.goal == goal)
}

// What's left of each booked chain, by the patient that it's for.
pub fn Hospital.booked_chains(self) -> Map<PatientId, List<Move>> {
  var chains = Map<PatientId, List<Move>>()
  for move in @booked { chains.get_or_insert(move.goal, []).push(move) }
  chains
}

// Whether the chain for this patient has yet to move anyone else.
pub fn Hospital.is_making_room(self, goal: PatientId) -> Bool {
  @booked.any(move => move.goal == goal and move.patient.id != goal)
}

// Whether the chain for this patient has made its other moves, and its last bed is clean.
pub fn Hospital.is_ready(self, goal: PatientId) -> Bool {
  last = @booking_of(goal) else return false
  not @is_making_room(goal) and @beds[last.to].state == :clean
}

// The chains that have work left. One that's ready only waits for its patient to come.
pub fn Hospital.under_way(self) -> Map<PatientId, List<Move>> {
  var chains = @booked_chains()
  chains.retain((goal, _) => not @is_ready(goal))
  chains
}

// Whether anyone of the other sex is in the room, or has a bed held there.
fn Hospital.has_other_sex(self, room: Room, patient: Patient) -> Bool {
  @beds.any(bed => bed.room == room and bed.state is :taken(other) and other.sex != patient.sex)
    or @booked.any(move => move.patient.sex != patient.sex and @beds.get(move.to)?.room == room)
}

// Why the patient can't get into this bed right now, with the most lasting reason first.
pub fn Hospital.obstacle(self, patient: Patient, to: BedId) -> Refusal? {
  bed = @beds.get(to) else return :no_such_bed
  if not bed.room.has_specialty_for(patient) { return :wrong_ward }
  if not is_private_enough(bed.room.kind, patient.needs) { return :not_private_enough }
  if @closed.has(bed.room) { return :closed }
  if @booked.any(move => move.to == to and move.patient.id != patient.id) { return :held }
  if @has_other_sex(bed.room, patient) { return :other_sex }
  match bed.state {
    :taken(_) => :occupied
    :dirty(_) => :not_cleaned
    :clean => none
  }
}

pub fn Hospital.refusal(self, move: Move) -> Refusal? {
  is_there = match move.from {
    some(from) => @beds.get(from)?.state == :taken(move.patient)
    none => @bed_of(move.patient.id) is none
  }

  if not is_there { return :not_there }
  if move.patient.is_settled { return :settled }
  @obstacle(move.patient, move.to)
}

// The only way into a bed, whether from another or from the waiting list.
pub fn Hospital.make(edit self, move: Move) {
  claim if fails { identical(self, old self) }

  // A move that breaks no rule is never refused.
  claim if (old self).can_set_off(move) and (old self).can_take(move.patient, move.to) { succeeds }

  // The bed was empty, clean and open, and it wasn't held for anyone else.
  claim if succeeds {
    move.to < @beds.size
      and (old @beds)[move.to].state == :clean
      and not (old @closed).has(@beds[move.to].room)
      and every other in old @booked { other.to != move.to or other.patient.id == move.patient.id }
  }

  // No bed in its room was held for the other sex.
  claim if succeeds {
    every other in old @booked { not mix_sexes(old @beds, other, move) }
  }

  // Whoever leaves a bed is the person that the move names, and isn't settled for the night.
  claim if succeeds and move.from is some(from) {
    from < @beds.size
      and (old @beds)[from].state == :taken(move.patient)
      and not move.patient.is_settled
  }

  // Everyone else keeps the bed that's held for them.
  claim if succeeds {
    @booked == (old @booked).filter(other => other.patient.id != move.patient.id)
  }

  // The bed that's left is dirty, and no other bed changes.
  claim if succeeds {
    every i in 0..@beds.size {
      @beds[i] == Bed {
        ..(old @beds)[i],
        state: if i == move.to {
          :taken(move.patient)
        } else if move.from == i {
          left_by(move.patient)
        } else {
          (old @beds)[i].state
        },
      }
    }
  }

  if @refusal(move) is some(reason) { fail reason }
  if move.from is some(from) { @beds[from].state = left_by(move.patient) }
  @beds[move.to].state = :taken(move.patient)
  @booked.retain(other => other.patient.id != move.patient.id)
  @to_clean_first.retain(goal => goal != move.patient.id)
}

// Whether the two moves are bound for one room, with a woman and a man.
pub spec fn mix_sexes(beds: [Bed], one: Move, other: Move) -> Bool {
  one.to < beds.size
    and other.to < beds.size
    and beds[one.to].room == beds[other.to].room
    and one.patient.sex != other.patient.sex
}

spec fn Hospital.can_set_off(self, move: Move) -> Bool {
  not move.patient.is_settled and match move.from {
    some(from) => from < @beds.size and @beds[from].state == :taken(move.patient)
    none => every bed in @beds {
      if bed.state is :taken(other) { other.id != move.patient.id }
    }
  }
}

spec fn Hospital.can_take(self, patient: Patient, to: BedId) -> Bool {
  if to >= @beds.size { return false }
  room = @beds[to].room
  has_no_clash = every move in @booked {
    (move.to != to or move.patient.id == patient.id)
      and if move.to < @beds.size and @beds[move.to].room == room {
        move.patient.sex == patient.sex
      }
  }

  has_one_sex = every bed in @beds {
    if bed.room == room and bed.state is :taken(other) { other.sex == patient.sex }
  }

  @beds[to].state == :clean
    and meets_needs(room, patient)
    and not @closed.has(room)
    and has_no_clash
    and has_one_sex
}

// Sends the bed's occupant home, if it has one.
pub fn Hospital.discharge(edit self, id: BedId) {
  require id < @beds.size
  claim if (old @beds)[id].state is :taken(patient) {
    @beds[id].state == left_by(patient)
  } else {
    identical(self, old self)
  }

  claim only_changes(old self, self, id)

  if @beds[id].state is :taken(patient) { @beds[id].state = left_by(patient) }
}

// Does some minutes of cleaning. It's the only way in which a bed becomes clean.
pub fn Hospital.scrub(edit self, id: BedId, minutes: Size) {
  require id < @beds.size
  claim @beds[id].state == match (old @beds)[id].state {
    :dirty(left) => if left <= minutes { :clean } else { :dirty(left - minutes) }
    else => (old @beds)[id].state
  }

  claim only_changes(old self, self, id)

  :dirty(left) = @beds[id].state else return
  @beds[id].state = if left > minutes { :dirty(left - minutes) } else { :clean }
}

// Marks the bed's occupant as settled for the night, or as awake.
pub fn Hospital.mark(edit self, id: BedId, is_settled: Bool) {
  require id < @beds.size
  claim @beds[id].state == match (old @beds)[id].state {
    :taken(patient) => :taken(Patient { ..patient, is_settled })
    else => (old @beds)[id].state
  }

  claim only_changes(old self, self, id)

  :taken(patient) = @beds[id].state else return
  @beds[id].state = :taken(Patient { ..patient, is_settled })
}

// Nothing has changed but the state of this one bed.
pub spec fn only_changes(before: Hospital, after: Hospital, id: BedId) -> Bool {
  after.booked == before.booked
    and identical(after.closed, before.closed)
    and after.beds.size == before.beds.size
    and every i in 0..after.beds.size {
      after.beds[i].room == before.beds[i].room and (i == id or after.beds[i] == before.beds[i])
    }
}

// Nobody is moved into a closed room, though those who are in it may stay or leave.
pub fn Hospital.set_closed(edit self, room: Room, is_closed: Bool) {
  claim @closed.has(room) == is_closed and @beds == old @beds and @booked == old @booked
  claim every other: Room {
    other == room or @closed.has(other) == (old @closed).has(other)
  }

  if is_closed { @closed.add(room) } else { @closed.swap_remove(room) }
}

// Holds a bed for a move that will be made later. The move is checked when it's made.
pub fn Hospital.hold(edit self, move: Move) {
  claim @booked == if succeeds { old @booked + [move] } else { old @booked }
  claim @beds == old @beds

  if move.to >= @beds.size { fail Refusal.no_such_bed }
  if @booking_for(move.to) is not none { fail Refusal.held }
  if @booking_of(move.patient.id) is not none { fail Refusal.already_booked }
  @booked.push(move)
}

// Drops what's left of the chain for this patient, which lets its beds go.
pub fn Hospital.call_off(edit self, goal: PatientId) {
  claim @booked == (old @booked).filter(move => move.goal != goal) and @beds == old @beds

  @booked.retain(move => move.goal != goal)
  @to_clean_first.retain(other => other != goal)
}

// Puts the chain for this patient at the head of the cleaners' order, if there's such a chain.
pub fn Hospital.clean_first(edit self, goal: PatientId) {
  if @last_move_for(goal) is none { return }
  @to_clean_first = [goal] + @to_clean_first.filter(other => other != goal)
}
