// One shift, from its first minute to its last. The clock moves it on by `advance`, and the manager
// changes it by `obey`.
import ./bed { BedId, Move }
import ./chain
import ./clock { Minute }
import ./events { Cause, Entry, Event }
import ./hospital { Hospital, Refusal, has_booked_chain }
import ./patient { Patient, PatientId }
import ./promises
import ./rooms { Room }
import ./script { Arrival, Script, still_to_come }
import ./staff
import ./suspicion

pub data Step { patient: PatientId, to: BedId }

// Booking a chain for someone who is still to come keeps its last bed, and calling it off releases
// that bed.
pub type Order =
  | book(List<Step>)
  | call_off(PatientId)
  | settle(PatientId)
  | close(Room)
  | reopen(Room)
  | clean_first(PatientId)

pub fn order_to_book(moves: [Move]) -> Order {
  :book(moves.map(move => Step { patient: move.patient.id, to: move.to }))
}

// The order doesn't apply at this time of the shift.
pub data BadTiming {}

// How the hospital stood at one time.
pub data Census { at: Minute, waiting: Int, empty_beds: Int }

// When someone is expected to go home. It's late once that time has passed.
pub data Discharge { expected: Minute, is_late: Bool }

pub type Shift {
  pub readonly script: Script,
  pub readonly hospital: Hospital,
  pub readonly now: Minute = clock.shift_start,
  // Those who have no bed yet, in the order that they came.
  pub readonly waiting: List<Arrival> = [],
  pub readonly log: List<Entry> = [],
  // There's one for each tick that has passed.
  pub readonly censuses: List<Census> = [],
}
  // Nobody is made up, and nobody's needs are changed to suit a bed.
  claim every arrival in @waiting { @script.arrivals.has(arrival) }
  claim promises.are_as_they_came(@script, @hospital)
  // Other files can only change a Shift through its methods, so this covers all that the page does.
  claim every method { promises.are_kept(old self, self) }
  // An order takes no time, so it cleans nothing.
  claim every method except [advance, run_until] {
    @now == old @now and every i, bed in old @hospital.beds {
      if bed.state is :dirty(_) { i < @hospital.beds.size and @hospital.beds[i] == bed }
    }
  }
  // Only the manager opens or closes a room.
  claim every method except [obey, close, reopen] {
    identical(@hospital.closed, old @hospital.closed)
  }
  // Only she books a move, and nobody gets into a bed but by one that's booked.
  claim every method except [obey, book] { promises.only_booked_moves(old @hospital, @hospital) }
  // Wherever a contact goes in the hospital, they stay one.
  claim every method { promises.contacts_stay(old self, self) }
  // No kept bed is let go without a word.
  claim every method { promises.holds_last(old self, self) }
  // Only she has a chain cleaned first, and it stays so for as long as it lasts.
  claim every method except [obey, clean_first] {
    promises.clean_first_lasts(old @hospital, @hospital)
  }

pub fn Shift.new(take script: Script) -> Shift {
  claim result.now == 8 * 60
  claim promises.are_kept(Shift { hospital: script.opening, script }, result)

  var shift = Shift { hospital: script.opening, script }
  shift.follow_script()
  shift
}

pub fn Shift.is_over(self) -> Bool { @now >= clock.shift_end }

pub fn Shift.cleaners(self) -> staff.Headcount { @script.rota.on_duty(@now) }

pub fn Shift.census(self) -> Census {
  Census {
    at: @now,
    waiting: @waiting.size,
    empty_beds: @hospital.beds.count(bed => bed.is_empty()),
  }
}

pub fn Shift.to_come(self) -> List<Patient> { still_to_come(@script.arrivals, @now) }

pub fn Shift.is_to_come(self, id: PatientId) -> Bool { @to_come().any(it => it.id == id) }

// The admissions that the kept beds are held for, in the order of booking.
pub fn Shift.kept(self) -> List<Move> {
  @hospital.booked.filter(move => @is_to_come(move.patient.id))
}

// Someone who is in a bed, waiting for one, or planned and still to come.
pub fn Shift.patient(self, id: PatientId) -> Patient? {
  if @hospital.bed_of(id) is some(bed) { return @hospital.beds[bed].occupant() }
  (@waiting.map(arrival => arrival.patient) + @to_come()).first_where(it => it.id == id)
}

// Those who are waiting, and have no chain booked.
pub fn Shift.unplaced(self) -> List<Patient> {
  @waiting
    .map(arrival => arrival.patient)
    .filter(patient => @hospital.booking_of(patient.id) is none)
}

pub fn Shift.expected_discharge(self, id: PatientId) -> Discharge? {
  expected = try @script.departures.first_where(departure => departure.patient == id)?.expected
  Discharge { expected, is_late: expected < @now }
}

// The beds that have a cleaner at work on them.
pub fn Shift.being_cleaned(self) -> List<BedId> {
  claim result.size
    <= if 21 * 60 <= @now < 30 * 60 { @script.rota.by_night } else { @script.rota.by_day }

  // A chain for tomorrow only has a cleaner if each dirty bed that's held for today has one too.
  claim every early in @hospital.booked {
    if promises.is_to_come(self, early.goal) and result.has(early.to) {
      every urgent in @hospital.booked {
        if @hospital.beds[urgent.to].state is :dirty(_) {
          promises.is_to_come(self, urgent.goal) or result.has(urgent.to)
        }
      }
    }
  }

  // Short of that, if a chain is cleaned first, its dirty beds all have a cleaner if any bed that
  // it has passed does.
  claim every passed in @hospital.booked {
    every first in @hospital.booked {
      if promises.is_cleaned_first_ahead_of(@hospital, first.goal, passed.goal)
          and (promises.is_to_come(self, passed.goal) or not promises.is_to_come(self, first.goal))
          and @hospital.beds[first.to].state is :dirty(_) {
        result.has(first.to) or not result.has(passed.to)
      }
    }
  }

  staff.being_cleaned(@hospital, @cleaners(), @to_come())
}

// When this patient's booked chain should be done or ready, unless the shift ends first.
pub fn Shift.done_at(self, goal: PatientId) -> Minute? {
  staff.finish_time(@hospital, @script.rota, @now, goal, @script.arrivals)
}

// The time that this patient's chain would have if its beds were cleaned first, if that's sooner.
pub fn Shift.sooner_at(self, goal: PatientId) -> Minute? {
  claim if result is some(at) and @done_at(goal) is some(due) { at < due }

  var hospital = copy @hospital
  hospital.clean_first(goal)
  at = try staff.finish_time(hospital, @script.rota, @now, goal, @script.arrivals)
  if @done_at(goal) is some(due) and due <= at { none } else { at }
}

pub fn Shift.can_settle(self) -> Bool { clock.evening <= @now < clock.night_end }

pub fn Shift.advance(edit self) {
  claim @now == if old @now < 34 * 60 { old @now + 5 } else { old @now }
  claim promises.is_awake_by_morning(self)

  // A dirty bed stays as it is, unless it has one of the cleaners who are on duty.
  claim every i, bed in old @hospital.beds {
    if bed.state is :dirty(_) and not (old self).being_cleaned().has(i) { @hospital.beds[i] == bed }
  }

  // A bed that's left at the end of these five minutes has had none of them as cleaning.
  claim every i, bed in old @hospital.beds {
    if bed.state is :taken(_) { promises.cleaning_takes_time(bed, @hospital.beds[i], 0) }
  }

  if @is_over() { return }
  @censuses.push(@census())
  (cleaners, to_come) = (@cleaners(), @to_come())
  staff.clean_for_a_tick(edit @hospital, cleaners, to_come)
  @now += clock.tick
  @make_ready_moves()
  @follow_script()
  @keep_night_hours()
}

pub fn Shift.run_until(edit self, until: Minute) {
  claim @now >= min(until, 34 * 60) and (@now == old @now or @now - 5 < until)

  while @now < until and not @is_over() { @advance() }
}

pub fn Shift.obey(edit self, order: Order) {
  claim if fails { identical(self, old self) }
  claim if order is not :book(_) { promises.only_booked_moves(old @hospital, @hospital) }

  // Only a booking or a mark can be refused while the shift lasts.
  claim if old @now < 34 * 60 and order is :call_off(_) | :close(_) | :reopen(_) { succeeds }

  // A room opens or closes when she says so, and no other does.
  claim if succeeds {
    every room: Room {
      @hospital.closed.has(room)
        == (order == :close(room) or (old @hospital.closed.has(room) and order != :reopen(room)))
    }
  }

  // From 18:00 until 06:00, anyone in a bed can be marked as settled.
  claim if order is :settle(id) {
    succeeds == (18 * 60 <= @now < 30 * 60 and promises.has_a_bed(id, old @hospital.beds))
  }

  claim if succeeds and order is :settle(id) {
    any bed in @hospital.beds {
      bed.state is :taken(patient) and patient.id == id and patient.is_settled
    }
  }

  // Cleaning first moves nobody, loses no cleaning and changes no chain's steps.
  claim if order is :clean_first(_) {
    @hospital.beds == old @hospital.beds
      and @hospital.booked == old @hospital.booked
      and @waiting == old @waiting
  }

  // The chain passes all the others, which keep their order. No other order has one cleaned first.
  claim if succeeds
      and order is :clean_first(goal)
      and has_booked_chain(old @hospital.booked, goal) {
    @hospital.to_clean_first
      == [goal] + (old @hospital.to_clean_first).filter(other => other != goal)
  } else {
    promises.clean_first_lasts(old @hospital, @hospital)
  }

  // It then has the time that was on its button.
  claim if succeeds and order is :clean_first(goal) and (old self).sooner_at(goal) is some(at) {
    @done_at(goal) == at
  }

  // However the order was made up, what's booked is a safe chain with just those steps.
  claim if succeeds and order is :book(steps) {
    (old self).moves_for(steps) returns moves
      and promises.was_booked(old @hospital, @hospital, moves)
  }

  if @is_over() { fail BadTiming {} }
  match order {
    :book(steps) => @book(steps)
    :call_off(goal) => @call_off(goal, :asked)
    :settle(id) => @settle(id)
    :close(room) => @close(room)
    :reopen(room) => @reopen(room)
    :clean_first(goal) => @clean_first(goal)
  }
}

fn Shift.record(edit self, event: Event) { @log.push(Entry { at: @now, event }) }

fn Shift.book(edit self, steps: [Step]) {
  claim if fails { identical(self, old self) }
  claim if succeeds {
    (old self).moves_for(steps) returns moves
      and promises.was_booked(old @hospital, @hospital, moves)
  }

  moves = @moves_for(steps)
  chain.book(edit @hospital, moves)
  last = moves[moves.size - 1]
  is_for_tomorrow = @is_to_come(last.goal)
  @record(
    if is_for_tomorrow { :kept(last.patient, last.to) } else { :booked(last.patient, last.to) }
  )
  @make_ready_moves()
}

// The moves that these steps stand for, as things are now.
fn Shift.moves_for(self, steps: [Step]) -> List<Move> {
  claim if succeeds {
    result.size == steps.size and every i, step in steps {
      result[i].patient.id == step.patient and result[i].to == step.to
    }
  }

  claim if succeeds {
    every move in result { promises.came_as(@script, move.patient) }
  }

  last = steps.last() else fail Refusal.not_there
  var moves = List<Move>()
  for step in steps {
    patient = @patient(step.patient) else fail Refusal.not_there

    // Only the last step of a chain can keep a bed.
    if @is_to_come(patient.id) and step != last { fail Refusal.not_there }
    moves.push(Move {
      patient,
      from: @hospital.bed_of(patient.id),
      to: step.to,
      goal: last.patient,
    })
  }

  moves
}

fn Shift.make_ready_moves(edit self) {
  // A move is marked just when it risks a bug, by whatever route its patient came.
  claim every i in old @log.size..@log.size {
    @log[i].event is :moved(move, is_risky)
      and @hospital.beds.get(move.to) is some(bed)
      and is_risky == promises.risks_a_bug(old self, move.patient.id, bed.room)
  }

  (suspicions, to_come) = (suspicion.current(self), @to_come())
  moves = staff.make_ready_moves(edit @hospital, to_come)
  for step, move in moves {
    invariant @log.size == old @log.size + step
    invariant every i in 0..step {
      @log[old @log.size + i].event is :moved(logged, _) and logged == moves[i]
    }

    @waiting.retain(arrival => arrival.patient.id != move.patient.id)
    is_risky = suspicion.is_risky(suspicions, move.patient.id, @hospital.beds[move.to].room)
    @record(:moved(move, is_risky))
  }
}

fn Shift.call_off(edit self, goal: PatientId, cause: Cause) {
  last = @hospital.last_move_for(goal) else return
  is_release = cause == :asked and @is_to_come(goal)
  @record(
    if is_release { :released(last.patient, last.to) } else { :called_off(last.patient, cause) }
  )
  @hospital.call_off(goal)
}

fn Shift.clean_first(edit self, goal: PatientId) {
  last = @hospital.last_move_for(goal) else return
  @hospital.clean_first(goal)
  @record(:asked_clean_first(last.patient))
}

fn Shift.settle(edit self, id: PatientId) {
  if not @can_settle() { fail BadTiming {} }
  bed = @hospital.bed_of(id) else fail Refusal.not_there
  patient = @hospital.beds[bed].occupant() else panic("their bed is empty")
  if patient.is_settled { return }
  @hospital.mark(bed, true)
  @record(:settled(patient))
  if @hospital.booking_of(id) is some(move) { @call_off(move.goal, :settled(patient)) }
}

fn Shift.close(edit self, room: Room) {
  if @hospital.closed.has(room) { return }
  @hospital.set_closed(room, true)
  @record(:closed(room))
  for move in copy @hospital.booked {
    if @hospital.beds[move.to].room == room { @call_off(move.goal, :closed(room)) }
  }
}

fn Shift.reopen(edit self, room: Room) {
  if not @hospital.closed.has(room) { return }
  @hospital.set_closed(room, false)
  @record(:reopened(room))
}

fn Shift.follow_script(edit self) {
  for departure in @script.departures.filter(it => it.actual == @now) {
    @send_home(departure.patient)
  }

  for bug in copy @script.bugs {
    if bug.from == @now { @record(:bug_found(bug.room)) }
    if bug.until == @now { @record(:bug_cleared(bug.room)) }
  }

  for arrival in @script.arrivals.filter(it => it.at == @now) {
    // Someone whose kept bed was ready has just been admitted to it.
    if @hospital.bed_of(arrival.patient.id) is not none { continue }
    @waiting.push(arrival)
    @record(:arrived(arrival.patient))
  }
}

fn Shift.send_home(edit self, id: PatientId) {
  proved require promises.has_gone_home(@script, id, @now)

  bed = @hospital.bed_of(id) else panic("only someone who has a bed goes home")
  patient = @hospital.beds[bed].occupant() else panic("their bed is empty")
  @hospital.discharge(bed)
  @record(:went_home(patient, bed))
  if @hospital.booking_of(id) is some(move) { @call_off(move.goal, :went_home(patient)) }
}

// The nurses settle people as the night goes on, and wake everyone in the morning.
fn Shift.keep_night_hours(edit self) {
  claim promises.is_awake_by_morning(self)

  if @now == clock.last_call { @record(:last_call) }
  if @now == clock.night_start { @record(:night_fell) }
  if @now == clock.night_end { @record(:morning_came) }
  for id in @hospital.bed_ids() {
    patient = @hospital.beds[id].occupant() else continue
    if @now == clock.night_end { @hospital.mark(id, false) }
    if not patient.is_settled and @is_ready_to_sleep(patient) { @hospital.mark(id, true) }
  }
}

// Bedtimes are spread over two hours. Anyone who is about to move, or has just moved, stays awake.
fn Shift.is_ready_to_sleep(self, patient: Patient) -> Bool {
  bedtime = clock.night_start + patient.id % 5 * 30
  if not (bedtime <= @now < clock.night_end) or @hospital.booking_of(patient.id) is not none {
    return false
  }

  not @log.any(entry => {
    entry.at > @now - clock.hour
      and entry.event is :moved(move, _)
      and move.patient.id == patient.id
  })
}
