// A plain version of a shift, written from README.md. It calls none of the real code's helpers, and
// it covers what isn't proved: just when things happen, and when the clock stops for them.
import random
import ./advice
import ./bed { Bed, BedId }
import ./events { Cause }
import ./fixtures { risks_of }
import ./journal { Decision, Journal }
import ./pace
import ./patient { Patient, PatientId }
import ./rooms { Room }
import ./script { Scenario, Script }
import ./shift { Order, Shift, Step, order_to_book }

type Model {
  now: Int = 8 * 60,
  beds: List<Bed>,
  queue: List<Patient> = [],
  planned: List<Patient>,
  closed: Set<Room> = Set(),
  // The steps that are left of each chain, in the order of booking.
  chains: List<List<Step>> = [],
  // Whom each chain is for, in the cleaners' order. Those that have ended are passed over.
  turns: List<PatientId> = [],
  last_moved: Map<PatientId, Int> = Map(),
  // Each bay where a bug is suspected, with all who have been seen in it since.
  contacts: Map<Room, Set<PatientId>> = Map(),
  // Whether each move so far risked a bug.
  risks: List<Bool> = [],
  // What has happened in this tick.
  has_news: Bool = false,
  has_freed_a_way: Bool = false,
}

fn Model.find(self, id: PatientId) -> (BedId, Patient)? {
  for at, bed in @beds {
    if bed.state is :taken(patient) and patient.id == id { return (at, patient) }
  }

  none
}

fn Model.is_booked(self, id: PatientId) -> Bool {
  @chains.any(steps => steps.any(step => step.patient == id))
}

fn Model.is_for_tomorrow(self, steps: [Step]) -> Bool {
  @now < 31 * 60 and @planned.any(it => it.id == steps.last()?.patient)
}

fn Model.take_out(edit self, id: PatientId) -> Patient {
  if @find(id) is some((at, patient)) {
    @beds[at].state = :dirty(if patient.needs == :isolation { 90 } else { 30 })
    return patient
  }

  @queue.remove(@queue.find_where(it => it.id == id) else panic("nobody has that number"))
}

fn Model.call_off(edit self, is_in_the_way: fn(Step) -> Bool) {
  if @chains.any(steps => steps.any(is_in_the_way)) { @has_news = true }
  @chains.retain(steps => not steps.any(is_in_the_way))
}

fn Model.note_contacts(edit self) {
  for bed in @beds {
    if bed.state is :taken(patient) and edit @contacts.get(bed.room) is some(seen) {
      seen.add(patient.id)
    }
  }
}

fn Model.is_risky(self, step: Step) -> Bool {
  room = @beds[step.to].room
  @contacts.has(room) or (room.kind == :bay and @contacts.any((_, seen) => seen.has(step.patient)))
}

fn Model.send_porters(edit self) {
  for i in 0..@chains.size {
    while not @chains[i].is_empty() and @beds[@chains[i][0].to].state == :clean {
      if @chains[i].size == 1 and @is_for_tomorrow(@chains[i]) { break }
      step = @chains[i].remove(0)
      @risks.push(@is_risky(step))
      patient = @take_out(step.patient)
      @beds[step.to].state = :taken(patient)
      @note_contacts()
      @last_moved[patient.id] = @now
      if @chains[i].is_empty() { @has_freed_a_way = true }
    }
  }

  @chains.retain(steps => not steps.is_empty())
}

fn Model.send_cleaners(edit self, cleaners: Int) {
  var held = List<(BedId, Int)>(), others = List<(BedId, Int)>()
  in_turn = @turns.flat_map(goal => @chains.filter(steps => steps.last()?.patient == goal))
  for_today = in_turn.filter(steps => not @is_for_tomorrow(steps))
  for_tomorrow = in_turn.filter(steps => @is_for_tomorrow(steps))
  for step in (for_today + for_tomorrow).flat_map(steps => steps) {
    if @beds[step.to].state is :dirty(left) { held.push((step.to, left)) }
  }

  for at, bed in @beds {
    if bed.state is :dirty(left) and not held.has((at, left)) { others.push((at, left)) }
  }

  for turn, (at, left) in held + others.sorted_by(it => it.1) {
    if turn < cleaners {
      @beds[at].state = if left == 5 { :clean } else { :dirty(left - 5) }
    }
  }
}

fn Model.send_nurses(edit self) {
  for at in 0..@beds.size {
    :taken(patient) = copy @beds[at].state else continue
    is_sleepy = @now >= 21 * 60 + 30 * (patient.id % 5)
      and not @is_booked(patient.id)
      and @now >= (@last_moved.get(patient.id) else 0) + 60
    is_settled = @now < 30 * 60 and (patient.is_settled or is_sleepy)
    @beds[at].state = :taken(Patient { ..patient, is_settled })
  }
}

// Returns whether the clock should stop.
fn Model.tick(edit self, day: Script, scenario: Scenario) -> Bool {
  @send_cleaners(if 21 * 60 <= @now < 30 * 60 { 1 } else { scenario.cleaners })
  @now += 5
  (@has_news, @has_freed_a_way) = (@now == 20 * 60 or @now == 30 * 60, false)
  for bug in day.bugs {
    if bug.until == @now { @contacts.swap_remove(bug.room) }
  }

  newcomers = day.arrivals.filter(it => it.at == @now).map(it => it.patient)
  @queue.extend(newcomers)
  @send_porters()
  for departure in day.departures {
    if departure.actual != @now { continue }
    _ = @take_out(departure.patient)
    @call_off(step => step.patient == departure.patient)
    @has_freed_a_way = true
  }

  for bug in day.bugs {
    if bug.from == @now { @contacts[bug.room] = Set() }
  }

  @note_contacts()
  @send_nurses()
  @has_news
    or not newcomers.is_empty()
    or day.bugs.any(bug => bug.from == @now or (bug.until == @now and @closed.has(bug.room)))
    or (@has_freed_a_way and @queue.any(patient => not @is_booked(patient.id)))
}

fn Model.obey(edit self, order: Order) {
  match order {
    :book(steps) => {
      goal = steps[steps.size - 1].patient
      @chains.push(steps)
      @turns = @turns.filter(it => it != goal) + [goal]
    }
    :clean_first(goal) => @turns = [goal] + @turns.filter(it => it != goal)
    :call_off(goal) => @chains.retain(steps => steps.last()?.patient != goal)
    :settle(id) => {
      (at, patient) = @find(id) else panic("nobody has that number")
      @beds[at].state = :taken(Patient { ..patient, is_settled: true })
      @call_off(step => step.patient == id)
    }
    :close(room) => {
      @closed.add(room)
      beds = copy @beds
      @call_off(step => beds[step.to].room == room)
    }
    :reopen(room) => _ = @closed.swap_remove(room)
  }

  @send_porters()
}

// Mostly what the page offers, and often aimed at a chain that's under way. Some steps are made up,
// as they could be in a saved journal.
fn any_order(shift: Shift, edit rng: random.Rng) -> Order? {
  inpatient = try rng.choice(shift.hospital.beds.filter_map(bed => bed.occupant()))
  planned = rng.sample(shift.to_come(), 1)
  someone = rng.choice(shift.unplaced() + planned + [inpatient]) else inpatient
  held = rng.choice(shift.hospital.booked)
  match rng.below(26) {
    0 => :close(shift.hospital.beds[held?.to else rng.below(30)].room)
    1..=7 => :reopen(Room.all[rng.below(Room.all.size)])
    8 => :settle(held?.patient.id else inpatient.id)
    9 => :call_off(try held?.patient.id)
    10..=13 => :book([inpatient, someone].map(it => Step { patient: it.id, to: rng.below(30) }))
    14 => :book([someone, inpatient].map(it => Step { patient: it.id, to: rng.below(30) }))
    15..=18 => :clean_first(try held?.goal)
    19 => :clean_first(held?.patient.id else someone.id)
    else => order_to_book(try rng.choice(advice.proposals(shift, someone))?.moves)
  }
}

fn expect_same(shift: Shift, model: Model) {
  expect shift.now == model.now and shift.hospital.closed == model.closed
  expect shift.hospital.beds == model.beds
  expect shift.waiting.map(it => it.patient) == model.queue
  expect order_to_book(shift.hospital.booked) == :book(model.chains.flat_map(steps => steps))
}

table name_of(cause: Cause) -> Str {
  :asked        => "asked"
  :went_home(_) => "went home"
  :settled(_)   => "settled"
  :closed(_)    => "closed"
}

test "however a shift is managed, it goes as the plain version does, and so does its journal" {
  set_time_limit(120s)
  var causes_seen = Set<(Text, Bool)>()
  for seed in 0..150 {
    var rng = random.new(seed), journal = Journal { scenario: Scenario.all[seed % 3], seed }
    var shift = journal.replay()
    planned = shift.script.arrivals.filter(it => it.is_planned).map(it => it.patient)
    var model = Model { beds: shift.hospital.beds, queue: shift.unplaced(), planned }
    var before_last_order = copy shift
    while model.now < 34 * 60 {
      if rng.chance(0.55) and any_order(shift, edit rng) is some(order) {
        before_last_order = shift
        journal.decisions.push(Decision { at: shift.now, order })
        shift.obey(order) catch _ { continue }
        model.obey(order)
      } else {
        shift.advance()
        should_stop = model.tick(shift.script, journal.scenario)
        expect pace.has_news(shift) == should_stop
      }

      expect_same(shift, model)
    }

    expect risks_of(shift) == model.risks
    journal.now = shift.now
    expect shift.is_over() and journal.replay() == shift
    journal.undo()
    expect journal.replay() == before_last_order
    for entry in shift.log {
      match entry.event {
        :called_off(patient, cause) =>
          causes_seen.add((name_of(cause), planned.has(patient) and entry.at < 31 * 60))
        :released(_, _) => causes_seen.add((name_of(:asked), true))
        else => {}
      }
    }
  }

  // Chains for today and for tomorrow were called off for every reason.
  expect causes_seen.size == 8
}
