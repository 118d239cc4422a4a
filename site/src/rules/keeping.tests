// Chains for tomorrow, which keep a bed for a planned patient until they come at 07:00.
import random
import ./advice
import ./bed { BedId }
import ./fixtures { at, booking, hospital_with, man, planned_arrival, shift_with, time, woman }
import ./hospital { Refusal }
import ./script { Arrival, Departure, Scenario }
import ./shift { Shift, order_to_book }
import ./staff { Headcount }
import ./pace
import ./tally
import ./tomorrow

const planned = planned_arrival(woman(9))

// Single 1 and Single 2 are taken, M8 is waiting, and W9 is planned.
fn ward_at(now: Int, departures: [Departure] = [], cleaners: Headcount = 2) -> Shift {
  opening = hospital_with([("Single 1", man(1)), ("Single 2", man(2))])
  arrivals = [Arrival { patient: man(8), at: time(8) }, planned]
  var shift = shift_with(opening, arrivals: arrivals, departures: departures, cleaners: cleaners)
  shift.run_until(now)
  shift
}

fn wait_of_planned(shift: Shift) -> (BedId?, Int)? {
  tally.waits(shift).first_where(it => it.arrival == planned).map(it => (it.bed, it.minutes))
}

test "a kept bed stays empty until 07:00, and then its patient has it without a wait" {
  var shift = ward_at(time(8))
  shift.obey(booking([(1, "1A"), (9, "Single 1")]))
  expect shift.hospital.bed_of(1) == at("1A") and shift.done_at(9) == time(8, 30)
  shift.run_until(time(30, 55))
  expect shift.hospital.is_ready(9) and wait_of_planned(shift) is none
  shift.advance()
  expect shift.hospital.bed_of(9) == at("Single 1") and shift.unplaced() == [man(8)]
  expect wait_of_planned(shift) == (some(at("Single 1")), 0)
}

test "someone whose kept bed isn't clean at 07:00 waits for it in the queue" {
  late_by = each(0, 5, 25)
  var shift = ward_at(time(30, 30) + late_by)
  shift.obey(booking([(1, "1A"), (9, "Single 1")]))
  expect shift.done_at(9) == time(31) + late_by
  shift.run_until(time(31))
  expect shift.waiting.has(planned) == (late_by > 0)
  shift.run_until(time(32))
  expect wait_of_planned(shift) == (some(at("Single 1")), late_by)
}

test "nobody else can have a kept bed, nor a man its bay, until it's released" {
  var shift = ward_at(time(8))
  shift.obey(booking([(9, "4A")]))
  expect shift.obey(booking([(8, "4A")])) fails Refusal.held
  expect shift.obey(booking([(8, "4B")])) fails Refusal.other_sex
  expect shift.obey(booking([(9, "5A")])) fails Refusal.already_booked
  shift.obey(:call_off(9))
  expect shift.log.last()?.event == :released(woman(9), at("4A"))
  shift.obey(booking([(8, "4A")]))
}

test "a planned patient can't be a step in someone else's chain" {
  var shift = ward_at(time(8))
  expect shift.obey(booking([(9, "4A"), (8, "5A")])) fails Refusal.not_there
}

test "a chain for tomorrow is called off as others are, and its moves stay made" {
  var shift = ward_at(time(18), departures: [
    Departure { patient: 2, expected: time(9), actual: time(18, 10) },
  ])
  shift.obey(booking([(1, "1A"), (2, "Single 1"), (9, "Single 2")]))
  match each("goes home", "settles", "closes") {
    "goes home" => shift.run_until(time(18, 10))
    "settles" => shift.obey(:settle(2))
    else => shift.obey(:close(:single_2))
  }

  expect shift.log.last()?.event is some(:called_off(_, _))
  expect shift.hospital.booked.is_empty() and shift.hospital.bed_of(1) == at("1A")
}

test "a chain for tomorrow gives way to a later one until 07:00, and then takes its turn" {
  var shift = ward_at(time(30, 45), cleaners: 1)
  shift.obey(booking([(1, "1A"), (9, "Single 1")]))
  shift.obey(booking([(2, "1B"), (8, "Single 2")]))
  expect shift.being_cleaned() == [at("Single 2")]
  expect shift.done_at(9) == time(31, 30) and shift.done_at(8) == time(31, 45)
  shift.run_until(time(31))
  expect shift.being_cleaned() == [at("Single 1")]
  shift.run_until(time(32))
  expect tally.waits(shift).map(it => it.arrival.at + it.minutes) == [time(31, 45), time(31, 30)]
}

test "on any day, whoever she keeps a bed for gets it, and the forecast shows it to nobody else" {
  set_time_limit(120s)
  var waits_seen = Set<Bool>()
  for seed in 0..45 {
    var rng = random.new(seed), shift = Shift(script.write(Scenario.all[seed % 3], seed))
    var promised = Map<Int, BedId>()
    while not shift.is_over() {
      for patient in rng.sample(shift.to_come(), 1) + shift.unplaced() {
        card = rng.choice(advice.cards(shift, patient)) else continue
        shift.obey(order_to_book(card.moves))
        if patient.id > 70 { promised[patient.id] = card.moves[card.moves.size - 1].to }
      }

      for place in tomorrow.places(shift) {
        for id, bed in promised {
          if place.bed is not none { expect (place.bed == bed) == (place.patient.id == id) }
        }
      }

      // She never releases a bed, so only a discharge can call off its chain.
      pace.skip(edit shift)
      for entry in shift.log {
        if entry.at == shift.now and entry.event is :called_off(patient, :went_home(_)) {
          promised.swap_remove(patient.id)
        }
      }
    }

    for wait in tally.waits(shift) {
      bed = promised.get(wait.arrival.patient.id) else continue
      if shift.hospital.booking_of(wait.arrival.patient.id) is not none { continue }
      expect wait.bed == bed and wait.minutes >= 0
      waits_seen.add(wait.minutes == 0)
    }
  }

  expect waits_seen.size == 2
}
