// When the clock stops by itself, which is for news or because someone waiting has gained a card.
// Running it, skipping ahead and the autopilot all go by this.
import ./advice
import ./events { Event }
import ./patient { Patient }
import ./shift { Shift }
import ./suspicion

// Moves the clock on by a tick, and returns whether it should stop there.
pub fn tick(edit shift: Shift) -> Bool {
  claim shift.now == if old shift.now < 34 * 60 { old shift.now + 5 } else { old shift.now }

  // It stops whenever someone waiting gains a card, or one free of risk. Short of that, it only
  // stops for news or for the end of the shift.
  claim result
    == (has_news(shift)
      or shift.is_over()
      or any patient in (old shift).unplaced() { has_gained(old shift, shift, patient) })

  before = copy shift
  shift.advance()
  has_news(shift)
    or shift.is_over()
    or before.unplaced().any(patient => has_new_chance(before, shift, patient))
}

// Runs the clock until it next stops.
pub fn skip(edit shift: Shift) {
  loop {
    if tick(edit shift) { return }
  }
}

// Whether a running clock should stop for the order that turned `before` into `after`. Someone
// whose own chain it books or calls off doesn't count.
pub fn stops_for_order(before: Shift, after: Shift) -> Bool {
  claim result == any patient in before.unplaced() {
    after.unplaced().has(patient) and has_gained(before, after, patient)
  }

  before.unplaced().any(patient => {
    after.unplaced().has(patient) and has_new_chance(before, after, patient)
  })
}

// Whether something has just happened that stops the clock, whatever it did to anyone's cards.
pub fn has_news(shift: Shift) -> Bool {
  // The log leaves out the arrival of someone who goes straight into a kept bed.
  shift.script.arrivals.any(arrival => arrival.at == shift.now)
    or shift.log.any(entry => entry.at == shift.now and is_news(shift, entry.event))
}

fn is_news(shift: Shift, event: Event) -> Bool {
  match event {
    :arrived(_) | :called_off(_, _) | :bug_found(_) => true
    // These are her chances to make room for the planned admissions.
    :last_call | :morning_came => true
    :bug_cleared(room) => shift.hospital.closed.has(room)
    // While anyone has no chain booked, she gets another look at each discharge and as each chain
    // is done, even if nobody has gained a card by it.
    :went_home(_, _) => not shift.unplaced().is_empty()
    :moved(move, _) => move.patient.id == move.goal and not shift.unplaced().is_empty()
    :booked(_, _) | :kept(_, _) | :released(_, _) | :asked_clean_first(_) => false
    :settled(_) | :closed(_) | :reopened(_) | :night_fell => false
  }
}

fn has_new_chance(before: Shift, after: Shift, patient: Patient) -> Bool {
  claim result == has_gained(before, after, patient)

  had = best_card(before, patient)
  had != :safe and Int(best_card(after, patient)) > Int(had)
}

// These go from worst to best.
type BestCard = no_card | risky | safe

fn best_card(shift: Shift, patient: Patient) -> BestCard {
  claim (result != :no_card) == has_card(shift, patient)
  claim (result == :safe) == has_safe_card(shift, patient)

  proposals = advice.proposals(shift, patient)
  if proposals.is_empty() { return :no_card }
  suspicions = suspicion.current(shift)
  if proposals.any(proposal => proposal.risky_moves(shift.hospital, suspicions).is_empty()) {
    :safe
  } else {
    :risky
  }
}

// They had no card and have one, or had none that was free of risk and have one that is.
spec fn has_gained(before: Shift, after: Shift, patient: Patient) -> Bool {
  (has_card(after, patient) and not has_card(before, patient))
    or (has_safe_card(after, patient) and not has_safe_card(before, patient))
}

spec fn has_card(shift: Shift, patient: Patient) -> Bool {
  not advice.proposals(shift, patient).is_empty()
}

spec fn has_safe_card(shift: Shift, patient: Patient) -> Bool {
  any proposal in advice.proposals(shift, patient) {
    every move in proposal.moves { not advice.risks_a_bug(shift, move) }
  }
}
