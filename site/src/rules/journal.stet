// What's saved of a shift: which day it is, what the manager ordered and when, and how far the
// clock has got. The rest is found by playing it again, so no saved text can make a hospital break
// a rule.
import json { Json }
import ./clock { Minute }
import ./promises
import ./script { Scenario }
import ./shift { Order, Shift }

pub data Decision { at: Minute, order: Order }

pub data Journal {
  scenario: Scenario,
  seed: Int,
  decisions: List<Decision> = [],
  now: Minute = clock.shift_start,
}

pub Journal is Json

// These days were picked because each opens with someone who needs a chain.
table first_seed(scenario: Scenario) -> Int {
  :ordinary      => 662
  :short_staffed => 475
  :winter        => 601
}

pub fn set_day(scenario: Scenario) -> Journal { Journal { scenario, seed: first_seed(scenario) } }

pub fn Journal.replay(self) -> Shift {
  // Whatever was saved, the promises are kept from the start, and from just after each decision.
  claim promises.are_kept(Shift(script.write(@scenario, @seed)), result)
  claim every Shift.run_until(earlier, _) returned _ { promises.are_kept(earlier, result) }

  var shift = Shift(script.write(@scenario, @seed))
  for decision in @decisions {
    invariant promises.are_kept(Shift(script.write(@scenario, @seed)), shift)
    invariant every Shift.run_until(earlier, _) returned _ { promises.are_kept(earlier, shift) }

    shift.run_until(decision.at)

    // Only orders that were obeyed are saved, so one that's refused was edited by hand.
    shift.obey(decision.order) catch _ { continue }
  }

  shift.run_until(@now)
  shift
}

// Forgets the last decision, and turns the clock back to when it was made.
pub fn Journal.undo(edit self) {
  if @decisions.pop() is some(decision) { @now = decision.at }
}
