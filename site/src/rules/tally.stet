// The figures that a shift is judged by, all worked out from its log.
import ./bed { BedId }
import ./clock { Minute }
import ./script { Arrival }
import ./shift { Shift }

pub const target_wait = 4 * clock.hour

// `bed` is the one that they were admitted to. It's none, and `minutes` still grows, while they
// wait.
pub data Wait { arrival: Arrival, bed: BedId?, minutes: Int }

pub fn Wait.is_over_target(self) -> Bool { @minutes > target_wait }

pub data Tally {
  arrived: Int,
  admitted: Int,
  mean_wait: Int,
  longest_wait: Int,
  over_target: Int,
  planned_missed: Int,
  // These are moves of people who already had a bed.
  transfers: Int,
  risky_moves: Int,
}

// Everyone who has come so far, in the order that they came.
pub fn waits(shift: Shift) -> List<Wait> {
  shift.script.arrivals
    .filter(arrival => arrival.at <= shift.now)
    .map(arrival => wait_of(shift, arrival))
}

pub fn wait_of(shift: Shift, arrival: Arrival) -> Wait {
  for entry in shift.log {
    if entry.event is :moved(move, _) and move.patient.id == arrival.patient.id {
      return Wait { arrival, bed: move.to, minutes: entry.at - arrival.at }
    }
  }

  Wait { arrival, bed: none, minutes: shift.now - arrival.at }
}

// Those who are still waiting count for as long as they've waited, so leaving them doesn't help.
pub fn count(shift: Shift) -> Tally {
  all = waits(shift)
  total_minutes = all.sum(wait => wait.minutes)

  Tally {
    arrived: all.size,
    admitted: all.count(wait => wait.bed is not none),
    mean_wait: if all.is_empty() { 0 } else { (total_minutes + all.size / 2) / all.size },
    longest_wait: all.map(wait => wait.minutes).max() else 0,
    over_target: all.count(wait => wait.is_over_target()),
    planned_missed: all.count(wait => wait.arrival.is_planned and wait.bed is none),
    transfers: shift.log.count(entry => entry.event is :moved(move, _) and move.from is not none),
    risky_moves: shift.log.count(entry => entry.event is :moved(_, true)),
  }
}
