// Whom the panel is about, and what it says when it has no cards.
import test_tabs { BrowserTab, css, open_tab }
import ./page {
  bed, book_everyone, book_everyone_until, cards, costs_of, label_of, open_at, open_saved, queue,
  steps_of, uncounted, verdict, waiter,
}
import ./rules/advice
import ./rules/clock
import ./rules/fixtures { booking, time }
import ./rules/journal { Decision, Journal }
import ./rules/pace
import ./rules/script { Scenario }
import ./rules/shift { Shift, order_to_book }

with test_tabs

const no_chain = "No chain that moves up to 3 others would free a bed."
const after_a_discharge = "There may be one after a discharge."
const no_discharge = "Nobody else is expected to go home. Moving someone yourself might help."

fn advice_on(tab: BrowserTab) -> List<Text> { tab.texts(css(".empty-beds, .verdict")) }

test "the panel opens on the first in the queue that she can help" {
  tab = open_tab("/")
  for bay in [1, 7] { tab.click("Close Bay {bay}") }
  expect queue(tab)[0] == "M41 Any ward · Isolation room No way in 0 min"
  expect tab.is_visible("A bed for M42")
}

test "with no way in, the panel says how many beds are empty and what might help" {
  tab = open_tab("/")
  book_everyone_until(tab, "Monday 12:05")
  expect advice_on(tab) == [
    "2 beds are empty, but none will do for M46.",
    "{no_chain} There may be one when the chains under way are done.",
  ]
  tab.click("Skip ahead")
  expect advice_on(tab) == ["No bed is empty.", "{no_chain} There may be one after a discharge."]
  tab.click("Skip ahead")
  expect advice_on(tab)[0] == "1 bed is empty, but it won't do for M46."
}

test "she's only told to wait for a discharge while one is expected" {
  tab = open_saved(Journal { scenario: :ordinary, seed: 2 })
  book_everyone_until(tab, "Monday 15:55")
  expect uncounted(tab) == "Not counted: 2 expected discharges, 1 running late."
  tab.click(waiter(46))
  expect verdict(tab) == "{no_chain} {after_a_discharge}"
  book_everyone_until(tab, "Monday 19:00")
  tab.click(waiter(48))
  expect verdict(tab) == "{no_chain} {no_discharge}"
}

test "with no discharge left, a move of her own can give someone a way in" {
  tab = open_saved(Journal { scenario: :winter, seed: 193 })
  book_everyone_until(tab, "Tuesday 07:00")
  book_everyone(tab)
  tab.click(waiter(73))
  expect label_of(tab, 73) == "No way in"
  expect verdict(tab) == "{no_chain} {no_discharge}"
  tab.click(css(".bed[aria-label*='W13 ·']"))
  tab.click(bed("1D"))
  tab.click("Book option 1")
  tab.click(waiter(73))
  expect cards(tab)[0] == "Move 3 others In bed at 08:00"
}

// How things stand with the discharges that haven't happened yet.
fn discharges_left(shift: Shift) -> Str {
  left = shift.script.departures.filter(it => it.actual > shift.now)
  if left.is_empty() { return "none" }
  if left.all(it => it.actual > clock.shift_end) { return "none that will really happen" }
  if left.all(it => it.expected < shift.now) { "only late ones" } else { "some still due" }
}

// On these days she closes no bay and keeps no bed.
fn right_hint(shift: Shift) -> Str {
  if not shift.hospital.booked.is_empty() {
    return "There may be one when the chains under way are done."
  }

  if shift.hospital.beds.any(bed => bed.occupant()?.is_settled == true) {
    return "There may be one at 06:00, when people can be moved again."
  }

  if discharges_left(shift) == "none" { no_discharge } else { after_a_discharge }
}

test "on any day, the hint goes by the discharges that she expects, once no other hint applies" {
  set_time_limit(120s)
  var seen = Set<(Text, Text)>()
  for seed in 0..60 {
    var saved = Journal { scenario: Scenario.all[seed % 3], seed }, shift = saved.replay()
    while not shift.is_over() {
      proposals = shift.unplaced().flat_map(patient => advice.proposals(shift, patient))
      if proposals.first() is some(proposal) {
        saved.decisions.push(Decision { at: shift.now, order: order_to_book(proposal.moves) })
        shift.obey(order_to_book(proposal.moves))
        continue
      }

      (hint, left) = (right_hint(shift), discharges_left(shift))
      if not shift.unplaced().is_empty() and not seen.has((hint, left)) {
        tab = open_saved(Journal { ..saved, now: shift.now })
        expect verdict(tab) == "{no_chain} {hint}"
        expect (tab.count(css(".bed[aria-label*='xpected to leave']")) == 0) == (left == "none")
        seen.add((hint, left))
        tab.close()
      }

      pace.skip(edit shift)
    }
  }

  // Each of the other hints was seen with no discharge left, and this one with every other kind.
  expect seen.count(it => it.1 == "none") == 3 and seen.count(it => it.0 == after_a_discharge) == 3
}

test "at night, it says that there may be a way in once people can be moved" {
  // M46 took the last isolation room an hour ago, and has settled in it.
  tab = open_at(time(26), [Decision { at: time(25), order: booking([(46, "Iso 3")]) }])
  tab.click(waiter(41))
  expect verdict(tab) == "{no_chain} There may be one at 06:00, when people can be moved again."
}

test "someone who has a move booked is shown the bed that's held for them" {
  tab = open_tab("/")
  tab.click("Book option 1")
  tab.click(bed("Iso 3"))
  expect advice_on(tab) == ["7A is held for W13."]
}

test "she's only told to make room while there's too little, and people can be moved" {
  tab = open_tab("/")
  book_everyone_until(tab, "Tuesday 02:10")
  tab.click("Book option 1")
  expect tab.is_visible("Nobody needs a chain") and advice_on(tab) == []
  tab.click("Skip ahead")
  expect verdict(tab).contains("The planned list doesn't fit yet.")

  // Once the planned admissions have come, there's no list left to fit.
  tab.click("Skip ahead")
  book_everyone(tab)
  expect tab.is_visible("Nobody needs a chain") and advice_on(tab) == []
}

test "someone in a bed is shown their discharge, and what moving them would cost" {
  tab = open_tab("/")
  tab.click(bed("Single 1"))
  expect tab.is_visible("M32 in Single 1")
  expect tab.is_visible(
    "Expected to leave at 13:30. The bed isn't counted as free until they've gone."
  )
  expect cards(tab) == ["Move 3 others In bed at 10:30"]
  expect steps_of(tab, 1).last() == "4 M32 Single 1 → Iso 1 after a clean"
  expect costs_of(tab, 1).has("M32 doesn't need an isolation room")
}

test "it says when someone in a bed has nowhere else to go" {
  tab = open_tab("/")
  for bay in [1, 3, 7] { tab.click("Close Bay {bay}") }
  tab.click(bed("2A"))
  expect verdict(tab) == "No other bed was found for W25."
}
