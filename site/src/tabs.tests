// Two tabs share one shift, and each hears of the other's changes a moment late.
import test_tabs { open_tab, wait }
import ./page {
  about_bed, clock_of, has_saved, open_at, opening_day, queue, steps_of, store_journal, waiter,
}
import ./rules/clock
import ./rules/fixtures { booking, time }
import ./rules/journal { Decision }

with test_tabs

test "two tabs share one shift, so a bed that one gives away is gone in the other" {
  (first, second) = (open_tab("/"), open_tab("/"))
  first.click(waiter(42))
  second.click(waiter(42))
  first.click("Book option 1")
  expect about_bed(second, "3D").starts_with("3D: M42") and queue(second).size == 1
}

test "if another tab has just given the bed away, her order is refused and isn't saved" {
  tab = open_tab("/")
  tab.click(waiter(42))
  expect steps_of(tab, 1) == ["1 M42 admit to 3D"]
  rival = Decision { at: time(8), order: booking([(24, "3D")]) }
  store_journal(tab, opening_day(time(8), [rival]), is_heard: false)
  tab.click("Book option 1")
  expect tab.is_visible("Things have changed, so that can't be done now.")
  tab.reload()
  expect about_bed(tab, "3D").starts_with("3D: M24") and queue(tab).size == 2
  tab.click("Undo")
  expect about_bed(tab, "3D") == "3D: empty and clean" and tab.is_disabled("Undo")
}

test "a clock that's running in one tab doesn't carry its time into a shift begun in another" {
  tab = open_at(time(14))
  tab.click("Run")
  store_journal(tab, journal.set_day(:winter), is_heard: false)
  wait(300ms)
  tab.reload()
  expect clock_of(tab) == "Monday 08:00"
}

test "undo stops the clock, even if it's running in another tab" {
  (first, second) = (open_tab("/"), open_tab("/"))
  first.click("Book option 1")
  first.click("Run")
  wait(500ms)
  second.click("Undo")
  wait(3s)
  expect clock_of(second) == "Monday 08:00"
}

const closing = Decision { at: time(8), order: :close(:bay_8) }

// What another tab might make of a shift that has that one decision, and has got to 08:10.
const elsewhere = [
  opening_day(time(8), []),
  opening_day(time(14), [closing]),
  opening_day(time(8, 10), [closing, Decision { at: time(8, 10), order: :close(:bay_2) }]),
  journal.set_day(:winter),
]

test "no control changes a shift that she hasn't seen, and the tab then catches up" {
  tab = open_at(time(8, 10), [closing])
  newer = elsewhere[each(0..elsewhere.size)]
  store_journal(tab, newer, is_heard: false)
  tab.click(each("Run", "Skip ahead", "Undo", "Book option 1", "Close Bay 1", "Reopen Bay 8"))
  wait(1s)
  expect has_saved(tab, newer)
  expect clock_of(tab) == "Monday {clock.time_of_day(newer.now)}" and tab.is_visible("Run")
}

test "any change from another tab stops this one's clock" {
  tab = open_at(time(8, 10), [closing])
  newer = elsewhere[each(0..elsewhere.size)]
  tab.click("Run")
  store_journal(tab, newer)
  expect tab.is_visible("Run")
  wait(1s)
  expect has_saved(tab, newer)
}
