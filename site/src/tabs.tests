// Two tabs share one shift, and each hears of the other's changes a moment late.
import json
import test_tabs { open_tab, wait }
import ./page { clock_of, open_at }
import ./rules/fixtures { time }
import ./rules/journal

with test_tabs

test "a clock that's running in one tab doesn't carry its time into a shift begun in another" {
  tab = open_at(time(14))
  tab.click("Run")
  tab.store(:local, "shift", json.encode(journal.set_day(:winter)), is_heard: false)
  wait(300ms)
  tab.reload()
  expect clock_of(tab) == "Monday 08:00"
}

test "undo stops the clock, even if it's running in another tab" {
  (first, second) = (open_tab("/"), open_tab("/"))
  first.click("Book option 1")
  first.click("Run")
  wait(500ms)
  second.click("Undo")
  wait(3s)
  expect clock_of(second) == "Monday 08:00"
}
