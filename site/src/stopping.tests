// When the clock stops because someone who is waiting has a chance that they didn't have.
import test_tabs { BrowserTab, css, wait }
import ./page { book_everyone_until, clock_of, open_saved }
import ./rules/journal { Journal }

with test_tabs

fn labels(tab: BrowserTab) -> List<Text> { tab.texts(css(".waiter .badge")) }

// Runs the clock for one tick, presses the button, and leaves the clock to stop by itself.
fn press_while_running(tab: BrowserTab, button: Str) {
  tab.click("Run")
  wait(300ms)
  tab.click(button)
  wait(30s)
}

test "reopening a bay stops the clock before the planned admissions are missed" {
  tab = open_saved(Journal { scenario: :short_staffed, seed: 11 })
  book_everyone_until(tab, "Tuesday 07:00")
  tab.click("Close Bay 5")
  men = css("#waiter-71 .badge, #waiter-73 .badge, #waiter-75 .badge")
  expect tab.texts(men) == ["No way in", "No way in", "No way in"]
  press_while_running(tab, "Reopen Bay 5")
  expect clock_of(tab) == "Tuesday 07:05"
  expect tab.texts(men) == ["Straight in", "Straight in", "Straight in"]
}

test "reopening a bay stops the clock if it gives someone a way in" {
  tab = open_saved(journal.set_day(:short_staffed))
  tab.click("Close Bay 1")
  expect labels(tab)[1] == "No way in"
  press_while_running(tab, "Reopen Bay 1")
  expect clock_of(tab) == "Monday 08:05" and labels(tab)[1] == "Move 2 others"
}

test "reopening a bay that changes nobody's label leaves the clock running" {
  tab = open_saved(journal.set_day(:short_staffed))
  before = labels(tab)
  tab.click("Close Bay 7")
  expect labels(tab) == before
  press_while_running(tab, "Reopen Bay 7")
  expect clock_of(tab) == "Monday 10:15"
}

test "calling off a chain stops the clock if it gives someone else a way in" {
  tab = open_saved(journal.set_day(:short_staffed))
  tab.click("Book option 1")
  expect labels(tab)[1] == "No way in"
  press_while_running(tab, "Call off the chain for W41")
  expect clock_of(tab) == "Monday 08:05" and labels(tab) == ["Move 1 other", "Move 1 other"]
}

test "calling off a chain leaves the clock running if only its own patient gets cards" {
  tab = open_saved(journal.set_day(:ordinary))
  tab.click("Book option 1")
  press_while_running(tab, "Call off the chain for M41")
  expect clock_of(tab) == "Monday 09:50" and labels(tab)[0] == "Move 1 other"
}
