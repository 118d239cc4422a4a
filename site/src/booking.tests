// The cards, booking one, and calling off its chain.
import test_tabs { open_tab, wait }
import ./page {
  about_bed, booked_tags, cards, clock_of, costs_of, figure, log_lines, open_at, queue, steps_of,
  steps_under_way, under_way, waiter,
}
import ./rules/fixtures { booking, time }
import ./rules/journal { Decision }

with test_tabs

test "the first screen offers chains for the first patient in the queue" {
  tab = open_tab("/")
  expect queue(tab) == [
    "M41 Any ward · Isolation room Move 2 others 0 min",
    "M42 Surgical · Same-sex bay Straight in 0 min",
  ]
  expect cards(tab) == ["Move 2 others In bed at 09:00", "Move 3 others In bed at 09:00"]
  expect steps_of(tab, 1)
    == ["1 M39 7A → 1A", "2 W13 Iso 3 → 7A after a clean", "3 M41 admit to Iso 3 after a clean"]
}

test "the example in README.md goes as it's written" {
  tab = open_tab("/")
  expect tab.is_visible("5 beds are empty, but none will do for M41.")
  expect cards(tab).size == 2 and cards(tab)[0] == "Move 2 others In bed at 09:00"
  tab.click("Book option 1")
  expect under_way(tab) == ["For M41 In bed at 09:00"]
  tab.click("Run")
  wait(30s)
  expect clock_of(tab) == "Monday 09:00" and cards(tab)[0] == "Straight in In bed at once"
  tab.click("Book option 1")
  expect log_lines(tab)[..5] == [
    "09:00 M42 was admitted to 3D.",
    "09:00 You booked 3D for M42.",
    "09:00 M41 was admitted to Iso 3.",
    "08:30 W13 moved from Iso 3 to 7A.",
    "08:00 M39 moved from 7A to 1A.",
  ]
}

test "a booked chain gets its patient into bed when it said it would" {
  tab = open_tab("/")
  tab.click("Book option 1")
  expect queue(tab)[0] == "M41 Any ward · Isolation room In bed at 09:00 0 min"
  expect about_bed(tab, "1A").starts_with("1A: M39")
  tab.click("Run")
  wait(2300ms)
  expect queue(tab)[0] == "M41 Any ward · Isolation room In bed at 09:00 55 min"
  wait(200ms)
  expect clock_of(tab) == "Monday 09:00"
  expect about_bed(tab, "Iso 3") == "Iso 3: M41 · Any ward · Isolation room"
}

test "she can deal with the queue in any order, and a clean bed is taken at once" {
  tab = open_tab("/")
  tab.click(waiter(42))
  expect cards(tab)[0] == "Straight in In bed at once"
  tab.click("Book option 1")
  expect about_bed(tab, "3D") == "3D: M42 · Surgical · Same-sex bay"
  expect queue(tab).size == 1 and tab.is_visible("A bed for M41")
  tab.click("Book option 1")
  expect tab.is_visible("Nobody needs a chain")
}

test "a double click books one chain, and not the next patient's too" {
  tab = open_tab("/")
  tab.double_click("Book option 1")
  expect queue(tab)[1] == "M42 Surgical · Same-sex bay Straight in 0 min"
}

test "a chain holds its beds until it's called off, and the moves already made stay made" {
  tab = open_tab("/")
  tab.click("Book option 1")
  expect under_way(tab) == ["For M41 In bed at 09:00"]
  expect steps_under_way(tab)
    == ["1 W13 Iso 3 → 7A after a clean", "2 M41 admit to Iso 3 after a clean"]
  expect booked_tags(tab) == ["for W13", "for M41"]
  expect about_bed(tab, "7A") == "7A: being cleaned, 30 min to go · Held for W13"
  tab.click("Call off the chain for M41")
  expect booked_tags(tab) == [] and not tab.is_visible("Under way")
  expect queue(tab)[0] == "M41 Any ward · Isolation room Move 1 other 0 min"
}

test "each chain under way has its own time, and is called off by its own button" {
  tab = open_tab("/")
  tab.click("Book option 1")
  tab.click("Book option 2")
  expect under_way(tab) == ["For M41 In bed at 09:00", "For M42 In bed at 08:30"]
  expect figure(tab, "Waiting") == "2 0 admitted"
  tab.click("Call off the chain for M42")
  expect under_way(tab) == ["For M41 In bed at 09:00"]
}

test "a double click calls off one chain, and not the one that takes its place" {
  tab = open_tab("/")
  tab.resize(1440, 900)
  tab.click("Book option 1")
  tab.click("Book option 2")
  tab.double_click("Call off the chain for M41")
  expect under_way(tab) == ["For M42 In bed at 08:30"]
}

test "a chain owns up to giving away a room that isn't needed" {
  tab = open_tab("/")
  tab.click("Book option 1")
  expect steps_of(tab, 3)[1] == "2 M42 admit to Single 2 after a clean"
  expect costs_of(tab, 3) == ["M42 doesn't need a single room"]
}

test "a chain that would outlast the shift says so, before and after it's booked" {
  // M30 takes the one empty isolation room, and leaves a deep clean with an hour to go.
  tab = open_at(time(33), [Decision { at: time(33), order: booking([(30, "Iso 3")]) }])
  expect cards(tab) == ["Straight in Not this shift"]
  tab.click("Book option 1")
  expect under_way(tab) == ["For M41 Not this shift"]
}
