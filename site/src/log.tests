// The log, and the news in the top bar.
import test_tabs { open_tab }
import ./page { bed, figure, log_lines, news, open_at, skip_to, waiter }
import ./rules/fixtures { booking, time }
import ./rules/journal { Decision }

with test_tabs

test "the log tells the story of a chain, newest first" {
  tab = open_tab("/")
  tab.click("Book option 1")
  skip_to(tab, "Monday 09:50")
  expect log_lines(tab) == [
    "09:50 W43 needs a bed.",
    "09:00 M41 was admitted to Iso 3.",
    "08:30 W13 moved from Iso 3 to 7A.",
    "08:00 M39 moved from 7A to 1A.",
    "08:00 You booked Iso 3 for M41.",
    "08:00 M42 needs a bed.",
    "08:00 M41 needs a bed.",
  ]
  expect news(tab) == "09:50 · W43 needs a bed."
}

test "the news says why a chain was called off" {
  tab = open_tab("/")
  tab.click("Book option 1")
  tab.click("Close Bay 7")
  expect news(tab).contains("08:00 · The chain for M41 was called off, as Bay 7 is closed.")
}

test "a move that risks the bug is logged and counted" {
  tab = open_tab("/")
  skip_to(tab, "Monday 15:50")
  tab.click(waiter(44))
  tab.click(bed("4B"))
  tab.click("Book option 1")
  expect log_lines(tab)[0] == "15:50 W44 was admitted to 4B, risking the bug."
  expect figure(tab, "Bed moves") == "0 1 bug risk"
}

test "the log says who went home or was settled, when that ends a chain" {
  // W33 goes home at 13:05, while she's waiting for the bed that W13 has left.
  leaver = Decision { at: time(13), order: booking([(39, "1A"), (13, "7B"), (33, "Iso 3")]) }
  expect log_lines(open_at(time(13, 5), [leaver]))[..2]
    == ["13:05 The chain for W33 was called off, as W33 went home.", "13:05 W33 went home from 8A."]

  sleeper = Decision { at: time(18), order: booking([(14, "4B"), (17, "Single 2")]) }
  tab = open_at(time(18), [sleeper])
  tab.click(bed("Iso 2"))
  tab.click("Mark as settled for the night")
  expect log_lines(tab)[..2] == [
    "18:00 The chain for W17 was called off, as W17 is settled.",
    "18:00 You marked W17 as settled.",
  ]
}

test "the log says which bays she closed and reopened" {
  tab = open_tab("/")
  for button in ["Close Bay 1", "Close Bay 2", "Reopen Bay 1"] { tab.click(button) }
  expect log_lines(tab)[..3]
    == ["08:00 You reopened Bay 1.", "08:00 You closed Bay 2.", "08:00 You closed Bay 1."]
}

test "the news keeps the time at which it happened, and the log says when a bug has cleared" {
  expect news(open_at(time(10))) == "09:50 · W43 needs a bed."
  expect log_lines(open_at(time(21, 40)))[0] == "21:40 Bay 4 is clear of the bug."
}

test "the log says when the night begins and ends" {
  tab = open_tab("/")
  skip_to(tab, "Tuesday 06:00")
  expect log_lines(tab).has("21:00 People are starting to settle for the night.")
  expect log_lines(tab).has("06:00 It's morning, and people can be moved again.")
}
