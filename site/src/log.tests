import test_tabs { css, open_tab }
import ./page { bed, skip_to, waiter }

with test_tabs

test "the log tells the story of a chain, newest first" {
  tab = open_tab("/")
  tab.click("Book option 1")
  skip_to(tab, "Monday 09:50")
  expect tab.texts(css(".log li")) == [
    "09:50 W43 needs a bed.",
    "09:00 M41 was admitted to Iso 3.",
    "08:30 W13 moved from Iso 3 to 7A.",
    "08:00 M39 moved from 7A to 1A.",
    "08:00 You booked Iso 3 for M41.",
    "08:00 M42 needs a bed.",
    "08:00 M41 needs a bed.",
  ]
  expect tab.texts(css(".news")) == ["09:50 · W43 needs a bed."]
}

test "the news says why a chain was called off" {
  tab = open_tab("/")
  tab.click("Book option 1")
  tab.click("Close Bay 7")
  expect tab.has_text(css(".news"), "08:00 · The chain for M41 was called off, as Bay 7 is closed.")
}

test "a move that risks the bug is logged and counted" {
  tab = open_tab("/")
  skip_to(tab, "Monday 15:50")
  tab.click(waiter(44))
  tab.click(bed("4B"))
  tab.click("Book option 1")
  expect tab.texts(css(".log li"))[0] == "15:50 W44 was admitted to 4B, risking the bug."
  expect tab.texts(css(".figures div"))[5] == "Bed moves 0 1 bug risk"
}
