// Marking people as settled, and the night, when they all are.
import test_tabs { css, open_tab }
import ./page { bed, cards, names_on_plan, open_at, skip_to, steps_of, verdict, waiter }
import ./rules/fixtures { time }

with test_tabs

test "someone she marks as settled is left out of every chain" {
  tab = open_tab("/")
  tab.click(bed("Single 2"))
  expect not tab.is_visible("Mark as settled for the night")
  skip_to(tab, "Monday 18:00")
  expect tab.count(css(".steps .token", text: "W14")) > 0
  tab.click(bed("Single 2"))
  tab.click("Mark as settled for the night")
  expect verdict(tab) == "W14 is settled for the night, and can't be moved until 06:00."
  tab.click("Back to the queue")
  expect tab.count(css(".steps .token", text: "W14")) == 0
}

test "someone can only be marked as settled once" {
  tab = open_at(time(18))
  tab.click(bed("Single 2"))
  tab.click("Mark as settled for the night")
  expect tab.is_visible("W14 in Single 2") and not tab.is_visible("Mark as settled for the night")
}

test "in the night nobody can be moved, and in the morning they can again" {
  tab = open_tab("/")
  skip_to(tab, "Tuesday 02:10")
  expect tab.count(css(".piece .asleep")) == 12 and names_on_plan(tab).size == 12
  tab.click(waiter(42))
  expect cards(tab) == ["Straight in In bed at once", "Straight in In bed at once"]
  skip_to(tab, "Tuesday 06:00")
  expect tab.count(css(".piece .asleep")) == 0
  tab.click(waiter(42))
  expect steps_of(tab, 3) == ["1 W28 4A → 1A", "2 M42 admit to 4B"]
}
