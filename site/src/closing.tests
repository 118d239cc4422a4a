// Closing and reopening bays, and the alerts that suggest it.
import test_tabs { BrowserTab, css, open_tab }
import ./page { bed, open_saved, queue, skip_to, steps_of, suspected_bays, verdict, waiter }
import ./rules/journal

with test_tabs

fn alerts(tab: BrowserTab) -> List<Text> { tab.texts(css(".alerts strong")) }

test "a closed bay drops out of the proposals until it's reopened" {
  tab = open_tab("/")
  tab.click(waiter(42))
  tab.click("Close Bay 3")
  expect tab.texts(bed("3D")) == ["3D Empty Closed"] and tab.texts(css(".sign")) == ["Closed"]
  expect steps_of(tab, 1) == ["1 M19 5B → 1A", "2 M42 admit to 5B after a clean"]
  tab.click("Reopen Bay 3")
  expect steps_of(tab, 1) == ["1 M42 admit to 3D"]
}

test "closing a bay calls off the chain that was bound for it" {
  tab = open_tab("/")
  tab.click("Book option 1")
  expect tab.is_visible("Under way")
  tab.click("Close Bay 7")
  expect not tab.is_visible("Under way")
  expect queue(tab)[0] == "M41 Any ward · Isolation room No way in 0 min"
}

test "with every empty bed shut away, the page says that there's no way in" {
  tab = open_tab("/")
  for bay in [1, 3, 7] { tab.click("Close Bay {bay}") }
  expect queue(tab)[0] == "M41 Any ward · Isolation room No way in 0 min"
  expect verdict(tab)
    == "No chain that moves up to 3 others would free a bed. Reopening a bay might help."
}

test "an alert offers to close a bay that has a bug, and to reopen it once it's clear" {
  tab = open_tab("/")
  skip_to(tab, "Monday 13:20")
  expect tab.has_text(css(".alerts"), "Suspected stomach bug in Bay 4.")
  tab.click("Close it")
  expect tab.texts(css(".sign")) == ["Bug Closed"] and not tab.is_visible("Close it")
  expect alerts(tab) == []
  skip_to(tab, "Monday 21:40")
  expect tab.has_text(css(".alerts"), "Bay 4 is clear of the bug")
  tab.click("Reopen it")
  expect tab.count(css(".sign")) == 0
}

test "only a bay that has had the bug is drawn with it, or said to be clear of it" {
  tab = open_tab("/")
  tab.click("Close Bay 1")
  skip_to(tab, "Monday 13:20")
  expect suspected_bays(tab) == ["Bay 4 women"]
  expect tab.texts(css(".room.closed h3")) == ["Bay 1 men"]
  expect alerts(tab) == ["Suspected stomach bug in Bay 4."]
}

test "a double click answers one alert, and not the one that takes its place" {
  tab = open_saved(journal.set_day(:winter))
  tab.resize(1440, 900)
  skip_to(tab, "Monday 12:15")
  expect alerts(tab) == ["Suspected stomach bug in Bay 1.", "Suspected stomach bug in Bay 7."]
  tab.double_click(css(".alerts > :first-child button"))
  expect tab.is_visible("Reopen Bay 1") and tab.is_visible("Close Bay 7")
  expect alerts(tab) == ["Suspected stomach bug in Bay 7."]
}
