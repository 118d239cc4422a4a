// Contacts of a bug. On the opening day, one is suspected in Bay 4 from 13:20 until 21:40.
import test_tabs { BrowserTab, css, open_tab }
import ./page { bed, figure, log_lines, open_at, open_saved, skip_to, suspected_bays, warnings }
import ./rules/fixtures { booking, time }
import ./rules/journal { Decision, Journal }

with test_tabs

const been_in_bay_4 = "Has been in Bay 4, where a bug is suspected."

fn with_w28_in_a_single_room() -> BrowserTab {
  tab = open_tab("/")
  skip_to(tab, "Monday 14:40")
  tab.click(bed("4A"))
  tab.click(bed("Single 1"))
  expect warnings(tab) == [[]]
  tab.click("Book option 1")
  expect figure(tab, "Bed moves") == "1 0 bug risks"
  tab
}

test "a stop in a single room doesn't hide the risk of going on to a bay" {
  tab = with_w28_in_a_single_room()
  tab.click(bed("Single 1"))
  expect tab.texts(css(".contact")) == [been_in_bay_4]
  tab.click(bed("8A"))
  expect warnings(tab) == [["Moving W28 could spread the bug"]]
  tab.click("Book option 1")
  if each(false, true) { tab.reload() }
  expect figure(tab, "Bed moves") == "2 1 bug risk"
  expect log_lines(tab).filter(line => line.contains("W28 moved")) == [
    "14:40 W28 moved from Single 1 to 8A, risking the bug.",
    "14:40 W28 moved from 4A to Single 1.",
  ]
  expect suspected_bays(tab) == ["Bay 4 women"]
}

test "once the bay is clear, she can go on to another" {
  tab = with_w28_in_a_single_room()
  tab.click("Close Bay 4")
  skip_to(tab, "Monday 21:40")
  tab.click(bed("Single 1"))
  expect tab.is_visible("W28 in Single 1") and not tab.is_visible(been_in_bay_4)
  tab.click(bed("8A"))
  expect warnings(tab) == [[]]
  tab.click("Book option 1")
  expect figure(tab, "Bed moves") == "2 0 bug risks"
}

test "someone who is still in the bay is a contact, and someone next door isn't" {
  tab = open_at(time(13, 20))
  tab.click(bed("4B"))
  expect tab.texts(css(".contact")) == [been_in_bay_4]
  tab.click(bed("5B"))
  expect tab.is_visible("M19 in 5B") and tab.count(css(".contact")) == 0
}

test "a contact's panel names each bay until it's clear" {
  // On this day, Bay 1 is suspected from 10:45 until 15:00, and Bay 7 from 12:15 until 16:45.
  decisions = [
    Decision { at: time(12), order: booking([(27, "Single 1"), (10, "1D")]) },
    Decision { at: time(13), order: booking([(37, "Iso 1"), (10, "7A")]) },
  ]

  for (now, bays) in [(time(14, 55), "1 7"), (time(15), "7"), (time(16, 45), "")] {
    tab = open_saved(Journal { ..journal.set_day(:winter), decisions, now })
    tab.click(bed("7A"))
    expect tab.is_visible("W10 in 7A")
    expect tab.texts(css(".contact"))
      == bays.words().list().map(bay => "Has been in Bay {bay}, where a bug is suspected.")
  }
}
