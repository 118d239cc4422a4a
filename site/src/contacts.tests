// On the first day, a bug is suspected in Bay 4 from 13:20 until 21:40.
import test_tabs { BrowserTab, css, open_tab }
import ./page { bed, skip_to, warnings }

with test_tabs

fn bed_moves(tab: BrowserTab) -> Text { tab.texts(css(".figures div"))[5] }

fn with_w28_in_a_single_room() -> BrowserTab {
  tab = open_tab("/")
  skip_to(tab, "Monday 14:40")
  tab.click(bed("4A"))
  tab.click(bed("Single 1"))
  expect warnings(tab) == [[]]
  tab.click("Book option 1")
  expect bed_moves(tab) == "Bed moves 1 0 bug risks"
  tab
}

test "a stop in a single room doesn't hide the risk of going on to a bay" {
  tab = with_w28_in_a_single_room()
  tab.click(bed("Single 1"))
  tab.click(bed("8A"))
  expect warnings(tab) == [["Moving W28 could spread the bug"]]
  tab.click("Book option 1")
  if each(false, true) { tab.reload() }
  expect bed_moves(tab) == "Bed moves 2 1 bug risk"
  expect tab.texts(css(".log li")).filter(line => line.contains("W28 moved")) == [
    "14:40 W28 moved from Single 1 to 8A, risking the bug.",
    "14:40 W28 moved from 4A to Single 1.",
  ]
  expect tab.texts(css(".room.infected h3")) == ["Bay 4 women"]
}

test "once the bay is clear, she can go on to another" {
  tab = with_w28_in_a_single_room()
  tab.click("Close Bay 4")
  skip_to(tab, "Monday 21:40")
  tab.click(bed("Single 1"))
  tab.click(bed("8A"))
  expect warnings(tab) == [[]]
  tab.click("Book option 1")
  expect bed_moves(tab) == "Bed moves 2 0 bug risks"
}
