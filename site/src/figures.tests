// The running figures, the table of waits and the chart.
import test_tabs { BrowserTab, css, open_tab }
import ./page { figure, figures, open_at, open_saved, skip_to, waits }
import ./rules/fixtures { time }
import ./rules/journal { Journal }

with test_tabs

// M41 is admitted at 09:00 after two moves. M42 is left to wait, and so is everyone after him.
fn morning(until: Str) -> BrowserTab {
  tab = open_tab("/")
  tab.click("Book option 1")
  skip_to(tab, until)
  tab
}

test "the figures at the start" {
  tab = open_tab("/")
  expect figures(tab) == [
    "Waiting 2 0 admitted",
    "Mean wait 0 min longest 0 min",
    "Over 4 hours 0 of 2 so far",
    "Empty beds 5 4 clean, 1 dirty",
    "Cleaners 2 1 busy",
    "Bed moves 0 0 bug risks",
  ]
}

test "the figures count those who are still waiting" {
  // The waits are 60, 245, 135, 45, 45 and 0 minutes.
  tab = morning("Monday 12:05")
  expect figures(tab) == [
    "Waiting 5 1 admitted",
    "Mean wait 1 h 28 min longest 4 h 5 min",
    "Over 4 hours 1 of 6 so far",
    "Empty beds 4 4 clean, 0 dirty",
    "Cleaners 2 0 busy",
    "Bed moves 2 0 bug risks",
  ]
  expect tab.texts(css(".overdue .token")) == ["M42"]
}

test "one cleaner goes home for the night" {
  expect figure(morning("Tuesday 00:25"), "Cleaners") == "1 0 busy"
}

test "the table lists every wait, and sorts them by their length" {
  tab = morning("Monday 09:50")
  expect waits(tab) == [
    "M41 Mon 08:00 Iso 3 1 h",
    "M42 Mon 08:00 None yet 1 h 50 min",
    "W43 Mon 09:50 None yet 0 min",
  ]
  tab.click("Waited")
  expect tab.texts(css(".waits tbody td:first-child")) == ["W43", "M41", "M42"]
}

test "the chart steps when someone is admitted or arrives" {
  // The top is 8, and an hour is 3.85 across. The queue goes 2, 1, 2, and the empty beds 5, 4.
  tab = morning("Monday 09:50")
  expect tab.attribute(css("path.waiting"), "d") == "M 0 6 H 3.8 V 7 H 7.1 V 6 V 8 H 0 Z"
  expect tab.attribute(css("path.beds"), "d") == "M 0 3 H 3.8 V 4 H 7.1 V 4"
  expect tab.texts(css(".chart .count")) == ["0", "4", "8"]
}

test "the chart grows to fit its highest figure" {
  // Thirteen discharges and one admission leave 17 beds empty.
  tab = morning("Tuesday 07:00")
  expect tab.texts(css(".chart .count")) == ["0", "9", "18"]
  expect tab.attribute(css(".chart svg"), "aria-label")
    == "The queue has reached 13, and the empty beds 17."
}

test "the bar under someone who is waiting fills up over four hours" {
  tab = morning("Monday 11:20")
  expect tab.attribute(css("#waiter-42 .fuse"), "style") == "width: 83%;"
}

test "the chart grows for a long queue too" {
  // By 13:00 on this day, eleven people are waiting and six beds are empty.
  tab = open_saved(Journal { scenario: :winter, seed: 1, now: time(13) })
  expect tab.texts(css(".chart .count")) == ["0", "6", "12"]
}

test "the chart shades the night, and marks the time" {
  // The shift lasts 26 hours. The night starts after 13 of them, and lasts for 9.
  // By 14:30, three discharges have left eight beds empty.
  tab = open_at(time(14, 30))
  expect tab.attribute(css("rect.night"), "x") == "50"
  expect (tab.attribute(css("rect.night"), "width") else "").starts_with("34.6")
  expect tab.attribute(css("path.now"), "d") == "M 25 0 V 8"
}

test "a wait is flagged everywhere once it's over four hours, and not before" {
  flags = [".figures .bad", ".waiter.overdue", ".waits .danger"]
  on_target = open_at(time(12))
  expect flags.map(flag => on_target.count(css(flag))) == [0, 0, 0]

  // M41 and M42 both came at 08:00.
  over = open_at(time(12, 5))
  expect flags.map(flag => over.count(css(flag))) == [1, 2, 2]
  expect over.attribute(css("#waiter-42 .fuse"), "style") == "width: 100%;"
}
