// The end of the shift, and the comparison with the autopilot.
import test_tabs { BrowserTab, css, open_tab }
import ./page {
  Player, book_everyone_until, cards, clock_of, debrief_figure, debrief_figures, has_saved, open_at,
  open_saved, skip_to, text_of,
}
import ./rules/fixtures { booking, time }
import ./rules/journal { Decision, Journal }

with test_tabs

fn outcome(tab: BrowserTab) -> Text { text_of(tab, ".comparison strong") }

// The figures that are marked as better than the other player's.
fn better_figures(tab: BrowserTab, player: Player) -> List<Text> {
  tab.texts(css(".debrief td:nth-child({player.column}) .success"))
}

test "a manager who does nothing is told what it cost" {
  tab = open_tab("/")
  skip_to(tab, "Tuesday 10:00")
  expect tab.is_visible("You found beds for 0 of 14 people")

  // The ten emergencies waited 11,705 minutes in all, and the four planned admissions 180 each.
  expect debrief_figures(tab, :manager) == [
    ("Left without a bed", "14"),
    ("Planned admissions missed", "4"),
    ("Waits over 4 hours", "10"),
    ("Mean wait", "14 h 48 min"),
    ("Longest wait", "26 h"),
    ("Bed moves", "0"),
    ("Moves that risked a bug", "0"),
  ]
  expect better_figures(tab, :manager) == ["0", "0"]
  expect better_figures(tab, :autopilot).size == 5
  expect outcome(tab) == "You did better on 2 measures, and worse on 5."
}

test "a manager who always books the first card matches the autopilot" {
  tab = open_tab("/")
  book_everyone_until(tab, "Tuesday 10:00")
  expect tab.is_visible("You found beds for 14 of 14 people")
  expect tab.is_visible("You matched it on every measure.")
  expect tab.count(css(".debrief .success")) == 0
  tab.click("Play this day again")
  expect clock_of(tab) == "Monday 08:00" and tab.count(css("dialog")) == 0
  expect tab.is_disabled("Undo")
}

test "she doesn't beat it just because one booking made way for someone earlier in the queue" {
  // At 09:40, M44 has no way in until the chain for W46 is booked.
  tab = open_saved(Journal { scenario: :ordinary, seed: 12 })
  book_everyone_until(tab, "Tuesday 10:00")
  expect outcome(tab) == "You matched it on every measure."
}

test "the autopilot books the first card too, on a day when bugs change which that is" {
  // On day 14, someone's first card is longer than their last, which is risky.
  tab = open_saved(Journal { scenario: :winter, seed: each(601, 14) })
  book_everyone_until(tab, "Tuesday 10:00")
  expect outcome(tab) == "You matched it on every measure."
}

test "playing a day again keeps its scenario and its number" {
  tab = open_saved(Journal { scenario: :winter, seed: 12, now: time(34) })
  tab.click("Play this day again")
  expect has_saved(tab, Journal { scenario: :winter, seed: 12 })
}

test "the debrief counts her moves, and apart from them those that risked the bug" {
  // Bay 4 has the bug at 14:00, so only W28's move is risky.
  decisions = [(28, "8A"), (19, "1A"), (39, "1C")].map(step => {
    Decision { at: time(14), order: booking([step]) }
  })

  tab = open_at(time(34), decisions)
  expect debrief_figure(tab, :manager, "Bed moves") == "3"
  expect debrief_figure(tab, :manager, "Moves that risked a bug") == "1"
}

test "after the shift she can look back and undo, but not give orders" {
  tab = open_tab("/")
  tab.click("Close Bay 1")
  skip_to(tab, "Tuesday 10:00")
  tab.click("Look back")
  expect tab.is_disabled("Run") and tab.is_disabled("Close Bay 2") and cards(tab) == []
  tab.click("See the debrief")
  tab.press("escape")
  tab.click("Undo")
  expect clock_of(tab) == "Monday 08:00" and tab.is_visible("Close Bay 1")
}

test "the debrief leads on to another day, with no warning that a shift would be lost" {
  tab = open_tab("/")
  tab.click("Book option 1")
  tab.click("New shift")
  warning = "Starting ends the shift that you're in."
  expect tab.is_visible(warning)
  tab.click("Cancel")
  skip_to(tab, "Tuesday 10:00")
  tab.click("Look back")
  expect tab.is_visible("The shift is over")
  tab.click("See the debrief")
  tab.click("Another day")
  expect tab.texts(css("dialog h2")) == ["New shift"] and not tab.is_visible(warning)
  expect tab.value("Day number").to_int() is not none
}
