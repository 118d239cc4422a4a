// Making room for tomorrow's planned admissions, and keeping their beds.
import test_tabs { BrowserTab, css, open_tab }
import ./page {
  Player, about_bed, bed, book_everyone_until, booked_tags, busy_cleaner_count, card_forecasts,
  cards, clock_of, comparison, debrief_figure, figure, forecast_label, label_of, labels, left_out,
  log_lines, names_in_queue, news, open_saved, panel_buttons, picked_in_lists, planned,
  proposed_tags, queue, run_for, score, skip_to, steps_of, steps_under_way, under_way, verdict,
  waiter, waits_of, warnings,
}
import ./rules/journal { Journal }

with test_tabs

fn the_evening() -> BrowserTab {
  tab = open_tab("/")
  book_everyone_until(tab, "Monday 20:00")
  tab
}

fn keep_for(tab: BrowserTab, id: Int) {
  tab.click(planned(id))
  tab.click("Book option 1")
}

fn last_steps(tab: BrowserTab) -> List<Text> {
  tab.texts(css(".option .steps li:last-child .route"))
}

test "in the evening, she can move someone out and keep their bed for a planned patient" {
  tab = the_evening()
  expect score(tab) == "2 of 4 would fit" and figure(tab, "Bed moves").starts_with("12 ")
  expect verdict(tab).contains("Pick a planned patient in the forecast")
  tab.click(planned(71))
  expect tab.is_visible("A bed for W71") and cards(tab) == ["Move 1 other Ready at 20:30"]
  expect steps_of(tab, 1) == ["1 W14 5B → 2D", "2 W71 keep 5B after a clean"]
  expect proposed_tags(tab) == ["1 W14", "2 W71"]
  expect card_forecasts(tab) == ["3 of the planned would fit, instead of 2"]

  tab.click("Book option 1")
  expect about_bed(tab, "2D").starts_with("2D: W14") and figure(tab, "Bed moves").starts_with("13 ")
  expect forecast_label(tab, 71) == "5B kept"
    and score(tab) == "3 of 4 would fit"
    and names_in_queue(tab) == ["W48"]
  expect booked_tags(tab).has("kept for W71")
  expect about_bed(tab, "5B").ends_with(" · Kept for W71")
  expect log_lines(tab)[1] == "20:00 You kept 5B for W71."
  expect under_way(tab).has("For W71 Ready at 20:30") and waits_of(tab, "W71") == []

  before = tab.texts(css(".plan, .forecast"))
  tab.click(planned(73))
  expect not warnings(tab).is_empty() and warnings(tab).all(it => not it.is_empty())
  expect card_forecasts(tab)[0] == "4 of the planned would fit, instead of 3"
  tab.reload()
  expect tab.texts(css(".plan, .forecast")) == before
}

test "kept beds stay empty through the night's emergencies, and are taken at 07:00" {
  tab = the_evening()
  keep_for(tab, 71)
  for (id, card, step) in [
    (72, "Straight in Ready at 20:15", "keep Single 3"),
    (74, "Straight in Ready now", "keep 7B"),
  ] {
    tab.click(planned(id))
    expect cards(tab)[0] == card and last_steps(tab)[0] == step
    tab.click("Book option 1")
  }

  book_everyone_until(tab, "Tuesday 00:25")
  expect tab.is_visible("A bed for W49") and not cards(tab).is_empty()
  expect not last_steps(tab).has("admit to Single 3")
  tab.click(planned(73))
  expect cards(tab) == []
  expect verdict(tab).contains("There may be one at 06:00, when people can be moved again.")
  tab.click("Back to the queue")

  book_everyone_until(tab, "Tuesday 02:10")
  expect tab.is_visible("A bed for M50") and not cards(tab).is_empty()
  expect not last_steps(tab).has("admit to 7B")

  book_everyone_until(tab, "Tuesday 06:00")
  run_for(tab, 55)
  expect clock_of(tab) == "Tuesday 06:55" and score(tab) == "3 of 4 would fit"
  beds = [("W71", "5B"), ("W72", "Single 3"), ("M74", "7B")]
  expect beds.all(
    ((who, name)) => about_bed(tab, name) == "{name}: empty and clean · Kept for {who}"
  )

  tab.click("Skip ahead")
  expect clock_of(tab) == "Tuesday 07:00" and score(tab) == "3 of 4 admitted"
  expect beds.all(((who, name)) => waits_of(tab, who) == ["{who} Tue 07:00 {name} 0 min"])
  expect names_in_queue(tab) == ["W73"] and tab.count(css(".forecast button")) == 0
}

test "closing the bay calls off a chain for tomorrow, ready or not, and Undo keeps the bed again" {
  tab = the_evening()
  keep_for(tab, 71)
  if each(false, true) { skip_to(tab, "Tuesday 00:25") }
  before = score(tab)
  tab.click("Close Bay 5")
  expect news(tab).contains("The chain for W71 was called off, as Bay 5 is closed.")
  expect about_bed(tab, "2D").starts_with("2D: W14") and forecast_label(tab, 71) == "No bed"
  expect not booked_tags(tab).has("kept for W71")
  if clock_of(tab) == "Monday 20:00" { expect score(tab) == "2 of 4 would fit" }
  tab.click("Undo")
  expect forecast_label(tab, 71) == "5B kept" and score(tab) == before
}

test "a planned patient isn't counted while their chain is making room" {
  tab = open_tab("/")
  tab.click(planned(72))
  expect cards(tab)[0] == "Move 2 others Ready at 09:00"
  expect steps_of(tab, 1)
    == ["1 M39 7A → 1A", "2 W13 Iso 3 → 7A after a clean", "3 W72 keep Iso 3 after a clean"]
  tab.click("Book option 1")
  expect forecast_label(tab, 72) == "Making room" and score(tab) == "0 of 4 would fit"
  expect left_out(tab) == "No bed is set aside for 1 person who is waiting."

  run_for(tab, 30)
  expect about_bed(tab, "7A").starts_with("7A: W13")
    and under_way(tab) == ["For W72 Ready at 09:00"]
  expect forecast_label(tab, 72) == "Iso 3 kept" and score(tab) == "1 of 4 would fit"
  run_for(tab, 30)
  expect clock_of(tab) == "Monday 09:00" and not tab.is_visible("Under way")
  expect about_bed(tab, "Iso 3") == "Iso 3: empty and clean · Kept for W72"
}

test "an emergency's chain takes a cleaner from the last chain for tomorrow" {
  tab = open_tab("/")
  tab.click(planned(71))
  expect steps_of(tab, 1) == ["1 M24 1B → 3D", "2 W28 4A → 1A", "3 W71 keep 4A after a clean"]
  tab.click("Book option 1")
  keep_for(tab, 74)
  expect under_way(tab) == ["For W71 Ready at 08:30", "For M74 Ready at 08:30"]
  tab.click(waiter(42))
  expect cards(tab)[0] == "Move 1 other In bed at 08:30"
  tab.click("Book option 1")
  expect busy_cleaner_count(tab) == 2
  expect ["Single 2", "4A"].all(name => about_bed(tab, name).contains("being cleaned"))
  expect under_way(tab)
    == ["For W71 Ready at 08:30", "For M74 Ready at 09:00", "For M42 In bed at 08:30"]
}

test "if a kept bed isn't ready at 07:00, its patient joins the queue with an ordinary chain" {
  tab = open_tab("/")
  book_everyone_until(tab, "Tuesday 06:00")
  run_for(tab, 45)
  tab.click(planned(71))
  expect cards(tab)[0] == "Move 1 other Ready at 07:15"
  expect steps_of(tab, 1) == ["1 W28 4A → 2D", "2 W71 keep 4A after a clean"]
  tab.click("Book option 1")
  skip_to(tab, "Tuesday 07:00")
  expect queue(tab)[0] == "W71 Surgical · Same-sex bay In bed at 07:15 0 min"
  expect booked_tags(tab) == ["for W71"]
  expect steps_under_way(tab) == ["1 W71 admit to 4A after a clean"]
  skip_to(tab, "Tuesday 07:15")
  expect waits_of(tab, "W71") == ["W71 Tue 07:00 4A 15 min"]
}

test "she can pick the bed to keep, and is told if it won't do" {
  tab = open_tab("/")
  tab.click(planned(74))
  expect picked_in_lists(tab) == ["M74"]
  tab.click(bed("3D"))
  expect verdict(tab) == "3D won't do for M74. Wrong ward."
  tab.click(bed("7B"))
  expect last_steps(tab) == ["keep 7B"]
}

test "she can release a bed from its patient's panel, and the moves that were made stay made" {
  tab = the_evening()
  keep_for(tab, 71)
  tab.click(planned(71))
  expect verdict(tab) == "5B is kept for W71."
  tab.click("Release 5B")
  expect log_lines(tab)[0] == "20:00 You released 5B, which was kept for W71."
  expect about_bed(tab, "2D").starts_with("2D: W14")
    and cards(tab)[0] == "Straight in Ready at 20:30"
  tab.reload()
  expect not about_bed(tab, "5B").contains("Kept") and forecast_label(tab, 71) != "5B kept"
  tab.click("Undo")
  expect forecast_label(tab, 71) == "5B kept"
}

test "an emergency who needs a kept bed only gets it if she releases it" {
  tab = open_tab("/")
  tab.click(waiter(42))
  tab.click("Book option 1")
  expect queue(tab) == ["M41 Any ward · Isolation room Move 2 others 0 min"]
  tab.click(planned(74))
  expect cards(tab)[0] == "Straight in Ready at 08:30" and last_steps(tab)[0] == "keep 7B"
  tab.click("Book option 1")
  expect queue(tab) == ["M41 Any ward · Isolation room Needs a kept bed 0 min"]
  expect cards(tab) == [] and panel_buttons(tab) == ["Release 7B, kept for M74"]
  tab.click("Release 7B, kept for M74")
  expect cards(tab)[0].starts_with("Move 2 others") and panel_buttons(tab) == []
  tab.click("Undo")
  expect forecast_label(tab, 74) == "7B kept"
}

test "each release that would help has a button, which brings up their cards for any bed" {
  // W41 is first in the queue, and no release would help her.
  tab = open_saved(Journal { scenario: :ordinary, seed: 118 })
  for id in 71..=74 { keep_for(tab, id) }
  expect labels(tab) == ["No way in", "Needs a kept bed"]
  expect tab.is_visible("A bed for W41") and not tab.has_text(css(".patient"), "kept")
  tab.click(waiter(42))
  expect panel_buttons(tab)
    == ["Release 6B, kept for W72", "Release 3D, kept for W73", "Release 6A, kept for W74"]
  tab.click(bed("2A"))
  tab.click("Release 3D, kept for W73")
  expect tab.is_visible("A bed for W42") and not cards(tab).is_empty()
  expect log_lines(tab)[0] == "08:00 You released 3D, which was kept for W73."
}

test "if it would take several releases, the panel only says that they might help" {
  tab = open_saved(Journal { scenario: :ordinary, seed: 405 })
  for id in [71, 72] { keep_for(tab, id) }
  tab.click(waiter(42))
  expect label_of(tab, 42) == "No way in"
  expect verdict(tab).contains("Releasing kept beds might help.")
  expect panel_buttons(tab) == []
}

test "a bed can be kept and released from the keyboard" {
  tab = open_tab("/")
  tab.press_in(planned(74), "enter")
  tab.press("b")
  expect forecast_label(tab, 74) == "7B kept"
  tab.press_in(planned(74), "space")
  tab.press("tab")
  expect tab.is_focused("Back to the queue")
  tab.press("tab")
  tab.press("enter")
  expect forecast_label(tab, 74) == "7B" and tab.is_focused(css(".patient"))
  tab.press("u")
  expect forecast_label(tab, 74) == "7B kept"
}

test "the autopilot keeps no bed, so its figures are hers when she keeps none" {
  tab = open_tab("/")
  book_everyone_until(tab, "Tuesday 10:00")
  expect comparison(tab).contains("It never keeps a bed for tomorrow.")
  for player in Player.all {
    measures = ["Mean wait", "Bed moves", "Moves that risked a bug"]
    expect measures.map(it => debrief_figure(tab, player, it)) == ["40 min", "14", "1"]
  }
}
