// Saying whose beds are cleaned first. Most of these play the usual "One cleaner" day.
import test_tabs { BrowserTab, css, open_tab }
import ./page {
  Player, about_bed, bed, book_everyone_until, busy_cleaner_count, cards, clock_of, comparison,
  debrief_figure, fits_the_screen, labels, log_lines, open_saved, planned, queue, run_for, score,
  skip_to, steps_under_way, under_way, waits_of,
}
import ./rules/journal

with test_tabs

// Plays as the autopilot does, and stops before anything is booked at this time.
fn one_cleaner_at(time: Str) -> BrowserTab {
  tab = open_saved(journal.set_day(:short_staffed))
  book_everyone_until(tab, "Monday {time}")
  tab
}

// M47 has just been booked into 1D.
fn the_afternoon() -> BrowserTab {
  tab = one_cleaner_at("14:05")
  tab.click("Book option 1")
  tab
}

fn button_of(id: Int) -> Text { css("#chain-{id} .clean-first") }

// The heading of each chain under way, and its button if it has one.
fn chains_and_buttons(tab: BrowserTab) -> List<Text> {
  tab.texts(css(".under-way :is(h3, .clean-first)"))
}

fn is_cleaner_at(tab: BrowserTab, name: Str, minutes: Int) -> Bool {
  busy_cleaner_count(tab) == 1
    and about_bed(tab, name).starts_with("{name}: being cleaned, {minutes} min to go")
}

const as_booked: List<Text> = [
  "For M45 In bed at 16:25",
  "For W46 In bed at 17:00", "Clean first: 14:40",
  "For M47 In bed at 17:30", "Clean first: 14:35",
]

const with_m47_first: List<Text> = [
  "For M45 In bed at 16:55", "Clean first: 16:25",
  "For W46 In bed at 17:30", "Clean first: 14:40",
  "For M47 In bed at 14:35",
]

test "the cleaner drops other work for the chain that she has cleaned first, and every time follows" {
  tab = the_afternoon()
  expect chains_and_buttons(tab) == as_booked and is_cleaner_at(tab, "Single 1", 20)
  steps = steps_under_way(tab)
  tab.click("Clean first: 14:35")
  for _ in ["as asked", "reloaded"] {
    expect chains_and_buttons(tab) == with_m47_first and is_cleaner_at(tab, "1D", 30)
    expect about_bed(tab, "Single 1").starts_with("Single 1: waiting for a cleaner, 20 min of work")
    expect labels(tab) == ["In bed at 16:55", "In bed at 17:30", "In bed at 14:35"]
    expect steps_under_way(tab) == steps
    expect log_lines(tab)[0] == "14:05 You asked for the beds for M47 to be cleaned first."
    tab.reload()
  }

  tab.click("Undo")
  expect chains_and_buttons(tab) == as_booked and is_cleaner_at(tab, "Single 1", 20)
  expect labels(tab) == ["In bed at 16:25", "In bed at 17:00", "In bed at 17:30"]
}

test "once that chain is done, the cleaner goes back to the bed that was dropped" {
  tab = the_afternoon()
  tab.click(button_of(47))
  run_for(tab, 30)
  expect clock_of(tab) == "Monday 14:35"
  expect waits_of(tab, "M47") == ["M47 Mon 14:05 1D 30 min"]
  expect is_cleaner_at(tab, "Single 1", 20)
  expect chains_and_buttons(tab)
    == ["For M45 In bed at 16:55", "For W46 In bed at 17:30", "Clean first: 15:10"]
}

test "a chain passes one that was to be cleaned first, which is then next" {
  tab = the_afternoon()
  tab.click(button_of(47))
  tab.click(button_of(46))
  expect tab.texts(css(".bed.cleaning .name")) == ["1B"]
  expect under_way(tab)
    == ["For M45 In bed at 17:30", "For W46 In bed at 14:40", "For M47 In bed at 15:10"]
  run_for(tab, 35)
  expect log_lines(tab)[0] == "14:40 W46 was admitted to 5A."
  expect is_cleaner_at(tab, "1D", 30)
}

test "a chain that's called off loses its place, and takes its turn if it's booked again" {
  tab = the_afternoon()
  tab.click(button_of(47))
  tab.click("Call off the chain for M47")
  expect chains_and_buttons(tab) == as_booked[..3]
  tab.click(bed("1D"))
  expect cards(tab)[0] == "Straight in In bed at 17:30"
  tab.click("Book option 1")
  expect chains_and_buttons(tab) == as_booked
}

test "the beds that its later moves leave come first too, and a new chain takes its turn" {
  tab = one_cleaner_at("12:50")
  tab.click("Book option 1")
  expect is_cleaner_at(tab, "Single 3", 5) and tab.texts(button_of(45)) == ["Clean first: 15:20"]
  tab.click(button_of(45))
  expect about_bed(tab, "Single 3").starts_with("Single 3: waiting for a cleaner, 5 min of work")
  expect about_bed(tab, "Single 1").starts_with("Single 1: being cleaned")
  times: List<Text> = [
    "For M43 In bed at 15:25",
    "For M44 In bed at 16:25",
    "For M45 In bed at 15:20",
  ]
  expect under_way(tab) == times

  skip_to(tab, "Monday 13:30")
  expect is_cleaner_at(tab, "Iso 1", 20)
  tab.click(bed("5A"))
  expect tab.is_visible("A bed for W46")
  expect cards(tab)[0].ends_with(" In bed at 17:00")
  tab.click("Book option 1")
  expect under_way(tab) == times + ["For W46 In bed at 17:00"]
}

test "a chain for tomorrow can pass another, and the forecast stays as it was" {
  tab = one_cleaner_at("20:00")
  expect queue(tab) == []
  for (id, name) in [(72, "8D"), (73, "3D")] {
    tab.click(planned(id))
    tab.click(bed(name))
    tab.click("Book option 1")
  }

  expect chains_and_buttons(tab)
    == ["For W72 Ready at 20:30", "For M73 Ready at 21:00", "Clean first: 20:30"]
  expect score(tab) == "4 of 5 would fit"
  tab.click("Clean first: 20:30")
  expect chains_and_buttons(tab)
    == ["For W72 Ready at 21:00", "Clean first: 20:30", "For M73 Ready at 20:30"]
  expect score(tab) == "4 of 5 would fit"
}

test "chains that have a cleaner each have no button" {
  tab = open_tab("/")
  book_everyone_until(tab, "Monday 11:50")
  tab.click("Book option 1")
  expect chains_and_buttons(tab) == ["For W44 In bed at 12:20", "For M45 In bed at 12:20"]
}

test "it works from the keyboard, and the focus stays with the chain" {
  tab = the_afternoon()
  tab.focus("Call off the chain for W46")
  tab.press("tab")
  expect tab.is_focused(button_of(46))
  tab.press(each("enter", "space"))
  expect under_way(tab)[1] == "For W46 In bed at 14:40" and tab.is_focused(css("#chain-46"))
  tab.press("u")
  expect chains_and_buttons(tab) == as_booked
}

test "a double click asks once, and calls nothing off" {
  set_time_limit(120s)
  tab = the_afternoon()
  tab.resize(1440, 1200)
  tab.double_click(button_of(each(46, 47)))
  expect log_lines(tab).count(it => it.contains("cleaned first")) == 1
  expect under_way(tab).size == 3
}

test "on a phone the buttons fit, and a tap presses one" {
  set_time_limit(120s)
  tab = the_afternoon()
  tab.resize(360, 800)
  expect fits_the_screen(tab)
  expect tab.bounding_boxes(css(".clean-first")).all(box => box.height >= 24.0)
  tab.tap(button_of(47))
  expect chains_and_buttons(tab) == with_m47_first
}

test "the autopilot never uses Clean first, so its figures are hers when she doesn't" {
  tab = open_saved(journal.set_day(:short_staffed))
  book_everyone_until(tab, "Tuesday 10:00")
  expect comparison(tab).contains("It never asks for a chain's beds to be cleaned first.")
  for player in Player.all {
    expect debrief_figure(tab, player, "Mean wait") == "1 h 28 min"
    expect debrief_figure(tab, player, "Bed moves") == "16"
  }
}
