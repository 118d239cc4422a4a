// Whether everything fits and can be read, on screens of every size.
import test_tabs { BoundingBox, BrowserTab, css, open_tab, wait }
import ./page {
  Player, book_everyone_until, debrief_figure, debrief_figures, fits_the_screen, open_at,
  open_saved, planned, room_headings, skip_to,
}
import ./rules/autopilot
import ./rules/clock
import ./rules/fixtures { at, booking, time }
import ./rules/journal { Decision, Journal }
import ./rules/script { Scenario }
import ./rules/tally

with test_tabs

test "the page fits a phone and a tablet" {
  tab = open_tab("/")
  tab.click("Book option 1")
  skip_to(tab, "Monday 13:20")
  for width in [360, 820, 1024] {
    tab.resize(width, 800)
    expect fits_the_screen(tab)
  }
}

test "on a phone, a bay's heading says whom it's for" {
  tab = open_tab("/")
  tab.resize(390, 800)
  headings = room_headings(tab)
  expect ["Bay 1 men", "Bay 2 women", "Bay 4 women", "Bay 7 men"].all(it => headings.has(it))
  expect fits_the_screen(tab)
}

test "on a phone, M32's token and its badge cover none of his bed's note" {
  tab = open_tab("/")
  tab.resize(390, 800)
  wait(1s)
  note = css("#bed-{at("Single 1")} .note")
  expect tab.texts(note) == ["Home 13:30"]
  box = tab.bounding_box(note)
  expect not tab.bounding_boxes(css(".piece .token, .piece .need")).any(it => it.overlaps(box))
}

fn are_apart(some_boxes: [BoundingBox], others: [BoundingBox]) -> Bool {
  some_boxes.all(box => not others.any(other => other.overlaps(box)))
}

// Each day has something that the others may lack: a need's badge, a sleeper's, or an empty bay.
const scenes: List<(Journal, Text)> = [
  (Journal { scenario: :ordinary, seed: 662 }, "Single room · Expected to leave"),
  (Journal { scenario: :winter, seed: 601, now: time(24) }, "Settled for the night · Was expected"),
  (Journal { scenario: :ordinary, seed: 16, now: time(11, 15) }, "5A: empty"),
]

test "at any width, every heading and note on the plan shows, with nothing lying on it" {
  set_time_limit(120s)
  (saved, feature) = scenes[each(0..scenes.size)]
  tab = open_saved(saved)
  expect tab.count(css(".bed[aria-label*='{feature}']")) > 0

  // The plan is at its narrowest on a phone, and just past each change of layout.
  for width in [360, 390, 639, 640, 896, 1200] {
    tab.resize(width, 800)
    wait(1s)
    expect fits_the_screen(tab)
    expect tab.texts(css(".room h3 small")).size == 8
    headings = tab.bounding_boxes(css(".room h3, .room h3 small"))
    notes = tab.bounding_boxes(css(".bed .name, .bed .state, .bed .note"))
    tokens = tab.bounding_boxes(css(".piece .token, .piece .need, .piece .asleep"))
    (doors, rooms) = (tab.bounding_boxes(css(".door")), tab.bounding_boxes(css(".room")))
    expect (width, are_apart(tokens, notes + headings)) == (width, true)
    expect (width, are_apart(headings, doors + tab.bounding_boxes(css(".bed")))) == (width, true)
    expect (headings + doors).all(box => rooms.count(room => room.overlaps(box)) == 1)
  }
}

test "the tags of kept beds stay on the screen, and off each other and the beds' notes" {
  // By 20:00, a few moves free a bed at each edge of the plan, and two that are side by side.
  steps = [(19, "1A"), (12, "8A"), (26, "8C"), (71, "4B"), (72, "Single 3"), (73, "5B"), (74, "6A")]
  tab = open_at(time(20), steps.map(it => Decision { at: time(20), order: booking([it]) }))
  tab.click(planned(71))
  for width in [360, 390, 640, 1440] {
    tab.resize(width, 800)
    tags = tab.bounding_boxes(css(".tag span"))
    expect tags.size == 4 and tags.all(tag => tags.count(other => other.overlaps(tag)) == 1)
    expect tags.all(tag => tag.x >= 0.0 and tag.x + tag.width <= F64(width))
    expect (width, are_apart(tags, tab.bounding_boxes(css(".bed .note")))) == (width, true)
    expect fits_the_screen(tab)
  }
}

test "at 1440 by 900, all of the key is above the fold" {
  tab = open_tab("/")
  tab.resize(1440, 900)
  key = tab.bounding_box(css(".legend"))
  expect key.y + key.height <= 900.0
}

// Whether all of the table in this part of the page can be read without scrolling sideways.
fn shows_whole_table(tab: BrowserTab, part: Str, screen_width: Int) -> Bool {
  frame = tab.bounding_box(css(part))
  right = min(frame.x + frame.width, F64(screen_width))
  not tab.overflows_horizontally(css("{part}, {part} .data-table, {part} td"))
    and tab.bounding_boxes(css("{part} :is(th, td)"))
      .all(cell => { cell.x >= max(frame.x, 0.0) and cell.x + cell.width <= right })
}

test "on a phone, the debrief shows the autopilot's figures beside hers" {
  set_time_limit(120s)
  scenario = each(Scenario.ordinary, Scenario.short_staffed)
  tab = open_saved(journal.set_day(scenario), has_touch_screen: true)
  book_everyone_until(tab, "Tuesday 10:00")
  for (width, height) in [(390, 844), (360, 640)] {
    tab.resize(width, height)
    wait(1s)
    expect tab.texts(css(".debrief th")) == ["Lower is better", "You", "Autopilot"]
    expect shows_whole_table(tab, ".debrief", width)
  }

  if scenario == :short_staffed {
    for player in Player.all {
      expect debrief_figure(tab, player, "Mean wait") == "1 h 28 min"
      expect debrief_figure(tab, player, "Longest wait") == "3 h 35 min"
    }
  }
}

// Of many days, the one on which the autopilot's waits take the most room to write.
fn wordiest_day(scenario: Scenario) -> Int {
  seeds = List.filled_by(25, seed => seed)
  seeds.max_by(seed => {
    counted = tally.count(autopilot.play(script.write(scenario, seed)))
    (clock.span(counted.longest_wait).size, counted.longest_wait)
  }) else panic("there are some days")
}

test "from 360 pixels up, every table shows whole, however long the waits were" {
  set_time_limit(120s)
  scenario = each(Scenario.all)

  // She books nobody, so her waits are as long as any can be.
  saved = Journal { scenario, seed: wordiest_day(scenario), now: time(34) }
  tab = open_saved(saved, has_touch_screen: true)
  expect tab.count(css("table")) == 2
  for player in Player.all {
    expect debrief_figures(tab, player).any(((_, figure)) => figure.size >= "20 h 5 min".size)
  }

  for width in [360, 375, 390, 480, 639, 640, 896, 1200] {
    tab.resize(width, 640)
    wait(1s)
    expect (width, shows_whole_table(tab, ".debrief", width)) == (width, true)
    expect (width, shows_whole_table(tab, ".waits", width)) == (width, true)
  }
}
