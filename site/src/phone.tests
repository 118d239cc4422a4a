// Whether the page can be read on a small screen.
import test_tabs { BoundingBox, BrowserTab, css, open_tab, wait }
import ./page {
  Player, bed, book_everyone_until, busy_day, debrief_figure, debrief_figures, fits_the_screen,
  open_at, open_saved, planned, room_headings, waiter,
}
import ./rules/autopilot
import ./rules/clock
import ./rules/fixtures { at, booking, time }
import ./rules/journal { Decision, Journal }
import ./rules/rooms
import ./rules/script { Scenario }
import ./rules/tally

with test_tabs

test "on a phone, a bay's heading says whom it's for" {
  tab = open_tab("/")
  tab.resize(390, 800)
  headings = room_headings(tab)
  expect ["Bay 1 men", "Bay 2 women", "Bay 4 women", "Bay 7 men"].all(it => headings.has(it))
  expect fits_the_screen(tab)
}

test "on a phone, M32's token and its badge cover none of his bed's note" {
  tab = open_tab("/")
  tab.resize(390, 800)
  wait(1s)
  note = css("#bed-{at("Single 1")} .note")
  expect tab.texts(note) == ["Home 13:30"]
  box = tab.bounding_box(note)
  expect not tab.bounding_boxes(css(".piece .token, .piece .need")).any(it => it.overlaps(box))
}

fn are_apart(some_boxes: [BoundingBox], others: [BoundingBox]) -> Bool {
  some_boxes.all(box => not others.any(other => other.overlaps(box)))
}

// Each day has something that the others may lack: a need's badge, a sleeper's, or an empty bay.
const scenes: List<(Journal, Text)> = [
  (Journal { scenario: :ordinary, seed: 662 }, "Single room · Expected to leave"),
  (Journal { scenario: :winter, seed: 601, now: time(24) }, "Settled for the night · Was expected"),
  (Journal { scenario: :ordinary, seed: 16, now: time(11, 15) }, "5A: empty"),
]

test "at any width, every heading and note on the plan shows, with nothing lying on it" {
  set_time_limit(120s)
  (saved, feature) = scenes[each(0..scenes.size)]
  tab = open_saved(saved)
  expect tab.count(css(".bed[aria-label*='{feature}']")) > 0

  // The plan is at its narrowest on a phone, and just past each change of layout.
  for width in [360, 390, 639, 640, 896, 1200] {
    tab.resize(width, 800)
    wait(1s)
    expect fits_the_screen(tab)
    expect tab.texts(css(".room h3 small")).size == 8
    headings = tab.bounding_boxes(css(".room h3, .room h3 small"))
    notes = tab.bounding_boxes(css(".bed .name, .bed .state, .bed .note"))
    tokens = tab.bounding_boxes(css(".piece .token, .piece .need, .piece .asleep"))
    (doors, rooms) = (tab.bounding_boxes(css(".door")), tab.bounding_boxes(css(".room")))
    expect (width, are_apart(tokens, notes + headings)) == (width, true)
    expect (width, are_apart(headings, doors + tab.bounding_boxes(css(".bed")))) == (width, true)
    expect (headings + doors).all(box => rooms.count(room => room.overlaps(box)) == 1)
  }
}

test "the tags of kept beds stay on the screen, and off each other and the beds' notes" {
  // By 20:00, a few moves free a bed at each edge of the plan, and two that are side by side.
  steps = [(19, "1A"), (12, "8A"), (26, "8C"), (71, "4B"), (72, "Single 3"), (73, "5B"), (74, "6A")]
  tab = open_at(time(20), steps.map(it => Decision { at: time(20), order: booking([it]) }))
  tab.click(planned(71))
  for width in [360, 390, 640, 1440] {
    tab.resize(width, 800)
    tags = tab.bounding_boxes(css(".tag span"))
    expect tags.size == 4 and tags.all(tag => tags.count(other => other.overlaps(tag)) == 1)
    expect tags.all(tag => tag.x >= 0.0 and tag.x + tag.width <= F64(width))
    expect (width, are_apart(tags, tab.bounding_boxes(css(".bed .note")))) == (width, true)
    expect fits_the_screen(tab)
  }
}

test "on a phone, picking a planned patient brings their panel into view" {
  tab = open_tab("/")
  tab.resize(390, 800)
  tab.click(planned(72))
  wait(1s)
  (bar, heading) = (tab.bounding_box(css(".top-bar")), tab.bounding_box(css(".patient h2")))
  expect bar.y + bar.height <= heading.y < 700.0
}

test "at 1440 by 900, all of the key is above the fold" {
  tab = open_tab("/")
  tab.resize(1440, 900)
  key = tab.bounding_box(css(".legend"))
  expect key.y + key.height <= 900.0
}

// Whether all of the table in this part of the page can be read without scrolling sideways.
fn shows_whole_table(tab: BrowserTab, part: Str, screen_width: Int) -> Bool {
  frame = tab.bounding_box(css(part))
  right = min(frame.x + frame.width, F64(screen_width))
  not tab.overflows_horizontally(css("{part}, {part} .data-table, {part} td"))
    and tab.bounding_boxes(css("{part} :is(th, td)"))
      .all(cell => { cell.x >= max(frame.x, 0.0) and cell.x + cell.width <= right })
}

test "on a phone, the debrief shows the autopilot's figures beside hers" {
  set_time_limit(120s)
  scenario = each(Scenario.ordinary, Scenario.short_staffed)
  tab = open_saved(journal.set_day(scenario), has_touch_screen: true)
  book_everyone_until(tab, "Tuesday 10:00")
  for (width, height) in [(390, 844), (360, 640)] {
    tab.resize(width, height)
    wait(1s)
    expect tab.texts(css(".debrief th")) == ["Lower is better", "You", "Autopilot"]
    expect shows_whole_table(tab, ".debrief", width)
  }

  if scenario == :short_staffed {
    for player in Player.all {
      expect debrief_figure(tab, player, "Mean wait") == "1 h 28 min"
      expect debrief_figure(tab, player, "Longest wait") == "3 h 35 min"
    }
  }
}

// Of many days, the one on which the autopilot's waits take the most room to write.
fn wordiest_day(scenario: Scenario) -> Int {
  seeds = List.filled_by(25, seed => seed)
  seeds.max_by(seed => {
    counted = tally.count(autopilot.play(script.write(scenario, seed)))
    (clock.span(counted.longest_wait).size, counted.longest_wait)
  }) else panic("there are some days")
}

test "from 360 pixels up, every table shows whole, however long the waits were" {
  set_time_limit(120s)
  scenario = each(Scenario.all)

  // She books nobody, so her waits are as long as any can be.
  saved = Journal { scenario, seed: wordiest_day(scenario), now: time(34) }
  tab = open_saved(saved, has_touch_screen: true)
  expect tab.count(css("table")) == 2
  for player in Player.all {
    expect debrief_figures(tab, player).any(((_, figure)) => figure.size >= "20 h 5 min".size)
  }

  for width in [360, 375, 390, 480, 639, 640, 896, 1200] {
    tab.resize(width, 640)
    wait(1s)
    expect (width, shows_whole_table(tab, ".debrief", width)) == (width, true)
    expect (width, shows_whole_table(tab, ".waits", width)) == (width, true)
  }
}

// Whether the panel's heading, and its first Book button or its reason for having none, are wholly
// between the top bar and the bottom of the screen.
fn shows_top_of_panel(tab: BrowserTab, screen_height: Int) -> Bool {
  bar = tab.bounding_box(css(".top-bar"))
  parts = ".patient h2, .option:first-child button, .patient .verdict, .patient > .primary"
  boxes = tab.bounding_boxes(css(parts))
  boxes.size == 2
    and boxes.all(box => box.y >= bar.y + bar.height and box.y + box.height <= F64(screen_height))
}

fn scroll_position(tab: BrowserTab) -> F64 { -tab.bounding_box(css(".app")).y }

test "on a phone, tapping someone in either list shows their heading and first Book button" {
  set_time_limit(120s)
  (width, height) = each((360, 640), (375, 667), (390, 844))
  tab = open_saved(journal.set_day(:ordinary), has_touch_screen: true)
  tab.resize(width, height)
  for (name, row) in [
    ("W71", planned(71)), ("W72", planned(72)), ("W73", planned(73)), ("M74", planned(74)),
    ("M41", waiter(41)), ("M42", waiter(42)),
  ] {
    tab.tap(row)
    wait(1s)
    expect tab.is_visible("A bed for {name}") and tab.is_visible("Book option 1")
    expect (name, shows_top_of_panel(tab, height)) == (name, true)
  }
}

test "at 1440 by 900, picking someone in either list doesn't scroll the page" {
  tab = open_tab("/")
  tab.resize(1440, 900)
  for row in [waiter(42), planned(71)] {
    tab.click(row)
    wait(1s)
    expect tab.attribute(row, "aria-pressed") == "true" and scroll_position(tab) == 0.0
  }
}

test "on a phone, picking on the plan scrolls nothing" {
  tab = open_saved(journal.set_day(:ordinary), has_touch_screen: true)
  tab.resize(360, 640)
  for name in ["2A", "1A"] {
    tab.tap(bed(name))
    wait(1s)
    expect tab.is_visible("W25 in 2A") and scroll_position(tab) == 0.0
  }
}

// Between them these have alerts above the panel, chains under way below it, people with cards,
// with none and with a bed held, and a queue that outlasts the shift.
fn days_with_lists() -> List<Journal> {
  [
    busy_day(:winter, 601, time(12)),
    Journal { scenario: :short_staffed, seed: 475, now: time(26) },
    Journal { scenario: :ordinary, seed: 662, now: time(34) },
  ]
}

test "on any screen, a pick in either list shows the top of the panel, wherever she had scrolled" {
  set_time_limit(120s)
  (width, height) = each((360, 640), (640, 360), (820, 1180), (900, 640), (1366, 650))
  var seen = Set<Text>()
  for saved in days_with_lists() {
    tab = open_saved(saved, has_touch_screen: true)
    tab.resize(width, height)
    if tab.is_visible("Look back") { tab.tap("Look back") }
    shift = saved.replay()
    rows =
      shift.waiting.map(it => waiter(it.patient.id)) + shift.to_come().map(it => planned(it.id))
    for i, row in rows {
      tab.scroll_by(css(".top-bar"), 0.0, [-5000.0, 5000.0][i % 2])
      tab.tap(row)
      wait(500ms)
      expect (row, shows_top_of_panel(tab, height)) == (row, true)
      for part in [".option", ".verdict", ".patient > .primary"] {
        if tab.count(css(part)) > 0 { seen.add(part) }
      }
    }

    tab.close()
  }

  expect seen.size == 3
}
