// Where the page scrolls to when she picks someone.
import test_tabs { BrowserTab, css, open_tab, wait }
import ./page { bed, busy_day, open_saved, planned, waiter }
import ./rules/fixtures { time }
import ./rules/journal { Journal }

with test_tabs

// Whether the panel's heading, and its first Book button or its reason for having none, are wholly
// between the top bar and the bottom of the screen.
fn shows_top_of_panel(tab: BrowserTab, screen_height: Int) -> Bool {
  bar = tab.bounding_box(css(".top-bar"))
  parts = ".patient h2, .option:first-child button, .patient .verdict, .patient > .primary"
  boxes = tab.bounding_boxes(css(parts))
  boxes.size == 2
    and boxes.all(box => box.y >= bar.y + bar.height and box.y + box.height <= F64(screen_height))
}

fn scroll_position(tab: BrowserTab) -> F64 { -tab.bounding_box(css(".app")).y }

test "on a phone, tapping someone in either list shows their heading and first Book button" {
  set_time_limit(120s)
  (width, height) = each((360, 640), (375, 667), (390, 844))
  tab = open_saved(journal.set_day(:ordinary), has_touch_screen: true)
  tab.resize(width, height)
  for (name, row) in [
    ("W71", planned(71)), ("W72", planned(72)), ("W73", planned(73)), ("M74", planned(74)),
    ("M41", waiter(41)), ("M42", waiter(42)),
  ] {
    tab.tap(row)
    wait(1s)
    expect tab.is_visible("A bed for {name}") and tab.is_visible("Book option 1")
    expect (name, shows_top_of_panel(tab, height)) == (name, true)
  }
}

test "at 1440 by 900, picking someone in either list doesn't scroll the page" {
  tab = open_tab("/")
  tab.resize(1440, 900)
  for row in [waiter(42), planned(71)] {
    tab.click(row)
    wait(1s)
    expect tab.attribute(row, "aria-pressed") == "true" and scroll_position(tab) == 0.0
  }
}

test "on a phone, picking on the plan scrolls nothing" {
  tab = open_saved(journal.set_day(:ordinary), has_touch_screen: true)
  tab.resize(360, 640)
  for name in ["2A", "1A"] {
    tab.tap(bed(name))
    wait(1s)
    expect tab.is_visible("W25 in 2A") and scroll_position(tab) == 0.0
  }
}

// Between them these have alerts above the panel, chains under way below it, people with cards,
// with none and with a bed held, and a queue that outlasts the shift.
fn days_with_lists() -> List<Journal> {
  [
    busy_day(:winter, 601, time(12)),
    Journal { scenario: :short_staffed, seed: 475, now: time(26) },
    Journal { scenario: :ordinary, seed: 662, now: time(34) },
  ]
}

test "on any screen, a pick in either list shows the top of the panel, wherever she had scrolled" {
  set_time_limit(120s)
  (width, height) = each((360, 640), (640, 360), (820, 1180), (900, 640), (1366, 650))
  var seen = Set<Text>()
  for saved in days_with_lists() {
    tab = open_saved(saved, has_touch_screen: true)
    tab.resize(width, height)
    if tab.is_visible("Look back") { tab.tap("Look back") }
    shift = saved.replay()
    rows =
      shift.waiting.map(it => waiter(it.patient.id)) + shift.to_come().map(it => planned(it.id))
    for i, row in rows {
      tab.scroll_by(css(".top-bar"), 0.0, [-5000.0, 5000.0][i % 2])
      tab.tap(row)
      wait(500ms)
      expect (row, shows_top_of_panel(tab, height)) == (row, true)
      for part in [".option", ".verdict", ".patient > .primary"] {
        if tab.count(css(part)) > 0 { seen.add(part) }
      }
    }

    tab.close()
  }

  expect seen.size == 3
}
