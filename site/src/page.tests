// What the page tests share. Most play the opening day, whose floor starts like this. A letter
// after a name is a specialty, and a need for a single room or for isolation is in brackets.
//
//   1A empty   1B M24     2A W25 m   2B W31     Single 1  M32 m (single)
//   1C empty   1D empty   2C W20     2D W15 m   Iso 1     M30 (isolation)
//
//   3A M38     3B M16 s   4A W28     5A M21 s   Single 2  W14
//   3C M18 s   3D empty   4B W35 s   5B M19     Iso 2     W17 s (single)
//
//   6A W12 c   7A M39     8A W33 c   8B W34     Single 3  M23 c (single)
//   6B W26 c   7B dirty   8C W11 c   8D W37     Iso 3     W13 c
//
// M41 (isolation) and M42 s are waiting. W43 m comes at 09:50, W44 s and M45 s at 11:20, and M46 c
// at 12:05. The first to go home is W33, at 13:05.
import json
import test_tabs { BrowserTab, css, open_blank_tab, wait }
import ./rules/clock { Minute }
import ./rules/fixtures { time }
import ./rules/journal { Decision, Journal }
import ./rules/script { Scenario }
import ./rules/search
import ./rules/shift { order_to_book }

pub const storage_key = "shift"

// The page takes this for another tab's change, which it may not have heard of yet.
pub fn store_journal(tab: BrowserTab, saved: Journal, is_heard: Bool = true) {
  tab.store(:local, storage_key, json.encode(saved), is_heard: is_heard)
}

pub fn has_saved(tab: BrowserTab, saved: Journal) -> Bool {
  tab.stored(:local, storage_key) == json.encode(saved)
}

// It doesn't reload, since on a touch screen that sometimes leaves Chromium scrolled down a little.
pub fn open_saved(saved: Journal, has_touch_screen: Bool = false) -> BrowserTab {
  tab = open_blank_tab()
  if has_touch_screen { tab.add_touch_screen() }
  store_journal(tab, saved)
  tab.visit("/")
  tab
}

// The opening day at any time, even one at which the clock wouldn't stop.
pub fn opening_day(now: Minute, decisions: [Decision]) -> Journal {
  Journal { ..journal.set_day(:ordinary), decisions, now }
}

pub fn open_at(now: Minute, decisions: [Decision] = []) -> BrowserTab {
  open_saved(opening_day(now, decisions))
}

// A day on which whoever can be is given a chain, every two hours.
pub fn busy_day(scenario: Scenario, seed: Int, now: Int) -> Journal {
  var saved = Journal { scenario, seed }
  for at in time(8)..=now by 120 {
    saved.now = at
    for patient in saved.replay().unplaced() {
      proposal = search.propose(saved.replay().hospital, patient).last() else continue
      saved.decisions.push(Decision { at, order: order_to_book(proposal.moves) })
    }
  }

  Journal { ..saved, now }
}

pub fn skip_to(tab: BrowserTab, time: Str) {
  for _ in 0..60 {
    if clock_of(tab) == time { return }
    tab.click("Skip ahead")
  }

  panic("the clock never stopped at that time")
}

// Runs the clock for a time in which it doesn't stop by itself.
pub fn run_for(tab: BrowserTab, minutes: Int) {
  tab.click("Run")
  wait(40ms * minutes + 100ms)
  if tab.is_visible("Pause") { tab.click("Pause") }
}

pub fn book_everyone(tab: BrowserTab) {
  while tab.is_visible("Book option 1") { tab.click("Book option 1") }
}

// Plays as the autopilot does.
pub fn book_everyone_until(tab: BrowserTab, time: Str) {
  for _ in 0..60 {
    if clock_of(tab) == time { return }
    book_everyone(tab)
    tab.click("Skip ahead")
  }

  panic("the clock never stopped at that time")
}

pub fn bed(name: Str) -> Text { css("#bed-{fixtures.at(name)}") }

pub fn waiter(id: Int) -> Text { css("#waiter-{id}") }

pub fn planned(id: Int) -> Text { css("#planned-{id}") }

// The text of a part that the page has at most one of. It's empty if that part isn't there.
pub fn text_of(tab: BrowserTab, selector: Str) -> Text {
  match tab.texts(css(selector)) {
    [] => ""
    [text] if not text.is_empty() => text
    else => panic("that part is blank, or the page has several")
  }
}

pub fn clock_of(tab: BrowserTab) -> Text { text_of(tab, ".clock") }

// The whole of each row in the queue.
pub fn queue(tab: BrowserTab) -> List<Text> { tab.texts(css(".waiter")) }

pub fn names_in_queue(tab: BrowserTab) -> List<Text> { tab.texts(css(".waiter .token")) }

// How each person in the queue stands, such as "Move 1 other" or "In bed at 09:00".
pub fn labels(tab: BrowserTab) -> List<Text> { tab.texts(css(".waiter .badge")) }

pub fn label_of(tab: BrowserTab, id: Int) -> Text { text_of(tab, "#waiter-{id} .badge") }

// What the panel says in place of any cards.
pub fn verdict(tab: BrowserTab) -> Text { text_of(tab, ".verdict") }

// The panel's buttons, apart from those in its heading and on its cards.
pub fn panel_buttons(tab: BrowserTab) -> List<Text> { tab.texts(css(".patient > button")) }

// The heading of each card.
pub fn cards(tab: BrowserTab) -> List<Text> { tab.texts(css(".option h3")) }

// Cards count from 1, as their Book buttons do.
pub fn steps_of(tab: BrowserTab, card: Int) -> List<Text> {
  tab.texts(css(".option:nth-child({card}) .steps li"))
}

pub fn costs_of(tab: BrowserTab, card: Int) -> List<Text> {
  tab.texts(css(".option:nth-child({card}) .costs li"))
}

// What each of the cards says about the bug.
pub fn warnings(tab: BrowserTab) -> List<List<Text>> {
  List.filled_by(cards(tab).size, i => tab.texts(css(".option:nth-child({i + 1}) .costs .danger")))
}

// What the cards that would change the forecast say about it.
pub fn card_forecasts(tab: BrowserTab) -> List<Text> { tab.texts(css(".tomorrow")) }

// The heading of each chain under way.
pub fn under_way(tab: BrowserTab) -> List<Text> { tab.texts(css(".under-way h3")) }

pub fn steps_under_way(tab: BrowserTab) -> List<Text> { tab.texts(css(".under-way li")) }

pub fn about_bed(tab: BrowserTab, name: Str) -> Text {
  tab.attribute(bed(name), "aria-label") else ""
}

pub fn room_headings(tab: BrowserTab) -> List<Text> { tab.texts(css(".room h3")) }

pub fn suspected_bays(tab: BrowserTab) -> List<Text> { tab.texts(css(".room.infected h3")) }

pub fn names_on_plan(tab: BrowserTab) -> List<Text> { tab.texts(css(".piece")) }

pub fn booked_tags(tab: BrowserTab) -> List<Text> { tab.texts(css(".tag.booked")) }

pub fn proposed_tags(tab: BrowserTab) -> List<Text> { tab.texts(css(".tag.proposed")) }

pub fn busy_cleaner_count(tab: BrowserTab) -> Int { tab.count(css(".bed.cleaning")) }

pub fn picked_bed_count(tab: BrowserTab) -> Int { tab.count(css(".bed[aria-pressed=true]")) }

// Who is marked as picked, in the queue and the forecast.
pub fn picked_in_lists(tab: BrowserTab) -> List<Text> {
  tab.texts(css("[aria-pressed=true] .token"))
}

pub fn score(tab: BrowserTab) -> Text { text_of(tab, ".score") }

// How a planned patient stands, such as "No bed" or "5B kept".
pub fn forecast_label(tab: BrowserTab, id: Int) -> Text { text_of(tab, "#planned-{id} .badge") }

// The forecast's line about those who are waiting and have no bed in it.
pub fn left_out(tab: BrowserTab) -> Text { text_of(tab, ".left-out") }

// The forecast's line about expected discharges.
pub fn uncounted(tab: BrowserTab) -> Text { text_of(tab, ".uncounted") }

pub fn news(tab: BrowserTab) -> Text { text_of(tab, ".news") }

// The newest comes first.
pub fn log_lines(tab: BrowserTab) -> List<Text> { tab.texts(css(".log li")) }

// Each of the running figures, with its name.
pub fn figures(tab: BrowserTab) -> List<Text> { tab.texts(css(".figures div")) }

pub fn figure(tab: BrowserTab, name: Str) -> Text {
  line = figures(tab).first_where(it => it.starts_with("{name} ")) else panic("no such figure")
  line[name.size + 1..]
}

// The rows of "Every wait".
pub fn waits(tab: BrowserTab) -> List<Text> { tab.texts(css(".waits tbody tr")) }

pub fn waits_of(tab: BrowserTab, name: Str) -> List<Text> {
  waits(tab).filter(row => row.starts_with(name))
}

// Whose figures are in which column of the debrief.
pub table Player | column: Int {
  manager        | 2
  autopilot      | 3
}

// Each measure's name, with this player's figure for it.
pub fn debrief_figures(tab: BrowserTab, player: Player) -> List<(Text, Text)> {
  names = tab.texts(css(".debrief tbody td:first-child"))
  cells = tab.texts(css(".debrief tbody td:nth-child({player.column})"))
  List.filled_by(names.size, row => (names[row], cells[row]))
}

pub fn debrief_figure(tab: BrowserTab, player: Player, measure: Str) -> Text {
  row = debrief_figures(tab, player).first_where(((name, _)) => name == measure)
  (row else panic("no such measure")).1
}

// What the debrief says about the autopilot.
pub fn comparison(tab: BrowserTab) -> Text { text_of(tab, ".comparison") }

pub fn fits_the_screen(tab: BrowserTab) -> Bool { not tab.overflows_horizontally(css("html")) }
