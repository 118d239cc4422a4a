// The shift that's saved in the browser, and Undo, which drops its last decision.
import test_tabs { open_tab }
import ./page { about_bed, clock_of, log_lines, open_saved, skip_to, storage_key }
import ./rules/fixtures { booking }
import ./rules/journal { Decision, Journal }

with test_tabs

test "undo takes back a booking and the time since, even after a reload" {
  tab = open_tab("/")
  expect tab.is_disabled("Undo")
  tab.click("Book option 1")
  skip_to(tab, "Monday 09:50")
  tab.reload()
  tab.click("Undo")
  expect clock_of(tab) == "Monday 08:00" and about_bed(tab, "1A") == "1A: empty and clean"
  expect tab.is_disabled("Undo")
}

// People have text like this in their browsers, so none of its names may change.
const every_kind_of_decision: List<Text> = [
  `{"scenario":"short_staffed","seed":475,"decisions":[`,
  `{"at":480,"order":{"book":[{"patient":19,"to":12},{"patient":10,"to":0},{"patient":41,"to":9}]}},`,
  `{"at":480,"order":{"book":[{"patient":75,"to":16}]}},`,
  `{"at":480,"order":{"close":"bay_7"}},`,
  `{"at":485,"order":{"reopen":"bay_7"}},`,
  `{"at":485,"order":{"book":[{"patient":33,"to":4},{"patient":72,"to":20}]}},`,
  `{"at":485,"order":{"clean_first":72}},`,
  `{"at":490,"order":{"call_off":75}},`,
  `{"at":1080,"order":{"settle":41}}`,
  `],"now":1080}`,
]

test "a shift that was saved with every kind of decision still opens" {
  tab = open_tab("/")
  tab.store(:local, storage_key, every_kind_of_decision.join(""))
  tab.reload()
  expect clock_of(tab) == "Monday 18:00"
  expect about_bed(tab, "Iso 1").starts_with("Iso 1: W41 ")
  expect about_bed(tab, "Iso 1").ends_with("Settled for the night")
  expect about_bed(tab, "6A") == "6A: empty and clean · Kept for W72"
  expect about_bed(tab, "5A") == "5A: empty and clean"
  for line in [
    "08:00 You closed Bay 7.",
    "08:05 You reopened Bay 7.",
    "08:05 You asked for the beds for W72 to be cleaned first.",
    "08:10 You released 5A, which was kept for M75.",
    "09:00 W41 was admitted to Iso 1.",
  ] {
    expect log_lines(tab).has(line)
  }

  tab.click("New shift")
  expect tab.is_checked("One cleaner") and tab.value("Day number") == "475"
}

test "saved text that can't be read gives a fresh shift" {
  tab = open_tab("/")
  tab.click("Skip ahead")
  tab.store(:local, storage_key, "not a shift")
  tab.reload()
  expect clock_of(tab) == "Monday 08:00" and tab.is_visible("A bed for M41")
}

test "a saved order that breaks the rules is left out" {
  into_a_bay = booking([(41, "1A")])
  forged = Journal {
    ..journal.set_day(:ordinary),
    decisions: [Decision { at: 480, order: into_a_bay }],
    now: 485,
  }

  tab = open_saved(forged)
  expect clock_of(tab) == "Monday 08:05" and about_bed(tab, "1A") == "1A: empty and clean"
}

test "a shift can still be played when the browser won't save it" {
  tab = open_tab("/")
  tab.set_storage_full(true)
  tab.click("Book option 1")
  skip_to(tab, "Monday 09:50")
  expect about_bed(tab, "Iso 3").starts_with("Iso 3: M41")
}
