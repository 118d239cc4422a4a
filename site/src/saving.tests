// The shift that's saved in the browser, and Undo, which drops its last decision.
import test_tabs { open_tab }
import ./page { about_bed, clock_of, open_saved, skip_to, storage_key }
import ./rules/fixtures { booking }
import ./rules/journal { Decision, Journal }

with test_tabs

test "undo takes back a booking and the time since, even after a reload" {
  tab = open_tab("/")
  expect tab.is_disabled("Undo")
  tab.click("Book option 1")
  skip_to(tab, "Monday 09:50")
  tab.reload()
  tab.click("Undo")
  expect clock_of(tab) == "Monday 08:00" and about_bed(tab, "1A") == "1A: empty and clean"
  expect tab.is_disabled("Undo")
}

test "saved text that can't be read gives a fresh shift" {
  tab = open_tab("/")
  tab.click("Skip ahead")
  tab.store(:local, storage_key, "not a shift")
  tab.reload()
  expect clock_of(tab) == "Monday 08:00" and tab.is_visible("A bed for M41")
}

test "a saved order that breaks the rules is left out" {
  into_a_bay = booking([(41, "1A")])
  forged = Journal {
    ..journal.set_day(:ordinary),
    decisions: [Decision { at: 480, order: into_a_bay }],
    now: 485,
  }

  tab = open_saved(forged)
  expect clock_of(tab) == "Monday 08:05" and about_bed(tab, "1A") == "1A: empty and clean"
}

test "a shift can still be played when the browser won't save it" {
  tab = open_tab("/")
  tab.set_storage_full(true)
  tab.click("Book option 1")
  skip_to(tab, "Monday 09:50")
  expect about_bed(tab, "Iso 3").starts_with("Iso 3: M41")
}
