import test_tabs { css, open_tab }
import ./page {
  about_bed, bed, clock_of, fits_the_screen, names_on_plan, open_saved, room_headings, skip_to,
  storage_key,
}
import ./rules/fixtures
import ./rules/journal { Decision, Journal }

with test_tabs

test "the floor plan shows who is where, and what's empty" {
  tab = open_tab("/")
  expect tab.texts(css(".ward h2")) == ["Medical 3 empty", "Surgical 1 empty", "Cardiac 1 empty"]
  expect room_headings(tab)[..3] == ["Bay 1 men", "Bay 2 women", "Single 1"]
  expect names_on_plan(tab).size == 25
  expect about_bed(tab, "1A") == "1A: empty and clean"
  expect about_bed(tab, "7B") == "7B: being cleaned, 30 min to go"
  expect about_bed(tab, "Iso 1") == "Iso 1: M30 · Any ward · Isolation room"
  expect about_bed(tab, "8A") == "8A: W33 · Cardiac · Same-sex bay · Expected to leave at 11:00"
}

test "a late discharge keeps its bed until it happens, and a reload keeps the time" {
  tab = open_tab("/")
  skip_to(tab, "Monday 12:05")
  tab.reload()
  expect tab.texts(bed("8A")) == ["8A Late 11:00"] and tab.texts(bed("Single 1")) == ["Home 13:30"]
  tab.click("Skip ahead")
  expect clock_of(tab) == "Monday 13:05"
  expect about_bed(tab, "8A") == "8A: being cleaned, 30 min to go"
}

test "the page fits a phone and a tablet" {
  tab = open_tab("/")
  tab.click("Book option 1")
  skip_to(tab, "Monday 13:20")
  for width in [360, 820, 1024] {
    tab.resize(width, 800)
    expect fits_the_screen(tab)
  }
}

test "saved text that can't be read gives a fresh shift" {
  tab = open_tab("/")
  tab.click("Skip ahead")
  tab.store(:local, storage_key, "not a shift")
  tab.reload()
  expect clock_of(tab) == "Monday 08:00" and tab.is_visible("A bed for M41")
}

test "a saved order that breaks the rules is left out" {
  into_a_bay = fixtures.booking([(41, "1A")])
  forged = Journal {
    ..journal.set_day(:ordinary),
    decisions: [Decision { at: 480, order: into_a_bay }],
    now: 485,
  }

  tab = open_saved(forged)
  expect clock_of(tab) == "Monday 08:05" and about_bed(tab, "1A") == "1A: empty and clean"
}

test "a shift can still be played when the browser won't save it" {
  tab = open_tab("/")
  tab.set_storage_full(true)
  tab.click("Book option 1")
  skip_to(tab, "Monday 09:50")
  expect about_bed(tab, "Iso 3").starts_with("Iso 3: M41")
}

test "nothing that she presses breaks the page" {
  set_time_limit(120s)
  tab = open_tab("/")
  skip_to(tab, each("Monday 08:00", "Monday 13:20", "Monday 20:00", "Tuesday 07:00"))
  tab.run_random_steps(40)
}

test "a token shows its patient's sex, specialty and need, and lies on their bed" {
  tab = open_tab("/")
  expect tab.texts(css(".piece [data-sex=male][data-ward=cardiac]")) == ["M23"]
  expect tab.texts(css(".piece:has(.isolation)")) == ["M30"]
  expect tab.texts(css(".piece:has(.need)")) == ["W17", "M23", "M30", "M32"]

  (token, tile) = (tab.bounding_box(css(".piece", text: "W35")), tab.bounding_box(bed("4B")))
  expect tile.x < token.x + token.width / 2.0 < tile.x + tile.width
  expect tile.y < token.y + token.height / 2.0 < tile.y + tile.height
}
