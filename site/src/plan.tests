// What the floor plan draws.
import test_tabs { css, open_tab }
import ./page {
  about_bed, bed, booked_tags, busy_day, clock_of, names_on_plan, open_at, open_saved,
  picked_bed_count, picked_in_lists, proposed_tags, room_headings, skip_to, uncounted, waiter,
}
import ./rules/fixtures { booking, time }
import ./rules/journal { Decision }
import ./rules/script { Scenario }

with test_tabs

test "the floor plan shows who is where, and what's empty" {
  tab = open_tab("/")
  expect tab.texts(css(".ward h2")) == ["Medical 3 empty", "Surgical 1 empty", "Cardiac 1 empty"]
  expect room_headings(tab)[..3] == ["Bay 1 men", "Bay 2 women", "Single 1"]
  expect names_on_plan(tab).size == 25
  expect about_bed(tab, "1A") == "1A: empty and clean"
  expect about_bed(tab, "7B") == "7B: being cleaned, 30 min to go"
  expect about_bed(tab, "Iso 1") == "Iso 1: M30 · Any ward · Isolation room"
  expect about_bed(tab, "8A") == "8A: W33 · Cardiac · Same-sex bay · Expected to leave at 11:00"
}

test "a token shows its patient's sex, specialty and need, and lies on their bed" {
  tab = open_tab("/")
  expect tab.texts(css(".piece [data-sex=male][data-ward=cardiac]")) == ["M23"]
  expect tab.texts(css(".piece:has(.isolation)")) == ["M30"]
  expect tab.texts(css(".piece:has(.need)")) == ["W17", "M23", "M30", "M32"]

  (token, tile) = (tab.bounding_box(css(".piece", text: "W35")), tab.bounding_box(bed("4B")))
  expect tile.x < token.x + token.width / 2.0 < tile.x + tile.width
  expect tile.y < token.y + token.height / 2.0 < tile.y + tile.height
}

test "on any day, the plan draws each bed, patient and booked move as the rules have them" {
  set_time_limit(120s)
  scenario = each(Scenario.all)
  saved = busy_day(scenario, 7, each(time(8, 10), time(16, 10), time(22, 10), time(32, 10)))
  (tab, hospital) = (open_saved(saved), saved.replay().hospital)
  for (class, ids) in [
    ("clean", hospital.bed_ids().filter(id => hospital.beds[id].state == :clean)),
    ("dirty", hospital.bed_ids().filter(id => hospital.beds[id].state is :dirty(_))),
    ("cleaning", saved.replay().being_cleaned()),
  ] {
    expect tab.count(css(".bed.{class}")) == ids.size
    expect ids.all(id => tab.count(css("#bed-{id}.{class}")) == 1)
  }

  people = hospital.beds.filter_map(it => it.occupant()).sorted_by(it => it.id)
  expect names_on_plan(tab) == people.map(it => it.name())
  expect tab.texts(css(".piece:has(.asleep)"))
    == people.filter(it => it.is_settled).map(it => it.name())
  for it in hospital.beds {
    patient = it.occupant() else continue
    token = css(".piece .token", text: patient.name())
    expect tab.attribute(token, "data-sex") == patient.sex.name
    expect (tab.attribute(token, "data-ward") else "") == (patient.specialty?.name else "")
    expect about_bed(tab, it.name()).starts_with("{it.name()}: {patient.name()} ")
    expect about_bed(tab, it.name()).contains("Settled for the night") == patient.is_settled
  }

  expect booked_tags(tab) == hospital.booked.map(it => "for {it.patient.name()}")
  expect tab.count(css(".booked .line")) == hospital.booked.count(it => it.from is not none)
}

test "the plan draws whichever card she points at" {
  tab = open_tab("/")
  expect proposed_tags(tab) == ["1 M39", "2 W13", "3 M41"]
  expect tab.count(css(".proposed .line")) == 2
  tab.hover(css(".option:nth-child(2) h3"))
  expect proposed_tags(tab) == ["1 M24", "2 W14", "3 W17", "4 M41"]
  expect tab.count(css(".proposed .line")) == 3
}

test "an arrow runs from the bed that's left to the bed that's tagged" {
  tab = open_tab("/")

  // The pillow of 7A is at (25.9, 79.9), and that of 1A is at (6.2, 12.3).
  expect tab.attribute(css(".proposed .line:nth-of-type(2)"), "d")
    == "M 24.1 77.2 Q 5.3 49.3 6.1 17.1"
  expect tab.attribute(css(".tag.proposed", text: "1 M39"), "style")
    == tab.attribute(bed("1A"), "style")
}

test "with three dirty beds and two cleaners, one bed has to wait" {
  tab = open_tab("/")
  tab.click("Book option 2")
  expect about_bed(tab, "Single 2").starts_with("Single 2: being cleaned")
  expect about_bed(tab, "1B") == "1B: being cleaned, 30 min to go"
  expect about_bed(tab, "7B") == "7B: waiting for a cleaner, 30 min of work"
}

test "a late discharge keeps its bed until it happens, and a reload keeps the time" {
  tab = open_tab("/")
  skip_to(tab, "Monday 12:05")
  tab.reload()
  expect tab.texts(bed("8A")) == ["8A Late 11:00"] and tab.texts(bed("Single 1")) == ["Home 13:30"]
  tab.click("Skip ahead")
  expect clock_of(tab) == "Monday 13:05"
  expect about_bed(tab, "8A") == "8A: being cleaned, 30 min to go"
}

test "a discharge is late only once its time has passed" {
  on_time = open_at(time(11))
  expect on_time.texts(bed("8A")) == ["8A Home 11:00"]
  expect about_bed(on_time, "8A").ends_with("Expected to leave at 11:00")
  expect uncounted(on_time) == "Not counted: 13 expected discharges."
  expect on_time.count(css(".bed .late")) == 0

  late = open_at(time(11, 5))
  expect late.texts(bed("8A")) == ["8A Late 11:00"]
  expect about_bed(late, "8A").ends_with("Was expected to leave at 11:00")
  expect uncounted(late) == "Not counted: 13 expected discharges, 3 running late."
  expect late.count(css(".bed .late")) == 3
}

test "an empty bay is for either sex, until a bed in it is held" {
  tab = open_at(time(8), [Decision { at: time(8), order: booking([(39, "1A")]) }])
  expect room_headings(tab).has("Bay 7 either")
  tab.click("Book option 1")
  expect room_headings(tab).has("Bay 7 women")
}

test "the beds that won't do are dimmed, and one that only needs cleaning isn't" {
  tab = open_tab("/")
  tab.click(bed("6A"))
  expect tab.texts(css(".unsuitable .name")) == ["1A", "1C", "1D", "3D", "7B"]
  tab.click(bed("5B"))
  expect tab.count(css(".unsuitable")) == 0 and tab.texts(bed("7B")) == ["7B Cleaning 30 min"]
}

test "the patient and the bed that she has picked are marked" {
  tab = open_tab("/")
  tab.click(bed("5B"))
  tab.click(bed("1D"))
  expect tab.texts(css(".bed[aria-pressed=true] .name")) == ["1D", "5B"]
  tab.click(waiter(42))
  expect picked_in_lists(tab) == ["M42"]
  expect picked_bed_count(tab) == 0
}

test "the lights are down from 21:00 until 06:00" {
  times = [time(20, 55), time(21), time(29, 55), time(30)]
  expect times.map(now => open_at(now).count(css(".app.dark"))) == [0, 1, 1, 0]
}
