import test_tabs { css, open_tab }
import ./page {
  about_bed, bed, booked_tags, busy_day, names_on_plan, open_at, open_saved, picked_bed_count,
  picked_in_lists, room_headings, uncounted, waiter,
}
import ./rules/fixtures { booking, time }
import ./rules/journal { Decision }
import ./rules/script { Scenario }

with test_tabs

test "on any day, the plan draws each bed, patient and booked move as the rules have them" {
  set_time_limit(120s)
  scenario = each(Scenario.all)
  saved = busy_day(scenario, 7, each(time(8, 10), time(16, 10), time(22, 10), time(32, 10)))
  (tab, hospital) = (open_saved(saved), saved.replay().hospital)
  for (class, ids) in [
    ("clean", hospital.bed_ids().filter(id => hospital.beds[id].state == :clean)),
    ("dirty", hospital.bed_ids().filter(id => hospital.beds[id].state is :dirty(_))),
    ("cleaning", saved.replay().being_cleaned()),
  ] {
    expect tab.count(css(".bed.{class}")) == ids.size
    expect ids.all(id => tab.count(css("#bed-{id}.{class}")) == 1)
  }

  people = hospital.beds.filter_map(it => it.occupant()).sorted_by(it => it.id)
  expect names_on_plan(tab) == people.map(it => it.name())
  expect tab.texts(css(".piece:has(.asleep)"))
    == people.filter(it => it.is_settled).map(it => it.name())
  for it in hospital.beds {
    patient = it.occupant() else continue
    token = css(".piece .token", text: patient.name())
    expect tab.attribute(token, "data-sex") == patient.sex.name
    expect (tab.attribute(token, "data-ward") else "") == (patient.specialty?.name else "")
    expect about_bed(tab, it.name()).starts_with("{it.name()}: {patient.name()} ")
    expect about_bed(tab, it.name()).contains("Settled for the night") == patient.is_settled
  }

  expect booked_tags(tab) == hospital.booked.map(it => "for {it.patient.name()}")
  expect tab.count(css(".booked .line")) == hospital.booked.count(it => it.from is not none)
}

test "a discharge is late only once its time has passed" {
  on_time = open_at(time(11))
  expect on_time.texts(bed("8A")) == ["8A Home 11:00"]
  expect about_bed(on_time, "8A").ends_with("Expected to leave at 11:00")
  expect uncounted(on_time) == "Not counted: 13 expected discharges."
  expect on_time.count(css(".bed .late")) == 0

  late = open_at(time(11, 5))
  expect late.texts(bed("8A")) == ["8A Late 11:00"]
  expect about_bed(late, "8A").ends_with("Was expected to leave at 11:00")
  expect uncounted(late) == "Not counted: 13 expected discharges, 3 running late."
  expect late.count(css(".bed .late")) == 3
}

test "an empty bay is for either sex, until a bed in it is held" {
  tab = open_at(time(8), [Decision { at: time(8), order: booking([(39, "1A")]) }])
  expect room_headings(tab).has("Bay 7 either")
  tab.click("Book option 1")
  expect room_headings(tab).has("Bay 7 women")
}

test "the beds that won't do are dimmed, and one that only needs cleaning isn't" {
  tab = open_tab("/")
  tab.click(bed("6A"))
  expect tab.texts(css(".unsuitable .name")) == ["1A", "1C", "1D", "3D", "7B"]
  tab.click(bed("5B"))
  expect tab.count(css(".unsuitable")) == 0 and tab.texts(bed("7B")) == ["7B Cleaning 30 min"]
}

test "the patient and the bed that she has picked are marked" {
  tab = open_tab("/")
  tab.click(bed("5B"))
  tab.click(bed("1D"))
  expect tab.texts(css(".bed[aria-pressed=true] .name")) == ["1D", "5B"]
  tab.click(waiter(42))
  expect picked_in_lists(tab) == ["M42"]
  expect picked_bed_count(tab) == 0
}

test "the lights are down from 21:00 until 06:00" {
  times = [time(20, 55), time(21), time(29, 55), time(30)]
  expect times.map(now => open_at(now).count(css(".app.dark"))) == [0, 1, 1, 0]
}
