// The forecast for tomorrow's planned admissions.
import test_tabs { css, open_tab }
import ./page {
  bed, book_everyone_until, busy_day, card_forecasts, left_out, open_saved, score, skip_to,
  uncounted, verdict, waiter,
}
import ./rules/fixtures { time }
import ./rules/forecast
import ./rules/journal { Journal }
import ./rules/script { Scenario }

with test_tabs

test "thirteen expected discharges don't add a bed to the forecast" {
  tab = open_tab("/")
  expect score(tab) == "1 of 4 would fit"
  expect tab.texts(css(".forecast li")) == [
    "W71 Surgical No bed",
    "W72 Cardiac, single No bed",
    "W73 Surgical No bed",
    "M74 Cardiac 7B",
  ]
  expect tab.count(css(".pips span")) == 4 and tab.count(css(".pips .filled")) == 1
  expect uncounted(tab) == "Not counted: 13 expected discharges."

  // W33, M39, M24 and M38 should all have gone by now.
  skip_to(tab, "Monday 12:05")
  expect uncounted(tab) == "Not counted: 13 expected discharges, 4 running late."
}

test "someone who is waiting takes a bed before someone who is planned" {
  tab = open_tab("/")
  skip_to(tab, "Monday 11:20")
  expect score(tab) == "1 of 4 would fit"

  // M46 needs the same cardiac bed as M74.
  skip_to(tab, "Monday 12:05")
  expect score(tab) == "0 of 4 would fit"
}

test "the forecast owns up to having no bed for someone who needs a chain" {
  tab = open_tab("/")
  line = "No bed is set aside for 1 person who is waiting, so this may fall."
  expect score(tab) == "1 of 4 would fit" and tab.texts(css(".score + .left-out")) == [line]
  tab.click("Book option 1")
  expect score(tab) == "0 of 4 would fit" and left_out(tab) == ""
  tab.click("Undo")
  skip_to(tab, "Monday 13:20")
  expect score(tab) == "0 of 4 would fit"
  expect tab.is_visible("No bed is set aside for 4 people who are waiting.")
}

test "on any day until 07:00, it counts all who have no chain booked and can't be given a bed" {
  set_time_limit(120s)
  var counts_seen = Set<(Int, Bool)>()
  for seed in 0..6 {
    for now in [time(8, 10), time(13, 55), time(21, 55), time(30, 55), time(31)] {
      saved = busy_day(Scenario.all[seed % 3], seed, now)
      (tab, shift) = (open_saved(saved), saved.replay())
      count = shift.unplaced().size - forecast.fit(shift.hospital, shift.unplaced(), []).size
      who = if count == 1 { "1 person who is" } else { "{count} people who are" }
      if count > 0 and now < time(31) {
        caveat = if score(tab).starts_with("0 of") { "" } else { ", so this may fall" }
        expect left_out(tab) == "No bed is set aside for {who} waiting{caveat}."
      } else {
        expect left_out(tab) == ""
      }

      counts_seen.add((min(count, 2), now < time(31)))
      tab.close()
    }
  }

  // There were none, one and several, and at 07:00 the line went though some had no bed.
  expect counts_seen == Set.of([(0, true), (1, true), (2, true), (1, false), (2, false)])
}

test "a closed bay's beds aren't counted" {
  tab = open_tab("/")
  tab.click("Close Bay 7")
  expect score(tab) == "0 of 4 would fit"
}

test "a chain says what it would do to tomorrow, and it does" {
  tab = open_tab("/")

  // The first chain gives Bay 7 to the women, which leaves M74 nowhere.
  expect tab.texts(css(".option:nth-child(1) .tomorrow"))
    == ["0 of the planned would fit, instead of 1"]
  expect tab.count(css(".option:nth-child(2) .tomorrow")) == 0
  expect tab.count(css(".tomorrow.success")) == 0
  tab.click("Book option 1")
  skip_to(tab, "Monday 09:00")
  expect score(tab) == "0 of 4 would fit"
}

test "once the planned admissions have come, the forecast gives way to what happened" {
  tab = open_tab("/")
  expect tab.texts(css(".forecast h2")) == ["Planned for tomorrow 07:00"]
  skip_to(tab, "Tuesday 00:25")
  expect tab.texts(css(".forecast h2")) == ["Planned for today 07:00"]
  skip_to(tab, "Tuesday 06:00")
  expect tab.texts(css(".forecast h2")) == ["Planned for today 07:00"]
  skip_to(tab, "Tuesday 07:00")
  expect score(tab) == "0 of 4 admitted"
  tab.click(waiter(72))
  tab.click("Book option 1")
  expect score(tab) == "1 of 4 admitted"
  expect tab.texts(css(".forecast li"))[1] == "W72 Cardiac, single Single 3"
}

test "before bedtime, a move can still make room for tomorrow" {
  tab = open_tab("/")
  book_everyone_until(tab, "Monday 20:00")
  expect score(tab) == "2 of 4 would fit" and verdict(tab).contains("doesn't fit yet")

  // W28 has a surgical bed that she doesn't need, and W71 does.
  tab.click(bed("4A"))
  tab.click(bed("2D"))
  expect card_forecasts(tab) == ["3 of the planned would fit, instead of 2"]
  expect tab.count(css(".tomorrow.success")) == 1
  tab.click("Book option 1")
  expect score(tab) == "3 of 4 would fit"
}

test "the score only looks good when everyone fits" {
  tab = open_tab("/")
  expect score(tab) == "1 of 4 would fit" and tab.count(css(".score.all")) == 0

  // On this day, the discharges have made room for everyone by the evening.
  roomy = open_saved(Journal { scenario: :ordinary, seed: 3, now: 20 * 60 })
  expect score(roomy) == "4 of 4 would fit" and roomy.count(css(".score.all")) == 1
}
