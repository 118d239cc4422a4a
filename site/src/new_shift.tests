// The form that starts another shift.
import test_tabs { open_tab }
import ./page { figure, has_saved, queue }
import ./rules/journal { Journal }
import ./rules/script { Scenario }

with test_tabs

test "a new shift needs a day number, and the same number gives the same day" {
  tab = open_tab("/")
  first_queue = queue(tab)
  tab.click("New shift")
  tab.click("One cleaner")
  expect tab.value("Day number") == "475"
  tab.type("Day number", "")
  expect tab.is_disabled("Start")
  tab.click("Random day")
  tab.click("Start")
  expect figure(tab, "Cleaners") == "1 1 busy"

  tab.click("New shift")
  tab.click("An ordinary Monday")
  tab.type("Day number", "662")
  tab.click("Start")
  expect queue(tab) == first_queue
}

test "a day number that she has typed stays when she then picks a scenario" {
  tab = open_tab("/")
  tab.click("New shift")
  tab.type("Day number", "1234")
  tab.click("Winter pressures")
  expect tab.value("Day number") == "1234"
}

test "in whatever order she fills in the form, the shift has her last scenario and her last number" {
  tab = open_tab("/")
  tab.click("New shift")
  var scenario = Scenario.ordinary, her_number: Int? = none
  for _ in 0..3 {
    match each("type", "roll", "pick") {
      "type" => {
        tab.type("Day number", "1234")
        her_number = 1234
      }
      "roll" => {
        tab.click("Random day")
        her_number = tab.value("Day number").to_int()
      }
      else => {
        scenario = if scenario == :winter { :short_staffed } else { :winter }
        tab.click(scenario.label)
      }
    }
  }

  tab.click("Start")
  seed = her_number else journal.set_day(scenario).seed
  expect has_saved(tab, Journal { scenario, seed })
}
