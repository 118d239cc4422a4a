// What each empty bed says, and picking people and beds on the plan.
import test_tabs { open_tab }
import ./page {
  about_bed, bed, cards, clock_of, open_at, picked_bed_count, skip_to, steps_of, verdict, waiter,
}
import ./rules/fixtures { booking, time }
import ./rules/journal { Decision }

with test_tabs

test "each empty bed says why it won't do for the patient" {
  tab = open_tab("/")
  expect tab.is_visible("5 beds are empty, but none will do for M41.")
  expect tab.texts(bed("3D")) == ["3D Empty Not isolated"]
  tab.click(waiter(42))
  expect tab.is_visible("5 beds are empty, and 1 will do for M42.")
  expect tab.texts(bed("3D")) == ["3D Empty"] and tab.texts(bed("7B")) == ["7B Cleaning Wrong ward"]
  tab.click(bed("2C"))
  expect tab.texts(bed("1A")) == ["1A Empty Men's bay"]
}

test "a bed says if it's held, or shared when the patient needs a single room" {
  tab = open_tab("/")
  tab.click("Book option 2")
  expect tab.texts(bed("Single 2")) == ["Cleaning Held"]
  tab.click(bed("Single 3"))
  expect tab.texts(bed("7B")) == ["7B Dirty Shared"]
}

test "a bed shows all of a deep clean" {
  tab = open_at(time(33), [Decision { at: time(33), order: booking([(30, "Iso 3")]) }])
  tab.click(waiter(41))
  expect tab.texts(bed("Iso 1")) == ["Cleaning 90 min"]
}

test "she can move someone ahead of time, to a bed that she picks" {
  tab = open_tab("/")
  tab.click(bed("5B"))
  expect tab.is_visible("M19 in 5B")
  tab.click(bed("1D"))
  expect cards(tab).size == 1 and steps_of(tab, 1) == ["1 M19 5B → 1D"]
  tab.click("Book option 1")
  expect about_bed(tab, "1D").starts_with("1D: M19")
  expect about_bed(tab, "5B") == "5B: being cleaned, 30 min to go"
}

test "picking a bed that won't do says so, and can be taken back" {
  tab = open_tab("/")
  tab.click(waiter(42))
  tab.click(bed("1A"))
  expect verdict(tab) == "1A won't do for M42. Wrong ward."
  tab.click("Any bed")
  expect steps_of(tab, 1) == ["1 M42 admit to 3D"]
}

test "picking a bed in a women's bay for a man says why it won't do" {
  tab = open_tab("/")
  skip_to(tab, "Monday 13:05")
  tab.click(waiter(46))
  tab.click(bed("8A"))
  expect verdict(tab) == "8A won't do for M46. Women's bay."
}

test "picking someone twice goes back to the queue, and so does the clock moving on" {
  tab = open_tab("/")
  tab.click(bed("5B"))
  tab.click(bed("5B"))
  expect tab.is_visible("A bed for M41")
  tab.click(bed("5B"))
  tab.click("Skip ahead")
  expect tab.is_visible("A bed for M41")
}

test "a bed that she picked is let go if Undo puts someone back in it" {
  tab = open_tab("/")
  tab.click("Book option 1")
  tab.click(bed("1A"))
  tab.click(bed("7A"))
  expect tab.is_visible("Only chains that end in 7A")
  tab.click("Undo")
  expect verdict(tab) == "" and tab.is_visible("A bed for M41")
}

test "a choice ends whenever people change beds, whoever changed them and though no time passes" {
  (tab, other) = (open_tab("/"), open_tab("/"))
  tab.click("Book option 1")
  tab.click(bed("5B"))
  tab.click(bed(each("1C", "3D", "7A")))
  expect picked_bed_count(tab) == 2
  match each("undo", "undo elsewhere", "book elsewhere", "start elsewhere") {
    "undo" => tab.click("Undo")
    "undo elsewhere" => other.click("Undo")
    "book elsewhere" => other.click("Book option 1")
    else => for button in ["New shift", "Winter pressures", "Start"] { other.click(button) }
  }

  expect clock_of(tab) == "Monday 08:00" and picked_bed_count(tab) == 0
}
