// The keyboard shortcuts.
import test_tabs { open_tab, wait }
import ./page { about_bed, bed, clock_of }

with test_tabs

test "a shift can be played from the keyboard" {
  tab = open_tab("/")
  tab.focus("Book option 2")
  tab.press("b")
  expect about_bed(tab, "3D").starts_with("3D: M24")
  tab.press("r")
  wait(300ms)
  tab.press("r")
  wait(1s)
  expect clock_of(tab) == "Monday 08:05"
  tab.press("s")
  expect clock_of(tab) == "Monday 09:00"
  tab.press("u")
  expect about_bed(tab, "3D") == "3D: empty and clean"
  tab.click(bed("5B"))
  tab.press("escape")
  expect tab.is_visible("A bed for M41")
}
