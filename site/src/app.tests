// The page as a whole. The other files of tests here have a subject each.
import test_tabs { open_tab }
import ./page { skip_to }

with test_tabs

test "nothing that she presses breaks the page" {
  set_time_limit(120s)
  tab = open_tab("/")
  skip_to(tab, each("Monday 08:00", "Monday 13:20", "Monday 20:00", "Tuesday 07:00"))
  tab.run_random_steps(40)
}
