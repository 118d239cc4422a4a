// Whether the plan can be read on a small screen.
import test_tabs { css, open_tab, wait }
import ./rules/fixtures { at }

with test_tabs

test "on a phone, a bay's heading says whom it's for" {
  tab = open_tab("/")
  tab.resize(390, 800)
  headings = tab.texts(css(".room h3"))
  expect ["Bay 1 men", "Bay 2 women", "Bay 4 women", "Bay 7 men"].all(it => headings.has(it))
  expect not tab.overflows_horizontally(css("html"))
}

test "on a phone, M32's token and its badge cover none of his bed's note" {
  tab = open_tab("/")
  tab.resize(390, 800)
  wait(1s)
  note = css("#bed-{at("Single 1")} .note")
  expect tab.texts(note) == ["Home 13:30"]
  box = tab.bounding_box(note)
  expect not tab.bounding_boxes(css(".piece .token, .piece .need")).any(it => it.overlaps(box))
}
