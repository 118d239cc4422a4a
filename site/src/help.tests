// The dialog that says how it works.
import test_tabs { BrowserTab, css, open_tab }
import ./page { clock_of }

with test_tabs

fn open_help() -> BrowserTab {
  tab = open_tab("/")
  tab.click("How it works")
  tab
}

test "the help explains keeping and releasing" {
  tab = open_help()
  expect tab.is_visible("Keeping a bed for tomorrow") and tab.is_visible("Releasing a kept bed")
}

test "the help explains Clean first" {
  expect open_help()
    .has_text(css(".help"), "Clean first. If a chain under way could be done sooner")
}

test "the help says when the clock stops" {
  tab = open_help()
  expect tab.is_visible("When the clock stops")
  expect tab.has_text(css(".help"), "had only cards that risk a bug and gets one that doesn't")
}

test "all of the help shows at 1440 by 900" {
  tab = open_help()
  tab.resize(1440, 900)
  (help, footer) = (tab.bounding_box(css(".help")), tab.bounding_box(css(".help footer")))
  expect footer.y + footer.height <= help.y + help.height <= 900.0
}

test "the keys do nothing behind the help" {
  tab = open_tab("/")
  tab.press("?")
  expect tab.count(css("dialog.help")) == 1
  tab.press("s")
  tab.click("Got it")
  expect clock_of(tab) == "Monday 08:00" and tab.count(css("dialog")) == 0
}

test "the panel links to the help for as long as she has decided nothing" {
  tab = open_tab("/")
  tab.click("Read the rules")
  expect tab.texts(css(".help > h2")) == ["How it works"]
  tab.click("Got it")
  tab.click("Book option 1")
  expect tab.is_visible("A bed for M42") and not tab.is_visible("Read the rules")
  tab.click("Undo")
  expect tab.is_visible("Read the rules")
}
