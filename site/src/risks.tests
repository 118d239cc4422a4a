// The cards that are offered while a bug is suspected.
import test_tabs { BrowserTab, css, open_tab }
import ./page { about_bed, bed, cards, label_of, open_saved, skip_to, steps_of, waiter, warnings }
import ./rules/journal { Journal }

with test_tabs

// An ordinary day with nothing booked or closed, and the panel open on someone who is waiting.
fn cards_for(id: Int, day: Int, time: Str) -> BrowserTab {
  tab = open_saved(Journal { scenario: :ordinary, seed: day })
  skip_to(tab, "Monday {time}")
  tab.click(waiter(id))
  tab
}

test "someone makes way by going to an empty bay, and not to the suspected one" {
  tab = cards_for(41, day: 16, time: "11:15")
  expect steps_of(tab, 1) == ["1 M10 Single 3 → 5A", "2 W41 admit to Single 3 after a clean"]
  expect warnings(tab).all(card => card.is_empty())
}

test "a risky chain isn't offered if a safe one is as short" {
  tab = cards_for(44, day: 662, time: "13:20")
  expect cards(tab)[0] == "Move 1 other In bed at 14:05"
  expect steps_of(tab, 1)
    == ["1 W14 Single 2 → 8A after a clean", "2 W44 admit to Single 2 after a clean"]
  expect warnings(tab).all(card => card.is_empty())
}

test "a shorter chain that's risky comes last, and she can book it" {
  tab = cards_for(44, day: 662, time: "15:10")
  expect label_of(tab, 44) == "Move 1 other"
  expect steps_of(tab, 1)[0].starts_with("1 W14 Single 2 → ")
  expect steps_of(tab, 1)[1..] == ["2 W44 admit to Single 2 after a clean"]

  last = cards(tab).size
  expect cards(tab)[last - 1].starts_with("Straight in")
  expect steps_of(tab, last) == ["1 W44 admit to 4B after a clean"]
  expect warnings(tab)[..last - 1].all(card => card.is_empty())
  expect warnings(tab)[last - 1] == ["Moving W44 could spread the bug"]
  tab.click("Book option {last}")
  expect about_bed(tab, "4B").ends_with("Held for W44")
}

test "if every chain is risky, it's still offered" {
  tab = cards_for(42, day: 42, time: "12:40")
  expect label_of(tab, 42) == "Straight in" and steps_of(tab, 1) == ["1 W42 admit to 2C"]
  expect warnings(tab) == [["Moving W42 could spread the bug"]]
}

test "a chain that could spread the bug says so" {
  tab = open_tab("/")
  skip_to(tab, "Monday 15:10")
  tab.click(waiter(44))
  tab.click(bed("4B"))
  expect steps_of(tab, 1) == ["1 W44 admit to 4B after a clean"]
  expect warnings(tab)[0] == ["Moving W44 could spread the bug"]
}

test "a card names each person whose move is a risk" {
  tab = open_tab("/")
  skip_to(tab, "Monday 15:10")
  tab.click(waiter(42))
  tab.click(bed("4B"))
  expect steps_of(tab, 1) == ["1 W28 4A → 7B", "2 M42 admit to 4B after a clean"]
  expect tab.texts(css(".costs .danger"))
    == ["Moving W28 could spread the bug", "Moving M42 could spread the bug"]
}
