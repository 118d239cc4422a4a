// When the clock runs and stops. What another tab does to it is in tabs.tests.
import random
import test_tabs { BrowserTab, css, open_tab, wait }
import ./page {
  about_bed, book_everyone_until, cards, clock_of, forecast_label, label_of, labels, log_lines,
  news, open_at, open_saved, planned, queue, skip_to, steps_of, waiter, warnings,
}
import ./rules/advice { Card }
import ./rules/clock
import ./rules/fixtures { time }
import ./rules/journal { Decision, Journal }
import ./rules/rooms { Room }
import ./rules/script { Scenario }
import ./rules/shift { Order, Shift, order_to_book }

with test_tabs

test "the clock runs, pauses, and stops by itself when someone arrives" {
  tab = open_tab("/")
  wait(2s)
  expect clock_of(tab) == "Monday 08:00"
  tab.click("Run")
  wait(900ms)
  tab.click("Pause")
  wait(2s)
  expect clock_of(tab) == "Monday 08:20"
  expect about_bed(tab, "7B") == "7B: being cleaned, 10 min to go"
  tab.click("Run")
  wait(30s)
  expect clock_of(tab) == "Monday 09:50" and tab.is_visible("Run")
}

test "the running clock stops at the end of the shift, with its bar full" {
  tab = open_at(time(33, 50))
  tab.click("Run")
  wait(2s)
  tab.click("Look back")
  expect clock_of(tab) == "Tuesday 10:00" and tab.is_disabled("Run")
  expect tab.attribute(css(".progress"), "style") == "width: 100%;"
}

test "a bug stops the clock, and so does its end if the bay was closed for it" {
  tab = open_tab("/")
  skip_to(tab, "Monday 13:20")
  expect news(tab).contains("A bug is suspected in Bay 4.")
  tab.click("Close Bay 4")
  skip_to(tab, "Monday 21:40")
  expect news(tab).contains("Bay 4 is clear of the bug.")
}

test "the clock stops an hour before people start to settle" {
  tab = open_tab("/")
  book_everyone_until(tab, "Monday 20:00")
  expect news(tab).contains("Move anyone for tomorrow now.")
}

test "the clock stops when a move partway through one chain opens a way in for someone else" {
  // At 12:35, the chain for M43 gives Bay 3 to the women. It isn't done until 13:05.
  tab = open_saved(Journal { scenario: :ordinary, seed: 20 })
  book_everyone_until(tab, "Monday 12:20")
  expect queue(tab)[1] == "M44 Cardiac · Same-sex bay No way in 0 min"
  tab.click(each("Run", "Skip ahead"))
  wait(5s)
  expect clock_of(tab) == "Monday 12:35" and tab.is_visible("Book option 1")
}

test "the clock stops when a bug clears, if someone's only card risked it" {
  tab = open_saved(Journal { scenario: :short_staffed, seed: 15 })
  book_everyone_until(tab, "Monday 20:45")
  expect tab.is_visible("A bed for M49") and warnings(tab) == [["Moving M49 could spread the bug"]]
  tab.click(each("Run", "Skip ahead"))
  wait(30s)
  expect clock_of(tab) == "Monday 21:55"
  expect tab.texts(css("#waiter-49 .waited")) == ["1 h 10 min"]
  expect cards(tab)[0] == "Straight in In bed at once"
  expect steps_of(tab, 1) == ["1 M49 admit to 1B"] and warnings(tab)[0] == []
}

test "the clock runs on when a bug clears in an open bay that nobody is waiting for" {
  tab = open_saved(journal.set_day(:ordinary))
  book_everyone_until(tab, "Monday 20:00")
  tab.click("Skip ahead")
  expect clock_of(tab) == "Tuesday 00:25"
  expect log_lines(tab).has("21:40 Bay 4 is clear of the bug.")
}

test "skipping ahead leaves the clock stopped" {
  tab = open_tab("/")
  tab.click("Run")
  tab.click("Skip ahead")
  wait(2s)
  expect clock_of(tab) == "Monday 09:50"
}

test "picking a patient stops the clock" {
  tab = open_tab("/")
  tab.click("Run")
  wait(500ms)
  tab.click(waiter(42))
  wait(5s)
  expect clock_of(tab) == "Monday 08:10" and tab.is_visible("A bed for M42")
}

test "undo stops the clock" {
  tab = open_tab("/")
  tab.click("Book option 1")
  tab.click("Run")
  wait(500ms)
  tab.click("Undo")
  wait(2s)
  expect clock_of(tab) == "Monday 08:00"
}

test "opening the form for a new shift stops the clock, and canceling it keeps the shift" {
  tab = open_tab("/")
  tab.click("Book option 1")
  tab.click("Run")
  wait(500ms)
  tab.click("New shift")
  expect tab.has_text(css("dialog"), "Starting ends the shift that you're in.")
  tab.click("Winter pressures")
  wait(5s)
  tab.click("Cancel")
  expect clock_of(tab) == "Monday 08:10" and tab.is_visible("Under way")
}

// Runs the clock for one tick, presses the button, and leaves the clock to stop by itself.
fn press_while_running(tab: BrowserTab, button: Str) {
  tab.click("Run")
  wait(300ms)
  tab.click(button)
  wait(30s)
}

test "reopening a bay stops the clock before the planned admissions are missed" {
  tab = open_saved(Journal { scenario: :short_staffed, seed: 11 })
  book_everyone_until(tab, "Tuesday 07:00")
  tab.click("Close Bay 5")
  men = [71, 73, 75]
  expect men.all(id => label_of(tab, id) == "No way in")
  press_while_running(tab, "Reopen Bay 5")
  expect clock_of(tab) == "Tuesday 07:05"
  expect men.all(id => label_of(tab, id) == "Straight in")
}

test "reopening a bay stops the clock if it gives someone a way in" {
  tab = open_saved(journal.set_day(:short_staffed))
  tab.click("Close Bay 1")
  expect labels(tab)[1] == "No way in"
  press_while_running(tab, "Reopen Bay 1")
  expect clock_of(tab) == "Monday 08:05" and labels(tab)[1] == "Move 2 others"
}

test "reopening a bay that changes nobody's label leaves the clock running" {
  tab = open_saved(journal.set_day(:short_staffed))
  before = labels(tab)
  tab.click("Close Bay 7")
  expect labels(tab) == before
  press_while_running(tab, "Reopen Bay 7")
  expect clock_of(tab) == "Monday 10:15"
}

test "calling off a chain stops the clock if it gives someone else a way in" {
  tab = open_saved(journal.set_day(:short_staffed))
  tab.click("Book option 1")
  expect labels(tab)[1] == "No way in"
  press_while_running(tab, "Call off the chain for W41")
  expect clock_of(tab) == "Monday 08:05" and labels(tab) == ["Move 1 other", "Move 1 other"]
}

test "calling off a chain leaves the clock running if only its own patient gets cards" {
  tab = open_saved(journal.set_day(:ordinary))
  tab.click("Book option 1")
  press_while_running(tab, "Call off the chain for M41")
  expect clock_of(tab) == "Monday 09:50" and labels(tab)[0] == "Move 1 other"
}

test "releasing a bed from a panel stops the clock, and shows the cards that it opens up" {
  tab = open_tab("/")
  for row in [waiter(42), planned(74)] {
    tab.click(row)
    tab.click("Book option 1")
  }

  expect label_of(tab, 41) == "Needs a kept bed"
  press_while_running(tab, "Release 7B, kept for M74")
  expect clock_of(tab) == "Monday 08:05" and label_of(tab, 41) == "Move 2 others"
}

test "Call off releases a kept bed, and leaves the clock running if a card only gets shorter" {
  tab = open_tab("/")
  tab.click(planned(72))
  tab.click("Book option 1")
  tab.click("Run")
  wait(300ms)
  expect label_of(tab, 41) == "Move 2 others"
  tab.click("Call off the chain for W72")
  expect log_lines(tab)[0] == "08:05 You released Iso 3, which was kept for W72."
  expect about_bed(tab, "1A").starts_with("1A: M39") and forecast_label(tab, 72) == "No bed"
  expect label_of(tab, 41) == "Move 1 other"
  wait(30s)
  expect clock_of(tab) == "Monday 09:50"
}

test "booking someone's risky card leaves the clock running, though they could then move safely" {
  tab = open_saved(Journal { scenario: :ordinary, seed: 594 })
  book_everyone_until(tab, "Monday 18:50")
  expect warnings(tab).all(it => not it.is_empty())
  tab.click("Run")
  tab.click("Book option 1")
  expect tab.is_visible("Pause")
  tab.click(css(".bed[aria-label*='48 ·']"))
  expect warnings(tab)[0] == []
}

// A decision, with the button that makes it and whatever she has to pick first.
type Press { kind: Text, order: Order, button: Text, pick: Text? = none }

// The decisions that the page offers about bays, the queue and the chains under way.
fn presses_on_offer(shift: Shift) -> List<Press> {
  var presses = Room.all.filter(room => room.kind == :bay).map(bay => {
    if shift.hospital.closed.has(bay) {
      Press { kind: "reopen", order: :reopen(bay), button: "Reopen {bay.label}" }
    } else {
      Press { kind: "close", order: :close(bay), button: "Close {bay.label}" }
    }
  })

  for patient in shift.unplaced() {
    for i, proposal in advice.proposals(shift, patient) {
      (order, button) = (order_to_book(proposal.moves), "Book option {i + 1}")
      presses.push(Press { kind: "book", order, button, pick: waiter(patient.id) })
    }
  }

  for move in shift.hospital.booked {
    if move.from is some(from) and shift.can_settle() {
      (order, button) = (Order.settle(move.patient.id), "Mark as settled for the night")
      presses.push(Press { kind: "settle", order, button, pick: css("#bed-{from}") })
    }
  }

  for goal, _ in shift.hospital.under_way() {
    call_off = css("#chain-{goal} header button")
    presses.push(Press { kind: "call off", order: :call_off(goal), button: call_off })
    if shift.sooner_at(goal) is not none {
      button = css("#chain-{goal} .clean-first")
      presses.push(Press { kind: "clean first", order: :clean_first(goal), button })
    }
  }

  presses
}

fn is_risky(card: Card) -> Bool { not card.risky_moves.is_empty() }

// What anyone who was waiting with no chain booked, and still is, has gained.
fn gain(before: Shift, after: Shift) -> Str {
  for patient in before.unplaced().filter(it => after.unplaced().has(it)) {
    (had, has) = (advice.cards(before, patient), advice.cards(after, patient))
    if had.is_empty() and not has.is_empty() { return "a way in" }
    if had.all(is_risky) and not has.all(is_risky) { return "a safe card" }
  }

  "nothing"
}

type Scene { saved: Journal, press: Press, gained: Text }

// Manages many days at random, and keeps the first few decisions of each kind and each gain.
fn draw_scenes() -> List<Scene> {
  var scenes = List<Scene>()
  for seed in 0..30 {
    var rng = random.new(seed), saved = Journal { scenario: Scenario.all[seed % 3], seed }
    var shift = saved.replay()

    // On some days she starts late, so that there's a long queue when people can be settled.
    shift.run_until([clock.shift_start, clock.evening][seed % 2])
    while shift.now < clock.shift_end - clock.hour {
      saved.now = shift.now
      presses = presses_on_offer(shift)
      for press in presses {
        var after = copy shift
        after.obey(press.order)
        gained = gain(shift, after)
        if scenes.count(it => it.press.kind == press.kind and it.gained == gained) < 2 {
          scenes.push(Scene { saved, press, gained })
        }
      }

      // Picking evenly would leave half of the bays closed.
      wanted = presses.filter(it => it.kind != "close" or rng.chance(0.1))
      order = rng.choice(wanted)?.order else presses[0].order
      shift.obey(order)
      saved.decisions.push(Decision { at: shift.now, order })
      if order is not :book(_) { shift.run_until(shift.now + 5 * rng.below(24)) }
    }
  }

  scenes
}

test "whatever she decides while the clock runs, it stops just if someone waiting gains by it" {
  set_time_limit(120s)
  var seen = Set<Text>()
  for scene in draw_scenes() {
    tab = open_saved(scene.saved)
    if scene.press.pick is some(target) { tab.click(target) }
    then = clock_of(tab)
    tab.click("Run")
    tab.click(scene.press.button)
    wait(300ms)
    title = "{scene.press.kind} gives {scene.gained}"
    expect (title, clock_of(tab) == then) == (title, scene.gained != "nothing")
    seen.add(title)
    tab.close()
  }

  for kind in ["reopen", "close", "book", "call off", "settle"] {
    expect seen.has("{kind} gives a way in") and seen.has("{kind} gives nothing")
  }

  expect ["reopen", "close", "call off"].all(kind => seen.has("{kind} gives a safe card"))
  expect seen.has("clean first gives nothing")
}
