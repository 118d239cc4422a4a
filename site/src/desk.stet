// The page's state: the shift that's saved in this browser, and whether its clock is running.
import storage
import widgets/toasts
import ./rules/clock
import ./rules/journal { Decision, Journal }
import ./rules/pace
import ./rules/script { Scenario }
import ./rules/shift { Order }
import ./rules/tomorrow

const real_time_per_tick = 200ms

live saved = storage.slot("shift", journal.set_day(:ordinary))

pub live scenario = @saved.value.scenario
pub live seed = @saved.value.seed
pub live shift = @saved.value.replay()
pub live is_over = @shift.is_over()

pub live places = tomorrow.places(@shift)
pub live planned_fit = @places.count(place => place.bed is not none)

pub live can_undo = not @saved.value.decisions.is_empty()

pub var is_running = false

task run_clock {
  run while @is_running

  loop {
    await sleep(real_time_per_tick)
    var ahead = copy @shift
    if pace.tick(edit ahead) { @is_running = false }
    go_to(ahead.now)
  }
}

pub fn toggle_clock() { @is_running = not @is_running and not @is_over }

pub fn pause() { @is_running = false }

// Jumps to where the running clock would next stop by itself.
pub fn skip() {
  var ahead = copy @shift
  pace.skip(edit ahead)
  @is_running = false
  go_to(ahead.now)
}

fn go_to(time: clock.Minute) { @saved.change(it => it.now = time) }

// An order is only saved if the shift accepts it.
pub fn give(order: Order) {
  @saved.change(it => {
    var trial = it.replay()
    trial.obey(order)
    it.decisions.push(Decision { at: trial.now, order })
  }) catch _ {
    toasts.show("Things have changed, so that can't be done now.", kind: :warning)
  }
}

pub fn start(new_scenario: Scenario, new_seed: Int) {
  @is_running = false
  @saved.set(Journal { scenario: new_scenario, seed: new_seed })
}

pub fn undo() {
  @is_running = false
  @saved.change(it => it.undo())
}
