// The page's state: the shift that's saved in this browser, and whether its clock is running.
import storage
import widgets/toasts
import ./rules/clock
import ./rules/journal { Decision, Journal }
import ./rules/pace
import ./rules/script { Scenario }
import ./rules/shift { Order }
import ./rules/tomorrow

const real_time_per_tick = 200ms

// Tabs share the shift. If it changes in another, that's where she's playing, so this clock stops.
live saved = storage.slot("shift", journal.set_day(:ordinary), on.outside_change: pause())

pub live scenario = @saved.value.scenario
pub live seed = @saved.value.seed
pub live shift = @saved.value.replay()
pub live is_over = @shift.is_over()

pub live places = tomorrow.places(@shift)
pub live planned_fit = @places.count(place => place.bed is not none)

pub live can_undo = not @saved.value.decisions.is_empty()

pub var is_running = false

task run_clock {
  run while @is_running

  loop {
    await sleep(real_time_per_tick)
    var ahead = copy @shift
    if pace.tick(edit ahead) { @is_running = false }
    go_to(ahead.now)
  }
}

pub fn toggle_clock() { @is_running = not @is_running and not @is_over }

pub fn pause() { @is_running = false }

// Jumps to where the running clock would next stop by itself.
pub fn skip() {
  var ahead = copy @shift
  pace.skip(edit ahead)
  @is_running = false
  go_to(ahead.now)
}

fn go_to(now: clock.Minute) { save(Journal { ..@saved.value, now }) }

// An order is only saved if the shift accepts it.
pub fn give(order: Order) {
  var trial = copy @shift
  trial.obey(order) catch _ { return refuse() }
  if @is_running and pace.stops_for_order(@shift, trial) { pause() }
  decisions = @saved.value.decisions + [Decision { at: trial.now, order }]
  save(Journal { ..@saved.value, decisions })
}

pub fn start(new_scenario: Scenario, new_seed: Int) {
  @is_running = false
  @saved.set(Journal { scenario: new_scenario, seed: new_seed })
}

pub fn undo() {
  @is_running = false
  var earlier = copy @saved.value
  earlier.undo()
  save(earlier)
}

type ChangedElsewhere {}

// A change was meant for the shift on the screen, so it's dropped if another tab has saved since.
fn save(changed: Journal) {
  seen = copy @saved.value
  @saved.change(it => {
    if it != seen { fail ChangedElsewhere {} }
    it = changed
  }) catch _ {
    @saved.read_again()
    refuse()
  }
}

fn refuse() {
  toasts.show("Things have changed, so that can't be done now.", kind: :warning)
}
