// The page's state: the shift that's saved in this browser, and whether its clock is running.
import storage
import ./rules/clock
import ./rules/journal

const real_time_per_tick = 200ms

live saved = storage.slot("shift", journal.set_day(:ordinary))

pub live shift = @saved.value.replay()

pub var is_running = false

task run_clock {
  run while @is_running

  loop {
    await sleep(real_time_per_tick)
    go_to(@shift.now + clock.tick)
    if @shift.needs_attention() or @shift.is_over() { @is_running = false }
  }
}

pub fn toggle_clock() { @is_running = not @is_running and not @shift.is_over() }

// Jumps to where the running clock would next stop by itself.
pub fn skip() {
  var ahead = copy @shift
  ahead.advance()
  while not ahead.needs_attention() and not ahead.is_over() { ahead.advance() }
  @is_running = false
  go_to(ahead.now)
}

fn go_to(time: clock.Minute) { @saved.change(it => it.now = time) }
