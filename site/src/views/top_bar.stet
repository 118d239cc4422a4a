// The bar across the top, which has the clock and its controls.
import icons { Icon }
import ../desk
import ../dialogs
import ../rules/clock
import ./log

pub view TopBar() {
  <header class="top-bar">
    <h1><Icon name={icons.bed}/><span>"Bed Moves"</span></h1>
    <WallClock/>
    <div class="controls">
      <button class="run" disabled={desk.is_over} on.click={desk.toggle_clock()}>
        if desk.is_running {
          <Icon name={icons.pause}/>"Pause"
        } else {
          <Icon name={icons.play}/>"Run"
        }
      </button>
      <button
        aria-label="Skip ahead"
        data-tip="Jump to the next thing that needs you"
        disabled={desk.is_over}
        on.click={desk.skip()}
      >
        <Icon name={icons.skip_forward}/><span class="wide-only">"Skip ahead"</span>
      </button>
      <button
        aria-label="Undo"
        data-tip="Go back to just before your last decision"
        disabled={not desk.can_undo}
        on.click={desk.undo()}
      >
        <Icon name={icons.undo_2}/><span class="wide-only">"Undo"</span>
      </button>
    </div>
    <p class="news" role="status">{log.news()}</p>
    <div class="controls extras">
      <button aria-label="New shift" on.click={dialogs.open(:new_shift)}>
        <Icon name={icons.calendar_plus}/><span class="wide-only">"New shift"</span>
      </button>
      <button aria-label="How it works" data-tip="How it works" on.click={dialogs.open(:help)}>
        <Icon name={icons.circle_question_mark}/>
      </button>
    </div>
    <div class="progress" style.width="{100.0 * clock.share_of_shift(desk.shift.now)}%"></div>
  </header>
}

view WallClock() {
  <p class="clock">
    <Icon name={if clock.is_night(desk.shift.now) { icons.moon } else { icons.sun }}/>
    <span>"{clock.weekday(desk.shift.now)} "</span>
    <strong>{clock.time_of_day(desk.shift.now)}</strong>
  </p>
}
