// Which dialog is open. There's never more than one, and the clock doesn't run behind it.
import ./desk

pub type Dialog = debrief | new_shift | help

pub var current: Dialog? = none

pub fn open(dialog: Dialog) {
  desk.pause()
  @current = dialog
}

pub fn close() { @current = none }

// The debrief opens by itself when the shift ends. Another tab could undo that or start again.
task follow_the_end {
  restart on desk.is_over

  if desk.is_over { open(:debrief) } else if @current == :debrief { close() }
}
