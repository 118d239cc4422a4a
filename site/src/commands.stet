// The keyboard shortcuts.
import widgets/shortcuts { Command }
import ./desk
import ./dialogs
import ./selection

pub type Action = run | skip | book | undo | back | help

pub const all = [
  Command { id: Action.run, label: "Run or pause the clock", keys: "r" },
  Command { id: Action.skip, label: "Skip ahead", keys: "s" },
  Command { id: Action.book, label: "Book the chain that's on the plan", keys: "b" },
  Command { id: Action.undo, label: "Undo", keys: "u" },
  Command { id: Action.back, label: "Go back to the queue", keys: "escape" },
  Command { id: Action.help, label: "Show this help", keys: "?" },
]

pub fn perform(action: Action) {
  match action {
    :run => desk.toggle_clock()
    :skip => desk.skip()
    :book => if selection.previewed is some(card) { selection.book(card) }
    :undo => desk.undo()
    :back => selection.clear()
    :help => dialogs.open(:help)
  }
}
