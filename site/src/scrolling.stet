// Brings the patient's panel into view when she picks someone in a list, which may be far from it.
import ./rules/patient { PatientId }
import ./selection

// The panel gives these ids to its heading and to its answer. That's the first card, or whatever
// stands in for it. patient_panel.css keeps a margin around each.
pub const heading_id: Literal = "panel-heading"
pub const answer_id: Literal = "panel-answer"

pub action bring_up(id: PatientId) {
  restart if running

  selection.choose(id)
  await next_draw()

  // A scroll goes no further than it must to show one element, so it takes two to show both. The
  // heading comes last, so that it's the one that shows if the screen is too short.
  Window.scroll_into_view(answer_id)
  Window.scroll_into_view(heading_id)
}
