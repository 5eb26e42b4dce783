// Nothing outlasts the page, so the browser asks before it's left with unsaved work.
import router
import ../labels { Label }
import ../session { Session }
import ./orders
import ./saves
import ./shelf

// These are the moment shown and the slider's end.
var on_plate = List<Label>()

// A picture can't stand in for a set-up, so saving one makes no difference.
var is_set_up = false

pub fn note_plate(session: Session) {
  standing = session.standing()
  @on_plate = [standing.shown.label(), standing.end.label()]
  @is_set_up = session.is_set_up()
}

task ask_before_leaving {
  run while shelf.has_unsaved_work
    or orders.has_unsaved_work
    or @is_set_up
    or @on_plate.any(label => label.is_unsaved_work(saves.saved))

  await router.ask_before_leaving("Leave without saving your prints?")
}
