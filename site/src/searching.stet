// Runs the search. The map is tried at once, and then every centimeter in the background, if that's
// needed.
import ./pressing
import ./rules/search { Survey }
import ./rules/setup { Setup }
import ./session

// A search is too slow to run at each move of a drag. So this has no draft, and no spacing of one's
// own. It has no names either, so that changing one can't start the search again.
live searched_setup = Setup { ..pressing.steady_setup.without_names(), own_spacing: none }

pub live is_camera_moving = session.shown_setup.cameras != @searched_setup.cameras
pub live mapped = Survey(@searched_setup)

// The latest survey that had to look between its map's steps. It counts only for its own setup.
var closer: Survey? = none

pub live survey = if @closer is some(closer) and closer.setup == @searched_setup {
  closer
} else {
  @mapped
}

// This works in short bursts, so that the page still answers. It waits while a camera is moving, or
// it would slow the drag, and doesn't move the marks from under a press.
task finish_survey {
  restart on @searched_setup

  if @survey.is_finished() { return }
  var looking = copy @survey
  while not looking.is_finished() {
    await sleep(1ms)
    await until not @is_camera_moving
    rest_at = Clock.monotonic() + 20ms
    while not looking.is_finished() and Clock.monotonic() < rest_at { looking.look_closer() }
  }

  await until not pressing.is_down
  show_finished(looking)
}

// Nothing takes a search up again once it's shown, so it has to have reached its end.
fn show_finished(finished: Survey) {
  proved require finished.is_finished()

  @closer = finished
}
