// The page's state. Everything that's shown is worked out from the setup.
import ./pressing
import ./rules/edits
import ./rules/misfit { Misfit }
import ./rules/plan { Plan }
import ./rules/remark { Remark }
import ./rules/search { Lead, Survey }
import ./rules/setup { Setup, Spacing }
import ./saving

// What a drag asks for: a camera at a point of the floor, or the nearest spacing that fits.
pub type Draft = camera(at: Size, x: F64, y: F64) | spacing(wanted: Spacing, lead: Lead)

// It's kept only if the drag is finished.
var draft: Draft? = none

pub live current = with_draft(pressing.steady_setup)

// A search is too slow to run at each move of a drag. So choosing a spacing by hand leaves this as
// it is, and so does moving a camera until it's let go. It has no names, so that changing one
// can't start the search again.
live question = Setup { ..pressing.steady_setup.without_names(), own_spacing: none }
pub live is_camera_moving = @current.cameras != @question.cameras

live mapped = Survey(@question)

// The latest survey that had to look between its map's steps. It counts only for its own setup.
var closer: Survey? = none

pub live survey = if @closer is some(closer) and closer.setup == @question {
  closer
} else {
  @mapped
}

pub live result: Plan? = @survey.plan_from(@current.cameras, @current.own_spacing)
  .map(plan => plan.with_names(@current.dancers.map(dancer => dancer.name)))

pub live remark = Remark.on(@survey, @current.cameras, @current.own_spacing)
pub live why_no_result: Misfit? = Misfit.of(@survey)

// Neither the search nor the end of a press could still move them.
pub live are_marks_final =
  @draft is none and not pressing.is_holding_still and @survey.has_final_marks(@current.own_spacing)

// This works in short bursts, so that the page still answers. It waits while a camera is moving, or
// it would slow the drag, and doesn't move the marks from under a press.
task finish_survey {
  restart on @question

  if @survey.is_finished() { return }
  var looking = copy @survey
  while not looking.is_finished() {
    await sleep(1ms)
    await until not @is_camera_moving
    rest_at = Clock.monotonic() + 20ms
    while not looking.is_finished() and Clock.monotonic() < rest_at { looking.look_closer() }
  }

  await until not pressing.is_down
  show_finished(looking)
}

// Nothing takes a search up again once it's shown, so it has to have reached its end.
fn show_finished(finished: Survey) {
  proved require finished.is_finished()

  @closer = finished
}

fn with_draft(take setup: Setup) -> Setup {
  match @draft {
    some(:camera(at, x, y)) => edits.move_camera(edit setup, at, x, y)
    some(:spacing(wanted, lead)) => setup.own_spacing = @mapped.nearest(wanted, lead: lead)
    none => {}
  }

  setup
}

pub fn preview(wanted: Draft) { @draft = wanted }

// What fits may have changed with an entry that isn't shown yet.
pub action keep_preview() {
  skip if running

  await until not pressing.is_holding_still
  next = copy @current
  drop_preview()
  saving.change(it => it = copy next)
}

pub fn drop_preview() { @draft = none }
