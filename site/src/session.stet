// The page's state. Everything that's shown is worked out from the setup.
import storage
import extra/undo
import widgets/toasts
import ./rules/misfit { Misfit }
import ./rules/plan { Plan }
import ./rules/remark { Remark }
import ./rules/search { Survey }
import ./rules/setup { Setup, example }

live saved = storage.slot("setup", example(), on.outside_change: forget_own_steps())
var history = undo.History<Setup>.new()

// What a drag has made of the setup so far. It's kept only if the drag is finished.
var draft: Setup? = none

pub live current = @draft else @saved.value
pub live is_unreadable = @saved.is_unreadable
pub live can_undo = @history.can_undo()
pub live can_redo = @history.can_redo()

// A search is too slow to run at each move of a drag. So choosing a spacing by hand leaves this as
// it is, and so does moving a camera until it's let go. It has no names, so that changing one
// can't start the search again.
live question = Setup { ..@current.without_names(), cameras: @saved.value.cameras, own_spacing: none }
pub live is_camera_moving = @current.cameras != @question.cameras

live mapped = Survey(@question)

// The latest survey that had to look between its map's steps. It counts only for its own setup.
var closer: Survey? = none

pub live survey = if @closer is some(closer) and closer.setup == @question {
  closer
} else {
  @mapped
}

pub live result: Plan? = @survey.plan_from(@current.cameras, @current.own_spacing)
  .map(plan => plan.with_names(@current.dancers.map(dancer => dancer.name)))
pub live remark = Remark.on(@survey, @current.cameras, @current.own_spacing)
pub live why_no_result: Misfit? = Misfit.of(@survey)

// Neither the search nor the end of a drag could still move them.
pub live are_marks_final = @draft is none and @survey.has_final_marks(@current.own_spacing)

// This works in short bursts, so that the page still answers. It waits while a camera is moving, or
// it would slow the drag and might move the marks.
task finish_survey {
  restart on @question

  if @survey.is_finished() { return }
  var looking = copy @survey
  while not looking.is_finished() {
    await sleep(1ms)
    await until not @is_camera_moving
    rest_at = Clock.monotonic() + 20ms
    while not looking.is_finished() and Clock.monotonic() < rest_at { looking.look_closer() }
  }

  show_finished(looking)
}

// Nothing takes a search up again once it's shown, so it has to have reached its end.
fn show_finished(finished: Survey) {
  proved require finished.is_finished()

  @closer = finished
}

pub fn change(make_change: fn(edit Setup)) {
  preview(make_change)
  keep_preview()
}

pub fn preview(make_change: fn(edit Setup)) {
  var next = copy @current
  make_change(edit next)
  @draft = next
}

pub fn keep_preview() {
  next = @draft.take() else return
  if next == @saved.value or catch_up() { return }
  @history.record(@saved.value)
  @saved.set(next)
}

pub fn drop_preview() { @draft = none }

pub fn step_back() {
  drop_preview()
  if catch_up() { return }
  var setup = copy @saved.value
  if @history.undo(edit setup) { @saved.set(setup) }
}

pub fn step_forward() {
  drop_preview()
  if catch_up() { return }
  var setup = copy @saved.value
  if @history.redo(edit setup) { @saved.set(setup) }
}

// Undo, or the end of a drag, would erase what another tab has saved.
fn forget_own_steps() {
  @history.clear()
  drop_preview()
}

// A frozen tab misses what the others save. Returns true if this one had, and then the change that
// it was about to save is for a setup that has gone.
fn catch_up() -> Bool {
  shown = copy @saved.value
  @saved.read_again()
  if @saved.value == shown { return false }
  forget_own_steps()
  toasts.show(
    "Another tab has changed the formation. Here it is, so try that again.",
    kind: :warning,
  )
  true
}
