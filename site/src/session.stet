// The page's state. Everything that's shown is worked out from the setup.
import ./rules/plan { Plan }
import ./rules/search { Survey }
import ./rules/setup { Setup, example }

var kept = example()

// What a drag has made of the setup so far. It's kept only if the drag is finished.
var draft: Setup? = none

pub live current = @draft else @kept

// Choosing a spacing by hand leaves this as it is, so the search isn't run again.
live question = Setup { ..@current, own_spacing: none }

pub live survey = Survey(@question)
pub live result: Plan? = @survey.plan(@current.own_spacing)

pub fn change(make_change: fn(edit Setup)) {
  preview(make_change)
  keep_preview()
}

pub fn preview(make_change: fn(edit Setup)) {
  var next = copy @current
  make_change(edit next)
  @draft = next
}

pub fn keep_preview() { @kept = @draft.take() else return }

pub fn drop_preview() { @draft = none }
