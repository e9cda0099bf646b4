// The page's state. Everything that's shown is worked out from the setup.
import ./rules/plan { Plan }
import ./rules/search { Survey }
import ./rules/setup { Setup, example }

pub var current = example()

pub live survey = Survey(@current)
pub live result: Plan? = Plan.of(@current, try @survey.tightest())

pub fn change(make_change: fn(edit Setup)) {
  var next = copy @current
  make_change(edit next)
  @current = next
}
