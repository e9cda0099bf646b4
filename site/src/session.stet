// What the page shows. It's all worked out from the setup, which comes in four forms.
//
// - `saving.saved_setup` has every change that has been made.
// - `pressing.steady_setup` is that, less an entry that's waiting for a press to end.
// - `shown_setup` is the steady one, with any drag's draft. The views draw this one.
// - `searching.searched_setup` is the steady one, with only what the search depends on.
import ./drafts
import ./pressing
import ./rules/misfit { Misfit }
import ./rules/plan { Plan }
import ./rules/remark { Remark }
import ./rules/report { Report }
import ./searching

pub live shown_setup = drafts.applied_to(pressing.steady_setup)

pub live result: Plan? = searching.survey.plan_from(@shown_setup.cameras, @shown_setup.own_spacing)
  .map(plan => plan.with_names(@shown_setup.dancers.map(dancer => dancer.name)))

pub live report: Report? = @result.map(plan => Report.of(plan))
pub live remark = Remark.on(searching.survey, @shown_setup.cameras, @shown_setup.own_spacing)
pub live why_no_result: Misfit? = Misfit.of(searching.survey)

// Neither the search nor the end of a press could still move them.
pub live are_marks_final = not drafts.has_draft
  and not pressing.is_holding_still
  and searching.survey.has_final_marks(@shown_setup.own_spacing)
