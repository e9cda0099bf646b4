// Why a search came back with no formation. It tries only some spacings, so it may not be that the
// dancers can't fit.
import ./marks { are_legal }
import ./search { Survey, all_spacings, fits }
import ./setup { Setup, Spacing, gaps }
import ./shapes

// Each spacing here would keep everyone on the stage and far enough apart.
pub type Misfit = step_back_too_long(Spacing) | between_steps(Spacing) | no_room

spec fn has_room(setup: Setup, spacing: Spacing) -> Bool {
  are_legal(setup, shapes.lay_out(setup, spacing))
}

// Returns none if there is a formation to show.
pub fn Misfit.of(survey: Survey) -> Misfit? {
  spec asked = survey.setup
  claim (result is none) == (survey.tightest() is not none)
  claim if result is not none {
    every tried in all_spacings { not fits(asked, tried) }
  }

  // Lowering the least step back to this spacing's would give a formation, and no higher one would.
  claim if result is some(:step_back_too_long(deepest)) {
    all_spacings.has(deepest)
      and has_room(asked, deepest)
      and deepest.back < asked.least_back
      and every tried in all_spacings {
        if has_room(asked, tried) { tried.back <= deepest.back }
      }
  }

  claim if result is some(:between_steps(missed)) {
    fits(asked, missed) and not all_spacings.has(missed)
  }

  // The stage and the distances aren't blamed for what the least step back has ruled out.
  claim if result is some(:no_room) {
    every tried in all_spacings { not has_room(asked, tried) }
  }

  if not survey.trials.is_empty() { return none }
  if deepest_with_room(survey.setup, all_spacings) is some(deepest) {
    return Misfit.step_back_too_long(deepest)
  }

  if look_between_steps(survey.setup) is some(missed) { return Misfit.between_steps(missed) }
  Misfit.no_room
}

fn deepest_with_room(setup: Setup, spacings: [Spacing]) -> Spacing? {
  claim if result is some(deepest) { spacings.has(deepest) and has_room(setup, deepest) }
  claim every spacing in spacings {
    if has_room(setup, spacing) { result is some(deepest) and spacing.back <= deepest.back }
  }

  spacings.filter(it => marks.fit(setup, shapes.lay_out(setup, it))).max_by(it => it.back)
}

// Trying every whole centimeter each way would take 24 times as long as the search. So each step
// across is tried only with the longest step back that stays on the stage, which parts the dancers
// most. That can miss one, so the page never says that no spacing at all would fit.
fn look_between_steps(setup: Setup) -> Spacing? {
  claim if result is some(found) { fits(setup, found) }

  var across = gaps.least, back = gaps.most
  while across <= gaps.most and back >= setup.least_back {
    spacing = Spacing { across, back }
    places = shapes.lay_out(setup, spacing)
    if marks.fit(setup, places) { return spacing }
    if marks.are_on_stage(setup, places) { across += 1 } else { back -= 1 }
  }

  none
}
