// Why a search has come back with no formation.
import ./marks { are_legal }
import ./search { Survey, all_spacings, fits }
import ./setup { Setup, Spacing }
import ./shapes

// The spacing would keep everyone on the stage and far enough apart.
pub type Misfit = still_looking | step_back_too_long(Spacing) | no_room

spec fn has_room(setup: Setup, spacing: Spacing) -> Bool {
  are_legal(setup, shapes.lay_out(setup, spacing))
}

// Returns none if there is a formation to show.
pub fn Misfit.of(survey: Survey) -> Misfit? {
  spec asked = survey.setup
  claim (result is none) == (survey.tightest() is not none)
  claim if result is not none {
    every tried in all_spacings { not fits(asked, tried) }
  }

  // Nobody is told that the dancers don't fit if there's any spacing at which they do.
  claim if result is some(reason) and reason is not :still_looking {
    every spacing: Spacing { not fits(asked, spacing) }
  }

  claim if result is some(:still_looking) { not survey.is_finished() }

  // Lowering the least step back to this spacing's would give a formation. It's the longest of the
  // map's steps that would.
  claim if result is some(:step_back_too_long(deepest)) {
    all_spacings.has(deepest)
      and has_room(asked, deepest)
      and deepest.back < asked.least_back
      and every tried in all_spacings {
        if has_room(asked, tried) { tried.back <= deepest.back }
      }
  }

  // The stage and the distances aren't blamed for what the least step back has ruled out.
  claim if result is some(:no_room) {
    every tried in all_spacings { not has_room(asked, tried) }
  }

  if survey.tightest() is not none { return none }
  if not survey.is_finished() { return Misfit.still_looking }
  if deepest_with_room(survey.setup, all_spacings) is some(deepest) {
    return Misfit.step_back_too_long(deepest)
  }

  Misfit.no_room
}

fn deepest_with_room(setup: Setup, spacings: [Spacing]) -> Spacing? {
  claim if result is some(deepest) { spacings.has(deepest) and has_room(setup, deepest) }
  claim every spacing in spacings {
    if has_room(setup, spacing) { result is some(deepest) and spacing.back <= deepest.back }
  }

  spacings.filter(it => marks.fit(setup, shapes.lay_out(setup, it))).max_by(it => it.back)
}
