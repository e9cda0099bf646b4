// What the page says about how the spacing that it shows was chosen.
import ./marks
import ./search { Survey, all_spacings, at_risk_at, blocked_at, clears, extent, fits }
import ./setup { Cameras, Setup, Spacing }
import ./shapes

pub type Remark =
  | alone
  | camera_moving
  | tightest
  | still_looking
  | between_steps
  | fewest_blocked
  | fewest_at_risk
  | own
  | own_and_none_clears
  | own_unfit
  | own_untried

spec fn none_clears(setup: Setup) -> Bool {
  every tried in all_spacings { not (fits(setup, tried) and clears(setup, tried)) }
}

// Each remark is true of the formation that `survey.plan_from(cameras, own_spacing)` gives. Unless
// a camera has moved, that's `survey.plan(own_spacing)`.
pub fn Remark.on(survey: Survey, cameras: Cameras, own_spacing: Spacing?) -> Remark {
  spec asked = survey.setup
  spec is_alone = asked.dancers.size == 1
  spec has_moved = cameras != asked.cameras
  spec is_own = own_spacing is not none and not (survey.trials.is_empty() or is_alone or has_moved)
  claim (result is :alone) == is_alone

  // Nothing that the search found is said of cameras that it wasn't run for.
  claim (result is :camera_moving) == (has_moved and not is_alone)
  claim (result is :own | :own_and_none_clears | :own_unfit | :own_untried) == is_own
  claim if result is :still_looking { not survey.is_finished() }
  claim if result is :still_looking | :between_steps | :fewest_blocked | :fewest_at_risk
      | :own_and_none_clears {
    none_clears(asked)
  }

  claim if result is :tightest and survey.plan(own_spacing) is some(shown) {
    clears(asked, shown.spacing) and every tried in all_spacings {
      if fits(asked, tried) and clears(asked, tried) {
        extent(shown.marks) <= extent(shapes.lay_out(asked, tried))
      }
    }
  }

  claim if result is :between_steps and survey.plan(own_spacing) is some(shown) {
    clears(asked, shown.spacing) and every tried: Spacing {
      if fits(asked, tried) and blocked_at(asked, tried) == 0 and at_risk_at(asked, tried) == 0 {
        extent(shown.marks) <= extent(shapes.lay_out(asked, tried))
      }
    }
  }

  claim if result is :fewest_blocked and survey.plan(own_spacing) is some(shown) {
    not clears(asked, shown.spacing) and shown.blocked_count() > 0 and every tried: Spacing {
      if fits(asked, tried) { shown.blocked_count() <= blocked_at(asked, tried) }
    }
  }

  claim if result is :fewest_at_risk and survey.plan(own_spacing) is some(shown) {
    shown.blocked_count() == 0 and at_risk_at(asked, shown.spacing) > 0 and every tried: Spacing {
      if fits(asked, tried) and blocked_at(asked, tried) == 0 {
        at_risk_at(asked, shown.spacing) <= at_risk_at(asked, tried)
      }
    }
  }

  claim if is_own and own_spacing is some(own) and survey.plan(own_spacing) is some(shown) {
    if result is :own | :own_and_none_clears {
      shown.marks == shapes.lay_out(asked, own)
        and shapes.unrounded(asked, shown.spacing) == shapes.unrounded(asked, own)
    } else {
      shapes.unrounded(asked, shown.spacing) != shapes.unrounded(asked, own)
    }
  }

  claim if own_spacing is some(own) and result is :own_unfit { not fits(asked, own) }
  claim if own_spacing is some(own) and result is :own_untried {
    fits(asked, own) and not all_spacings.has(own)
  }

  if not shapes.has_steps(survey.setup) { return :alone }
  if cameras != survey.setup.cameras { return :camera_moving }
  own = own_spacing else return on_search(survey)
  nearest = survey.nearest(own) else return on_search(survey)
  setup = survey.setup
  places = shapes.lay_out(setup, own)

  // This compares marks, since a single row stays as it was when only its step back gives way. It
  // takes them unrounded, since two spacings whose steps differ may round to the same ones.
  if shapes.unrounded(setup, nearest) == shapes.unrounded(setup, own) {
    return if survey.has_clear_spacing() { :own } else { :own_and_none_clears }
  }

  if own.back >= setup.least_back and marks.fit(setup, places) { :own_untried } else { :own_unfit }
}

fn on_search(survey: Survey) -> Remark {
  if survey.has_clear_spacing() { return :tightest }
  if not survey.is_finished() { return :still_looking }
  best = survey.plan(none) else return :fewest_blocked
  if best.blocked_count() > 0 { return :fewest_blocked }
  if best.at_risk_count() > 0 { :fewest_at_risk } else { :between_steps }
}
