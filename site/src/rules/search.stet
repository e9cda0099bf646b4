// Finds the tightest spacing that clears everyone. A wider spacing can close a window that a
// tighter one had open, so there's no shortcut. The spacings on a map are tried first, and if none
// of them is clear, so is every whole centimeter.
import ./marks { Mark, are_legal }
import ./plan { Plan, are_clear, number_at_risk, number_blocked }
import ./setup { Cameras, Setup, Spacing, gaps }
import ./shapes

pub const gap_step = 5

const gaps_tried = (gaps.most - gaps.least) / gap_step + 1

pub const all_spacings: List<Spacing> = List.filled_by(gaps_tried * gaps_tried, at => Spacing {
  across: gaps.least + at % gaps_tried * gap_step,
  back: gaps.least + at / gaps_tried * gap_step,
})

// How one spacing that fits the stage turned out.
pub data Trial { spacing: Spacing, blocked_count: Size, at_risk_count: Size, extent: Int }

// A formation is tighter if its width and its depth add up to less. Its area wouldn't do, since a
// single line has none, however long it is.
pub fn extent(places: [Mark]) -> Int {
  claim every width: Int {
    every depth: Int {
      if marks.is_width(width, places) and marks.is_depth(depth, places) { result == width + depth }
    }
  }

  footprint = marks.footprint(places)
  footprint.width + footprint.depth
}

pub spec fn fits(setup: Setup, spacing: Spacing) -> Bool {
  spacing.back >= setup.least_back and are_legal(setup, shapes.lay_out(setup, spacing))
}

pub spec fn clears(setup: Setup, spacing: Spacing) -> Bool {
  are_clear(setup, shapes.lay_out(setup, spacing), setup.room_for_error)
}

pub spec fn blocked_at(setup: Setup, spacing: Spacing) -> Int {
  number_blocked(setup, shapes.lay_out(setup, spacing))
}

pub spec fn at_risk_at(setup: Setup, spacing: Spacing) -> Int {
  number_at_risk(setup, shapes.lay_out(setup, spacing))
}

// It blocks fewer dancers than the other spacing, or it blocks as many and has fewer at risk.
pub spec fn has_better_counts(setup: Setup, spacing: Spacing, other: Spacing) -> Bool {
  blocked_at(setup, spacing) < blocked_at(setup, other)
    or (blocked_at(setup, spacing) == blocked_at(setup, other)
      and at_risk_at(setup, spacing) < at_risk_at(setup, other))
}

// It has better counts than the other spacing, or the same counts and is at least as tight.
pub spec fn is_no_worse(setup: Setup, spacing: Spacing, other: Spacing) -> Bool {
  has_better_counts(setup, spacing, other)
    or (not has_better_counts(setup, other, spacing)
      and extent(shapes.lay_out(setup, spacing)) <= extent(shapes.lay_out(setup, other)))
}

pub fn Trial.is_clear(self) -> Bool { @blocked_count == 0 and @at_risk_count == 0 }

fn Trial.counts(self) -> (Size, Size) { (@blocked_count, @at_risk_count) }

fn Trial.rank(self) -> (Size, Size, Int) { (@blocked_count, @at_risk_count, @extent) }

spec fn reports_on(trial: Trial, setup: Setup) -> Bool {
  fits(setup, trial.spacing)
    and trial.blocked_count == blocked_at(setup, trial.spacing)
    and trial.at_risk_count == at_risk_at(setup, trial.spacing)
    and trial.is_clear() == clears(setup, trial.spacing)
    and trial.extent == extent(shapes.lay_out(setup, trial.spacing))
}

pub type Survey {
  pub readonly setup: Setup,
  // The map, which has a trial for each of `all_spacings` that fits.
  pub readonly trials: List<Trial>,
  // The best at any whole centimeter, among those whose step across is less than `next_across`.
  finest: Trial? = none,
  next_across: Int = gaps.least,
}
  claim every trial in @trials { reports_on(trial, @setup) }
  claim every trial in @trials { all_spacings.has(trial.spacing) }
  claim every spacing in all_spacings {
    if fits(@setup, spacing) { @trials.any(trial => trial.spacing == spacing) }
  }
  claim @next_across >= gaps.least
  claim if @finest is some(trial) { reports_on(trial, @setup) }
  claim every spacing: Spacing {
    if spacing.across < @next_across and fits(@setup, spacing) {
      @finest is some(trial) and is_no_worse(@setup, trial.spacing, spacing)
    }
  }

pub fn Survey.new(setup: Setup) -> Survey {
  claim result.setup == setup

  Survey { setup, trials: try_all(setup, all_spacings) }
}

pub fn Survey.is_finished(self) -> Bool { @next_across > gaps.most or @has_clear_spacing() }

// Whether looking closer would leave the marks where they are. It can't move a spacing of one's own
// that's taken from the map.
pub fn Survey.has_final_marks(self, own_spacing: Spacing?) -> Bool {
  claim if @is_finished() { result }

  @is_finished() or (own_spacing is not none and not @trials.is_empty())
}

// Every whole centimeter takes 24 times as long as the map, so this tries just one more step
// across, and the page stays free between calls.
pub fn Survey.look_closer(edit self) {
  require not @is_finished()
  claim @setup == old @setup and @next_across == old @next_across + 1

  // Marks that were called final stay so, and never move.
  claim every own_spacing: Spacing? {
    if (old self).has_final_marks(own_spacing) {
      @has_final_marks(own_spacing)
        and @plan(own_spacing)?.marks == (old self).plan(own_spacing)?.marks
    }
  }

  across = @next_across
  spacings =
    List.filled_by(gaps.most - gaps.least + 1, at => Spacing { across, back: gaps.least + at })
  prove every spacing: Spacing {
    if spacing.across == across { spacings[spacing.back - gaps.least] == spacing }
  }

  if try_all(@setup, spacings).min_by(trial => trial.rank()) is some(found) {
    if not (@finest is some(finest) and finest.rank() <= found.rank()) { @finest = found }
  }

  @next_across += 1
}

fn try_all(setup: Setup, spacings: [Spacing]) -> List<Trial> {
  claim every trial in result { reports_on(trial, setup) and spacings.has(trial.spacing) }
  claim every spacing in spacings {
    if fits(setup, spacing) { result.any(trial => trial.spacing == spacing) }
  }

  var trials = List<Trial>()
  for spacing in spacings {
    if try_one(setup, spacing) is some(trial) { trials.push(trial) }
  }

  trials
}

fn try_one(setup: Setup, spacing: Spacing) -> Trial? {
  claim (result is not none) == fits(setup, spacing)
  claim if result is some(trial) { trial.spacing == spacing and reports_on(trial, setup) }

  if spacing.back < setup.least_back { return none }
  plan = try Plan.of(setup, spacing)
  Trial {
    spacing,
    blocked_count: plan.blocked_count(),
    at_risk_count: plan.at_risk_count(),
    extent: extent(plan.marks),
  }
}

// If no spacing clears everyone, this is the tightest of those with the best counts. It's on the
// map, unless one between the map's steps has better counts.
pub fn Survey.tightest(self) -> Spacing? {
  claim if result is some(best) { fits(@setup, best) }
  claim every spacing in all_spacings {
    if fits(@setup, spacing) { result is not none }
  }

  claim every spacing in all_spacings {
    if fits(@setup, spacing) and clears(@setup, spacing) {
      result is some(best)
        and clears(@setup, best)
        and extent(shapes.lay_out(@setup, best)) <= extent(shapes.lay_out(@setup, spacing))
    }
  }

  // No spacing at all would have given marks to people who get none, or shown more of them.
  claim every spacing: Spacing {
    if @is_finished() and fits(@setup, spacing) {
      result is some(best) and not has_better_counts(@setup, spacing, best)
    }
  }

  claim if result is some(best) {
    every spacing in all_spacings {
      if fits(@setup, spacing) { is_no_worse(@setup, best, spacing) }
    }
  }

  claim if @is_finished() and result is some(best) and not all_spacings.has(best) {
    every spacing: Spacing {
      if fits(@setup, spacing) { is_no_worse(@setup, best, spacing) }
    }
  }

  // It leaves the map only for better counts.
  claim if result is some(best) and not all_spacings.has(best) {
    every spacing in all_spacings {
      if fits(@setup, spacing) { has_better_counts(@setup, best, spacing) }
    }
  }

  mapped = @trials.min_by(trial => trial.rank()) else return @finest?.spacing
  if @finest is some(finest) and finest.counts() < mapped.counts() { return finest.spacing }

  mapped.spacing
}

// Which step someone is changing. The other one gives way first.
pub table Lead | across_weight: Int | back_weight: Int {
  neither      | 1                  | 1
  across       | 1000               | 1
  back         | 1                  | 1000
}

// The spacing that fits and is nearest to the one that someone asked for.
pub fn Survey.nearest(self, wanted: Spacing, lead: Lead = :neither) -> Spacing? {
  claim if result is some(found) { fits(@setup, found) }
  claim (result is none) == @trials.is_empty()
  claim if all_spacings.has(wanted) and fits(@setup, wanted) { result == wanted }
  claim if lead is :neither and result is some(found) {
    every spacing in all_spacings {
      if fits(@setup, spacing) { difference(found, wanted) <= difference(spacing, wanted) }
    }
  }

  best = try @trials.min_by(trial => {
    lead.across_weight * (trial.spacing.across - wanted.across).abs()
      + lead.back_weight * (trial.spacing.back - wanted.back).abs()
  })

  best.spacing
}

spec fn difference(a: Spacing, b: Spacing) -> Int {
  (a.across - b.across).abs() + (a.back - b.back).abs()
}

// The formation to show, at the tightest spacing unless someone has asked for their own. Theirs
// gives way to the nearest on the map, or to the tightest if the map is empty.
pub fn Survey.plan(self, own_spacing: Spacing?) -> Plan? {
  claim every spacing in all_spacings {
    if fits(@setup, spacing) { result is not none }
  }

  claim (result is none) == (@tightest() is none)
  claim if result is some(plan) {
    plan.setup == @setup
      and plan.spacing
        == (if own_spacing is some(wanted) and not @trials.is_empty() {
          @nearest(wanted)
        } else {
          @tightest()
        })
      and plan.marks == shapes.lay_out(@setup, plan.spacing)
  }

  if own_spacing is some(wanted) and @nearest(wanted) is some(nearest) {
    return Plan.of(@setup, nearest)
  }

  Plan.of(@setup, try @tightest())
}

// The same marks, judged from cameras that may have moved since the survey. That takes no search.
pub fn Survey.plan_from(self, cameras: Cameras, own_spacing: Spacing?) -> Plan? {
  spec searched = @plan(own_spacing)
  claim (result is none) == (searched is none)
  claim if result is some(plan) and searched is some(before) {
    plan.setup == Setup { ..@setup, cameras }
      and plan.spacing == before.spacing
      and plan.marks == before.marks
  }

  claim if cameras == @setup.cameras { result == searched }

  Plan.of(Setup { ..@setup, cameras }, try @plan(own_spacing)?.spacing)
}

pub fn Survey.has_clear_spacing(self) -> Bool {
  claim result == any spacing in all_spacings { fits(@setup, spacing) and clears(@setup, spacing) }

  @trials.any(trial => trial.is_clear())
}
