// Which shade each spacing gets on the map.
import ./search { Trial }

pub type Shade = clear | at_risk | fewest | near | far

// The most dancers that a spacing can block and still get each of two shades. `fewest` is 0 if that
// shade isn't used.
pub data Scale { fewest: Size, near: Size }

const usual = Scale { fewest: 0, near: 2 }

// Where the usual scale would give the whole map one shade, this one follows the map's own counts.
pub fn Scale.of(trials: [Trial]) -> Scale {
  // If some spacings block fewer dancers than others, the map isn't all one shade.
  claim if any a in trials {
    any b in trials { a.blocked_count < b.blocked_count }
  } {
    any a in trials {
      any b in trials { result.shade_of(a) != result.shade_of(b) }
    }
  }

  best = trials.min_by(trial => trial.blocked_count) else return usual
  worst = trials.max_by(trial => trial.blocked_count) else return usual
  if best.blocked_count == 0 or usual.shade_of(best) != usual.shade_of(worst) { return usual }
  fewest = best.blocked_count
  Scale { fewest, near: fewest + max((worst.blocked_count - fewest) / 2, 1) }
}

pub fn Scale.shade_of(self, trial: Trial) -> Shade {
  claim (result is :clear) == trial.is_clear()
  claim (result is :at_risk) == (trial.blocked_count == 0 and trial.at_risk_count > 0)

  if trial.is_clear() { return :clear }
  if trial.blocked_count == 0 { return :at_risk }
  if trial.blocked_count <= @fewest { return :fewest }
  if trial.blocked_count <= @near { :near } else { :far }
}

// The shades for the map and its key.
pub fn Scale.shades(self, has_room_for_error: Bool) -> List<Shade> {
  Shade.all.filter(shade => match shade {
    :at_risk => has_room_for_error
    :fewest => @fewest > 0
    else => true
  })
}

pub fn Scale.label(self, shade: Shade) -> Text {
  match shade {
    :clear => "Clear"
    :at_risk => "At risk"
    :fewest => "{@fewest} blocked"
    :near => "{counts_from(@fewest + 1, @near)} blocked"
    :far => "{@near + 1} or more"
  }
}

fn counts_from(least: Int, most: Int) -> Text {
  if least == most { return "{least}" }
  "{least} {if most == least + 1 { "or" } else { "to" }} {most}"
}
