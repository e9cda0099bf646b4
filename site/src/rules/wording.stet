// The page's words for lengths, people, cameras and verdicts.
import unicode
import ./marks { Mark }
import ./misfit { Misfit }
import ./plan { Plan }
import ./remark { Remark }
import ./setup { Setup, gaps }

pub fn camera_letter(camera: Size) -> Text { "ABCD"[camera..camera + 1] }

pub fn dancer_name(setup: Setup, at: Size) -> Text {
  name = unicode.trim(setup.dancers[at].name)
  if name.is_empty() { "Dancer {at + 1}" } else { name }
}

pub fn headline(plan: Plan) -> Text {
  match (plan.blocked_count(), plan.at_risk_count()) {
    (0, 0) => "Clear from every camera"
    (0, at_risk) => "Not clear: {dancers_are(at_risk)} at risk"
    (blocked, 0) => "Not clear: {dancers_are(blocked)} blocked"
    (blocked, at_risk) => "Not clear: {dancers_are(blocked)} blocked, {at_risk} at risk"
  }
}

fn dancers_are(count: Size) -> Text { count.with_noun("dancer is", "dancers are") }

// These speak of the map, since a spacing that has less than the least step back may do better, and
// one that's between its steps may be tighter.
pub table explanation(remark: Remark, room_for_error: Int) -> Str {
  :alone               | _ => "A lone dancer stands at center stage."
  :camera_moving       | _ => "The marks stay until you let go."
  :tightest            | 0 => "This is the tightest spacing on the map that passes for every face."
  :tightest            | _ => "This is the tightest spacing on the map that passes for every face, with the room for error."
  :still_looking       | _ => "No spacing on the map clears everyone. Trying every centimeter between its steps…"
  :between_steps       | _ => "No multiple of 5 cm clears everyone, so this is the tightest spacing in whole centimeters."
  :fewest_blocked      | _ => "No spacing on the map or between its steps clears everyone, and this one blocks the fewest. Try having the front kneel, or raising a camera."
  :fewest_at_risk      | _ => "No spacing on the map or between its steps clears everyone. Of those that block nobody, this one has the fewest at risk. Try having the front kneel, or raising a camera."
  :own                 | _ => "This is your own spacing."
  :own_and_none_clears | _ => "This is your own spacing. No other on the map clears everyone either."
  :own_unfit           | _ => "Your spacing no longer fits, so this is the nearest on the map."
  :own_untried         | _ => "Your spacing is between the map's steps, so this is the nearest on the map."
}

pub fn misfit_headline(reason: Misfit) -> Str {
  if reason is :still_looking { "Looking for room" } else { "This formation doesn't fit" }
}

pub fn why_nothing_fits(setup: Setup, reason: Misfit) -> Text {
  match reason {
    :still_looking => "No multiple of 5 cm fits. Trying every centimeter…"
    :step_back_too_long(deepest) =>
      "The least step back of {setup.least_back} cm rules out every spacing that was found to fit. "
        + "Lower it to {deepest.back} cm, or try a larger stage."
    :no_room => "No spacing that was tried keeps everyone on the stage and {marks.least_distance(setup)} cm apart. "
      + "The steps go from {gaps.least} to {gaps.most} cm. "
      + "Try another shape, a larger stage or smaller distances."
  }
}

pub fn what_passes(allowance: Int) -> Text {
  if allowance == 0 { return "A face passes only if none of it is hidden." }
  "A face passes at {allowance}% or less."
}

pub fn floor_used(plan: Plan) -> Text {
  footprint = marks.footprint(plan.marks)
  "{footprint.width} × {footprint.depth} cm"
}

// Stage left is the dancers' left as they face the audience, so it's the audience's right.
pub fn side_to_side(mark: Mark) -> Text {
  if mark.x == 0 { return "on the center line" }
  "{mark.x.abs()} cm stage {if mark.x > 0 { "left" } else { "right" }}"
}

pub fn front_to_back(mark: Mark) -> Text {
  if mark.y == 0 { return "level with center" }
  "{mark.y.abs()} cm {if mark.y > 0 { "downstage" } else { "upstage" }}"
}

// Someone with no name is called by their mark's number, as in "Dancer 12".
pub fn has_name(setup: Setup, at: Size) -> Bool { dancer_name(setup, at) != "Dancer {at + 1}" }

// As in "Yuna (1)", which tells two dancers of the same name apart. "Dancer 12" has its mark
// already.
pub fn name_and_mark(setup: Setup, at: Size) -> Text {
  name = dancer_name(setup, at)
  if has_name(setup, at) { "{name} ({at + 1})" } else { name }
}

pub fn name_and_mark_if_shared(setup: Setup, at: Size) -> Text {
  name = dancer_name(setup, at)
  is_shared = any other in 0..setup.dancers.size {
    other != at and dancer_name(setup, other) == name
  }

  if is_shared { name_and_mark(setup, at) } else { name }
}

pub fn listed(items: [Text]) -> Text {
  if items.size < 2 { return items.join("") }
  "{items[..items.size - 1].join(", ")} and {items[items.size - 1]}"
}

expect listed(["Mina"]) == "Mina" and listed(["Mina", "Nari", "Bora"]) == "Mina, Nari and Bora"
