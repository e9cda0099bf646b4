// The page's words for lengths, people, cameras and verdicts.
import unicode
import ./marks
import ./plan { Plan }
import ./setup { Setup }

pub fn camera_letter(camera: Size) -> Text { "ABCD"[camera..camera + 1] }

pub fn dancer_name(setup: Setup, at: Size) -> Text {
  name = unicode.trim(setup.dancers[at].name)
  if name.is_empty() { "Dancer {at + 1}" } else { name }
}

pub fn headline(plan: Plan) -> Text {
  if plan.is_clear() { return "Clear from every camera" }
  "Not clear: {plan.blocked_count().with_noun("dancer is", "dancers are")} blocked"
}

pub fn floor_used(plan: Plan) -> Text {
  footprint = marks.footprint(plan.marks)
  "{footprint.width} × {footprint.depth} cm"
}
