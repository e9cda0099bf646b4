// What a drag asks for while it's under way. That's shown, but is saved only if the drag is
// finished.
import ./pressing
import ./rules/edits
import ./rules/search { Lead }
import ./rules/setup { Setup, Spacing }
import ./saving
import ./searching

// A camera at a point of the floor, or the nearest spacing that fits.
pub type Draft = camera(at: Size, x: F64, y: F64) | spacing(wanted: Spacing, lead: Lead)

var draft: Draft? = none

pub live has_draft = @draft is not none

pub fn show(wanted: Draft) { @draft = wanted }

pub fn discard() { @draft = none }

// It waits for the press, since what fits may have changed with an entry that isn't shown yet.
pub action keep() {
  skip if running

  await until not pressing.is_holding_still
  next = applied_to(pressing.steady_setup)
  discard()
  saving.change(it => it = copy next)
}

pub fn applied_to(take setup: Setup) -> Setup {
  match @draft {
    some(:camera(at, x, y)) => edits.move_camera(edit setup, at, x, y)
    some(:spacing(wanted, lead)) => setup.own_spacing = searching.mapped.nearest(wanted, lead: lead)
    none => {}
  }

  setup
}
