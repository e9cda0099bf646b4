// Setups and steps that the rules' tests share.
import ./plan { Plan }
import ./report { Outcome, Report }
import ./search { Survey }
import ./setup { Camera, Dancer, RoomForError, Setup, Spacing, example }

pub const center = Camera { offset: 0, distance: 300, height: 160 }

// This one is on the line through (0, 50) and (-100, -50), where `plan_for` puts a trio's first
// two.
pub const diagonal = Camera { offset: 550, distance: 300, height: 160 }

// Three dancers of the same height, in a wedge. Both lenses above are level with their faces.
pub fn trio(cameras: List<Camera> = [center]) -> Setup {
  dancers = List.filled_by(3, id => Dancer { id, name: "", height: 170 })
  Setup { ..example(), dancers, shape: :wedge, cameras }
}

pub fn plan_for(setup: Setup) -> Plan {
  Plan.of(setup, Spacing { across: 100, back: 100 }) else panic("it should fit")
}

pub fn first_visit(room_for_error: RoomForError, across: Int, allowance: Int = 0) -> Plan {
  setup = Setup { ..example(), room_for_error, allowance }
  Plan.of(setup, Spacing { across, back: 60 }) else panic("it should fit")
}

// The dancer and the camera of each warning with this outcome.
pub fn warned(plan: Plan, outcome: Outcome) -> List<(Size, Size)> {
  Report.of(plan).warnings().filter(it => it.outcome == outcome).map(it => (it.dancer, it.camera))
}

pub fn finished_survey(setup: Setup) -> Survey {
  var survey = Survey(setup)
  while not survey.is_finished() { survey.look_closer() }
  survey
}
