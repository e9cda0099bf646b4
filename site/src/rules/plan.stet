// A formation with its marks, and the verdict on them. What the room for error adds is in
// risk.stet.
import ./marks { Mark, are_legal, is_on_grid }
import ./picture { Figure, Reach }
import ./setup { RoomForError, Setup, Spacing, rooms_for_error }
import ./shapes
import ./sight { Shot, Sighting }
import ./straying { is_no_smaller, is_within, passes_anywhere, risks_at_most, worst_sighting }

part risk

// The page draws and lists marks only from a Plan, and only this module can make one.
pub type Plan {
  pub readonly setup: Setup,
  pub readonly spacing: Spacing,
  pub readonly marks: List<Mark>,
  pub readonly shots: List<Shot>,
}
  claim @marks == shapes.lay_out(@setup, @spacing)
  claim are_legal(@setup, @marks)
  claim every mark in @marks { is_on_grid(mark, @setup.rounding) }
  claim @shots.size == @setup.cameras.size
  claim every shot in @shots { shot.figures.size == @marks.size }
  claim every camera, shot in @shots {
    shot.figures == picture.shoot(@setup, @marks, @setup.cameras[camera])
  }

// Returns none if this spacing would put someone off the stage or too near another dancer.
pub fn Plan.of(setup: Setup, spacing: Spacing) -> Plan? {
  claim (result is not none) == are_legal(setup, shapes.lay_out(setup, spacing))
  claim if result is some(plan) {
    plan.setup == setup and plan.spacing == spacing and plan.marks == shapes.lay_out(setup, spacing)
  }

  places = shapes.lay_out(setup, spacing)
  if not marks.fit(setup, places) { return none }
  shots = setup.cameras.map(camera => Shot(picture.shoot(setup, places, camera)))
  Plan { setup, spacing, marks: places, shots }
}

// A name moves no mark, and changes no picture.
pub fn Plan.with_names(self, names: [Text]) -> Plan {
  require names.size == @marks.size
  claim result.setup == @setup.with_names(names)
  claim result.spacing == @spacing and result.marks == @marks
  claim every camera, shot in @shots { result.shots[camera].figures == shot.figures }

  setup = @setup.with_names(names)
  named = Plan.of(setup, @spacing) else panic("the marks fit whatever the names are")
  prove every at in 0..@marks.size { setup.dancers[at].top() == @setup.dancers[at].top() }
  prove named.marks == @marks
  prove every camera in setup.cameras {
    picture.shoot(setup, @marks, camera) == picture.shoot(@setup, @marks, camera)
  }

  named
}

pub fn Plan.is_blocked(self, dancer: Size, camera: Size) -> Bool {
  require dancer < @marks.size and camera < @shots.size
  spec figures = @shots[camera].figures
  claim result == not sight.hides_at_most(@setup.allowance, figures[dancer], figures)

  // A formation that's called clear has nobody who is shown as blocked.
  claim if result { not @is_clear() }

  @shots[camera].sightings[dancer].hidden_percent > @setup.allowance
}

// How many of the dancers on these marks fail from at least one camera.
pub spec fn number_blocked(setup: Setup, places: [Mark]) -> Int {
  range_list(0, places.size).count(dancer => fails_somewhere(setup, places, dancer))
}

pub spec fn fails_somewhere(setup: Setup, places: [Mark], dancer: Int) -> Bool {
  places.size == setup.dancers.size and any camera in 0..setup.cameras.size {
    fails_in(picture.shoot(setup, places, setup.cameras[camera]), dancer, setup.allowance)
  }
}

spec fn fails_in(figures: [Figure], dancer: Int, allowance: Int) -> Bool {
  0 <= dancer < figures.size and not sight.hides_at_most(allowance, figures[dancer], figures)
}

pub fn Plan.blocked_count(self) -> Size {
  claim result == number_blocked(@setup, @marks)
  claim (result == 0) == @passes_on_marks()

  var count = 0
  for dancer in 0..@marks.size {
    invariant count == range_list(0, dancer).count(it => fails_somewhere(@setup, @marks, it))
    invariant (count == 0) == every shot in @shots {
      every earlier in 0..dancer { shot.sightings[earlier].hidden_percent <= @setup.allowance }
    }

    if @most_hidden(dancer) > @setup.allowance { count += 1 }
  }

  count
}

// How many faces pass from this camera.
pub fn Plan.in_view_count(self, camera: Size) -> Size {
  require camera < @shots.size
  spec figures = @shots[camera].figures
  claim result
    == range_list(0, @marks.size).count(dancer => not fails_in(figures, dancer, @setup.allowance))

  var count = 0
  for dancer in 0..@marks.size {
    if not @is_blocked(dancer, camera) { count += 1 }
  }

  count
}

// How much of this dancer's face is hidden from the camera that sees least of it.
pub fn Plan.most_hidden(self, dancer: Size) -> Int {
  require dancer < @marks.size
  claim every shot in @shots { shot.sightings[dancer].hidden_percent <= result }
  claim any shot in @shots { shot.sightings[dancer].hidden_percent == result }
  claim (result > @setup.allowance) == fails_somewhere(@setup, @marks, dancer)

  prove every camera in 0..@setup.cameras.size {
    fails_in(picture.shoot(@setup, @marks, @setup.cameras[camera]), dancer, @setup.allowance)
      == (@shots[camera].sightings[dancer].hidden_percent > @setup.allowance)
  }

  @shots.map(shot => shot.sightings[dancer].hidden_percent).max() else panic("there's no camera")
}

// Every face passes from every camera with the dancers on their marks, and none is at risk if they
// may stray by the radius.
pub spec fn are_clear(setup: Setup, places: [Mark], radius: RoomForError) -> Bool {
  opaque

  (every camera in 0..setup.cameras.size {
    sight.all_show(picture.shoot(setup, places, setup.cameras[camera]), setup.allowance)
  }) and every dancer in 0..places.size { not could_fail_somewhere(setup, places, dancer, radius) }
}

pub fn Plan.is_clear(self) -> Bool {
  claim result == are_clear(@setup, @marks, @setup.room_for_error)

  @is_clear_with(@setup.room_for_error)
}

fn Plan.is_clear_with(self, radius: RoomForError) -> Bool {
  claim result == are_clear(@setup, @marks, radius)

  @passes_on_marks() and every camera in 0..@shots.size { @is_safe_from(camera, radius) }
}

fn Plan.passes_on_marks(self) -> Bool {
  claim result == every camera in 0..@setup.cameras.size {
    sight.all_show(picture.shoot(@setup, @marks, @setup.cameras[camera]), @setup.allowance)
  }

  @shots.all(shot => shot.passes(@setup.allowance))
}
