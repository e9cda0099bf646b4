// A formation with its marks, and the verdict on it.
import ./marks { Mark, are_legal, is_on_grid }
import ./picture { Figure, Reach }
import ./setup { RoomForError, Setup, Spacing, rooms_for_error }
import ./shapes
import ./sight { Shot, Sighting }
import ./straying { is_no_smaller, is_within, passes_anywhere, risks_at_most, worst_sighting }

// The page draws and lists marks only from a Plan, and only this file can make one.
pub type Plan {
  pub readonly setup: Setup,
  pub readonly spacing: Spacing,
  pub readonly marks: List<Mark>,
  pub readonly shots: List<Shot>,
}
  claim @marks == shapes.lay_out(@setup, @spacing)
  claim are_legal(@setup, @marks)
  claim every mark in @marks { is_on_grid(mark, @setup.rounding) }
  claim @shots.size == @setup.cameras.size
  claim every shot in @shots { shot.figures.size == @marks.size }
  claim every camera, shot in @shots {
    shot.figures == picture.shoot(@setup, @marks, @setup.cameras[camera])
  }

// Returns none if this spacing would put someone off the stage or too near another dancer.
pub fn Plan.of(setup: Setup, spacing: Spacing) -> Plan? {
  claim (result is not none) == are_legal(setup, shapes.lay_out(setup, spacing))
  claim if result is some(plan) {
    plan.setup == setup and plan.spacing == spacing and plan.marks == shapes.lay_out(setup, spacing)
  }

  places = shapes.lay_out(setup, spacing)
  if not marks.fit(setup, places) { return none }
  shots = setup.cameras.map(camera => Shot(picture.shoot(setup, places, camera)))
  Plan { setup, spacing, marks: places, shots }
}

// A name moves no mark, and changes no picture.
pub fn Plan.with_names(self, names: [Text]) -> Plan {
  require names.size == @marks.size
  claim result.setup == @setup.with_names(names)
  claim result.spacing == @spacing and result.marks == @marks
  claim every camera, shot in @shots { result.shots[camera].figures == shot.figures }

  setup = @setup.with_names(names)
  named = Plan.of(setup, @spacing) else panic("the marks fit whatever the names are")
  prove every at in 0..@marks.size { setup.dancers[at].top() == @setup.dancers[at].top() }
  prove named.marks == @marks
  prove every camera in setup.cameras {
    picture.shoot(setup, @marks, camera) == picture.shoot(@setup, @marks, camera)
  }

  named
}

pub fn Plan.is_blocked(self, dancer: Size, camera: Size) -> Bool {
  require dancer < @marks.size and camera < @shots.size
  spec figures = @shots[camera].figures
  claim result == not sight.hides_at_most(@setup.allowance, figures[dancer], figures)

  // A formation that's called clear has nobody who is shown as blocked.
  claim if result { not @is_clear() }

  @shots[camera].sightings[dancer].hidden_percent > @setup.allowance
}

// A face that's blocked, or at risk, from one camera. The numbers are positions in the setup's
// lists.
pub data Warning { dancer: Size, camera: Size, sighting: Sighting }

pub fn Plan.blocked(self) -> List<Warning> {
  claim every dancer in 0..@marks.size {
    every camera in 0..@shots.size { @is_blocked(dancer, camera) == lists(result, dancer, camera) }
  }

  claim every it in result {
    it.dancer < @marks.size
      and it.camera < @shots.size
      and it.sighting == @shots[it.camera].sightings[it.dancer]
  }

  // The list is in order, so nobody is in it twice for the same camera.
  claim every at in 1..result.size { comes_before(result[at - 1], result[at]) }

  // Nobody is told that they're blocked without being told by whom.
  claim every it in result { not it.sighting.blockers.is_empty() }

  var found = List<Warning>()
  for dancer in 0..@marks.size { found.append(@blocked_views_of(dancer)) }

  found
}

spec fn lists(found: [Warning], dancer: Int, camera: Int) -> Bool {
  any it in found { it.dancer == dancer and it.camera == camera }
}

spec fn comes_before(a: Warning, b: Warning) -> Bool {
  a.dancer < b.dancer or (a.dancer == b.dancer and a.camera < b.camera)
}

fn Plan.blocked_views_of(self, dancer: Size) -> List<Warning> {
  require dancer < @marks.size
  claim every camera in 0..@shots.size {
    @is_blocked(dancer, camera) == lists(result, dancer, camera)
  }

  claim every it in result {
    it.dancer == dancer
      and it.camera < @shots.size
      and it.sighting == @shots[it.camera].sightings[dancer]
      and @is_blocked(dancer, it.camera)
  }

  claim every at in 1..result.size { comes_before(result[at - 1], result[at]) }

  var found = List<Warning>()
  for camera, shot in @shots {
    if @is_blocked(dancer, camera) {
      found.push(Warning { dancer, camera, sighting: shot.sightings[dancer] })
    }
  }

  found
}

// How many of the dancers on these marks fail from at least one camera.
pub spec fn number_blocked(setup: Setup, places: [Mark]) -> Int {
  range_list(0, places.size).count(dancer => fails_somewhere(setup, places, dancer))
}

spec fn fails_somewhere(setup: Setup, places: [Mark], dancer: Int) -> Bool {
  places.size == setup.dancers.size and any camera in 0..setup.cameras.size {
    fails_in(picture.shoot(setup, places, setup.cameras[camera]), dancer, setup.allowance)
  }
}

spec fn fails_in(figures: [Figure], dancer: Int, allowance: Int) -> Bool {
  0 <= dancer < figures.size and not sight.hides_at_most(allowance, figures[dancer], figures)
}

pub fn Plan.blocked_count(self) -> Size {
  claim result == number_blocked(@setup, @marks)
  claim (result == 0) == @passes_on_marks()

  var count = 0
  for dancer in 0..@marks.size {
    invariant count == range_list(0, dancer).count(it => fails_somewhere(@setup, @marks, it))
    invariant (count == 0) == every shot in @shots {
      every earlier in 0..dancer { shot.sightings[earlier].hidden_percent <= @setup.allowance }
    }

    if @most_hidden(dancer) > @setup.allowance { count += 1 }
  }

  count
}

// How many faces pass from this camera.
pub fn Plan.in_view_count(self, camera: Size) -> Size {
  require camera < @shots.size
  spec figures = @shots[camera].figures
  claim result
    == range_list(0, @marks.size).count(dancer => not fails_in(figures, dancer, @setup.allowance))

  var count = 0
  for dancer in 0..@marks.size {
    if not @is_blocked(dancer, camera) { count += 1 }
  }

  count
}

// How much of this dancer's face is hidden from the camera that sees least of it.
pub fn Plan.most_hidden(self, dancer: Size) -> Int {
  require dancer < @marks.size
  claim every shot in @shots { shot.sightings[dancer].hidden_percent <= result }
  claim any shot in @shots { shot.sightings[dancer].hidden_percent == result }
  claim (result > @setup.allowance) == fails_somewhere(@setup, @marks, dancer)

  prove every camera in 0..@setup.cameras.size {
    fails_in(picture.shoot(@setup, @marks, @setup.cameras[camera]), dancer, @setup.allowance)
      == (@shots[camera].sightings[dancer].hidden_percent > @setup.allowance)
  }

  @shots.map(shot => shot.sightings[dancer].hidden_percent).max() else panic("there's no camera")
}

// Every face passes from every camera with the dancers on their marks, and none is at risk if they
// may stray by the radius.
pub spec fn are_clear(setup: Setup, places: [Mark], radius: RoomForError) -> Bool {
  opaque

  (every camera in 0..setup.cameras.size {
    sight.all_show(picture.shoot(setup, places, setup.cameras[camera]), setup.allowance)
  }) and every dancer in 0..places.size { not could_fail_somewhere(setup, places, dancer, radius) }
}

spec fn could_fail_somewhere(
  setup: Setup,
  places: [Mark],
  dancer: Size,
  radius: RoomForError,
) -> Bool {
  any camera in 0..setup.cameras.size { could_fail_from(setup, places, dancer, camera, radius) }
}

// The face's worst share is over the allowance. With no room for error, only the marks count.
spec fn could_fail_from(
  setup: Setup,
  places: [Mark],
  dancer: Size,
  camera: Size,
  radius: RoomForError,
) -> Bool {
  claim if radius == 0 { not result }

  if radius == 0 or places.size != setup.dancers.size or camera >= setup.cameras.size {
    return false
  }

  reaches = picture.reaches(setup, places, setup.cameras[camera], radius)
  not risks_at_most(setup.allowance, reaches, dancer, radius)
}

// What "clear" is for: in any picture of the dancers inside their reaches, every face passes. With
// an allowance, that takes a face whose box is no smaller than at its furthest.
pub proof fn clear_survives_straying(
  plan: Plan,
  radius: RoomForError,
  camera: Size,
  actual: [Figure],
  dancer: Size,
) {
  require radius > 0 and camera < plan.shots.size and dancer < actual.size

  spec reaches = picture.reaches(plan.setup, plan.marks, plan.setup.cameras[camera], radius)

  require are_clear(plan.setup, plan.marks, radius) and is_within(actual, reaches, radius)

  claim if plan.setup.allowance == 0
      or is_no_smaller(actual[dancer].face, reaches[dancer].furthest_face) {
    sight.hides_at_most(plan.setup.allowance, actual[dancer], actual)
  }

  prove not could_fail_from(plan.setup, plan.marks, dancer, camera, radius)
  passes_anywhere(actual, reaches, dancer, radius, plan.setup.allowance)
}

pub fn Plan.is_clear(self) -> Bool {
  claim result == are_clear(@setup, @marks, @setup.room_for_error)

  @is_clear_with(@setup.room_for_error)
}

fn Plan.is_clear_with(self, radius: RoomForError) -> Bool {
  claim result == are_clear(@setup, @marks, radius)

  @passes_on_marks() and every camera in 0..@shots.size { @is_safe_from(camera, radius) }
}

fn Plan.passes_on_marks(self) -> Bool {
  claim result == every camera in 0..@setup.cameras.size {
    sight.all_show(picture.shoot(@setup, @marks, @setup.cameras[camera]), @setup.allowance)
  }

  @shots.all(shot => shot.passes(@setup.allowance))
}

fn Plan.is_safe_from(self, camera: Size, radius: RoomForError) -> Bool {
  require camera < @shots.size
  claim result == every dancer in 0..@marks.size {
    not could_fail_from(@setup, @marks, dancer, camera, radius)
  }

  if radius == 0 { return true }
  reaches = picture.reaches(@setup, @marks, @setup.cameras[camera], radius)
  every dancer in 0..reaches.size { not @could_fail(reaches, dancer, radius) }
}

fn Plan.could_fail(self, reaches: [Reach], dancer: Size, radius: RoomForError) -> Bool {
  require dancer < reaches.size
  claim result == not risks_at_most(@setup.allowance, reaches, dancer, radius)

  worst_sighting(reaches, dancer, radius).hidden_percent > @setup.allowance
}

// The most room for error at which these marks are clear. There's none if someone is blocked.
pub fn Plan.holds_up_to(self) -> RoomForError? {
  claim (result is none) == (@blocked_count() > 0)
  claim if result is some(most) { are_clear(@setup, @marks, most) }
  claim every radius: RoomForError {
    if are_clear(@setup, @marks, radius) { result is some(most) and radius <= most }
  }

  for radius in reverse 0..=rooms_for_error.most {
    if @is_clear_with(radius) { return radius }
  }

  none
}

// How many of the dancers on these marks are at risk from some camera, and blocked from none.
pub spec fn number_at_risk(setup: Setup, places: [Mark]) -> Int {
  opaque

  range_list(0, places.size).count(dancer => is_only_at_risk(setup, places, dancer))
}

spec fn is_only_at_risk(setup: Setup, places: [Mark], dancer: Size) -> Bool {
  not fails_somewhere(setup, places, dancer)
    and could_fail_somewhere(setup, places, dancer, setup.room_for_error)
}

pub fn Plan.at_risk_count(self) -> Size {
  claim result == number_at_risk(@setup, @marks)
  claim (result == 0 and @blocked_count() == 0) == are_clear(@setup, @marks, @setup.room_for_error)
  claim if @setup.room_for_error == 0 { result == 0 }

  radius = @setup.room_for_error
  if radius == 0 { return 0 }
  views = @setup.cameras.map(camera => picture.reaches(@setup, @marks, camera, radius))
  var count = 0
  for dancer in 0..@marks.size {
    invariant count == range_list(0, dancer).count(it => is_only_at_risk(@setup, @marks, it))
    invariant (count == 0)
      == every earlier in 0..dancer { not is_only_at_risk(@setup, @marks, earlier) }

    prove every camera in 0..views.size {
      risks_at_most(@setup.allowance, views[camera], dancer, radius)
        != could_fail_from(@setup, @marks, dancer, camera, radius)
    }

    if @most_hidden(dancer) <= @setup.allowance
        and views.any(reaches => @could_fail(reaches, dancer, radius)) {
      count += 1
    }
  }

  count
}

// Each dancer's worst share from this camera, with everyone whose reach counts toward it.
pub fn Plan.worst_sightings(self, camera: Size) -> List<Sighting> {
  require camera < @shots.size
  spec reached = picture.reaches(@setup, @marks, @setup.cameras[camera], @setup.room_for_error)
  claim result.size == @marks.size
  claim if @setup.room_for_error == 0 {
    result == @shots[camera].sightings
  } else {
    every dancer in 0..@marks.size {
      straying.describes(result[dancer], reached, dancer, @setup.room_for_error)
    }
  }

  claim every dancer in 0..@marks.size {
    if @setup.room_for_error > 0 {
      (result[dancer].hidden_percent > @setup.allowance)
        == could_fail_from(@setup, @marks, dancer, camera, @setup.room_for_error)
    }
  }

  radius = @setup.room_for_error
  if radius == 0 { return @shots[camera].sightings }
  reaches = picture.reaches(@setup, @marks, @setup.cameras[camera], radius)
  List.filled_by(reaches.size, dancer => worst_sighting(reaches, dancer, radius))
}

// A dancer who's blocked from one camera may still be at risk from another.
spec fn Plan.is_at_risk(self, dancer: Size, camera: Size) -> Bool {
  dancer < @marks.size
    and camera < @shots.size
    and not @is_blocked(dancer, camera)
    and could_fail_from(@setup, @marks, dancer, camera, @setup.room_for_error)
}

pub fn Plan.at_risk(self) -> List<Warning> {
  claim every dancer in 0..@marks.size {
    every camera in 0..@shots.size { @is_at_risk(dancer, camera) == lists(result, dancer, camera) }
  }

  claim every it in result {
    it.dancer < @marks.size
      and it.camera < @shots.size
      and it.sighting == @worst_sightings(it.camera)[it.dancer]
  }

  claim every at in 1..result.size { comes_before(result[at - 1], result[at]) }

  // Nobody is warned without being told of whom.
  claim every it in result { not it.sighting.blockers.is_empty() }

  worst = List.filled_by(@shots.size, camera => @worst_sightings(camera))
  var found = List<Warning>()
  for dancer in 0..@marks.size { found.append(@risky_views_of(dancer, worst)) }

  found
}

fn Plan.risky_views_of(self, dancer: Size, worst: [List<Sighting>]) -> List<Warning> {
  require dancer < @marks.size
  proved require worst.size == @shots.size
  proved require every camera, seen in worst { seen == @worst_sightings(camera) }
  claim every camera in 0..@shots.size {
    @is_at_risk(dancer, camera) == lists(result, dancer, camera)
  }

  claim every it in result {
    it.dancer == dancer
      and it.camera < @shots.size
      and it.sighting == worst[it.camera][dancer]
      and not it.sighting.blockers.is_empty()
  }

  claim every at in 1..result.size { comes_before(result[at - 1], result[at]) }

  var found = List<Warning>()
  for camera, seen in worst {
    if seen[dancer].hidden_percent > @setup.allowance and not @is_blocked(dancer, camera) {
      found.push(Warning { dancer, camera, sighting: seen[dancer] })
    }
  }

  found
}

// Each dancer's worst share from the camera where it's highest.
pub fn Plan.highest_worst_shares(self) -> List<Int> {
  claim result.size == @marks.size
  claim every dancer, highest in result {
    (every camera in 0..@shots.size { @worst_sightings(camera)[dancer].hidden_percent <= highest })
      and any camera in 0..@shots.size {
        @worst_sightings(camera)[dancer].hidden_percent == highest
      }
  }

  worst = List.filled_by(@shots.size, camera => @worst_sightings(camera))
  List.filled_by(@marks.size, dancer => {
    worst.map(seen => seen[dancer].hidden_percent).max() else panic("there's no camera")
  })
}
