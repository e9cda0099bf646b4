// What the room for error adds to a plan's verdict: who is at risk, and what the marks hold up to.
part of plan

spec fn could_fail_somewhere(
  setup: Setup,
  places: [Mark],
  dancer: Size,
  radius: RoomForError,
) -> Bool {
  any camera in 0..setup.cameras.size { could_fail_from(setup, places, dancer, camera, radius) }
}

// The face's worst share is over the allowance. With no room for error, only the marks count.
spec fn could_fail_from(
  setup: Setup,
  places: [Mark],
  dancer: Size,
  camera: Size,
  radius: RoomForError,
) -> Bool {
  claim if radius == 0 { not result }

  if radius == 0 or places.size != setup.dancers.size or camera >= setup.cameras.size {
    return false
  }

  reaches = picture.reaches(setup, places, setup.cameras[camera], radius)
  not risks_at_most(setup.allowance, reaches, dancer, radius)
}

// What "clear" is for: in any picture of the dancers inside their reaches, every face passes. With
// an allowance, that takes a face whose box is no smaller than at its furthest.
pub proof fn clear_survives_straying(
  plan: Plan,
  radius: RoomForError,
  camera: Size,
  actual: [Figure],
  dancer: Size,
) {
  require radius > 0 and camera < plan.shots.size and dancer < actual.size

  spec reaches = picture.reaches(plan.setup, plan.marks, plan.setup.cameras[camera], radius)

  require are_clear(plan.setup, plan.marks, radius) and is_within(actual, reaches, radius)

  claim if plan.setup.allowance == 0
      or is_no_smaller(actual[dancer].face, reaches[dancer].furthest_face) {
    sight.hides_at_most(plan.setup.allowance, actual[dancer], actual)
  }

  prove not could_fail_from(plan.setup, plan.marks, dancer, camera, radius)
  passes_anywhere(actual, reaches, dancer, radius, plan.setup.allowance)
}

fn Plan.is_safe_from(self, camera: Size, radius: RoomForError) -> Bool {
  require camera < @shots.size
  claim result == every dancer in 0..@marks.size {
    not could_fail_from(@setup, @marks, dancer, camera, radius)
  }

  if radius == 0 { return true }
  reaches = picture.reaches(@setup, @marks, @setup.cameras[camera], radius)
  every dancer in 0..reaches.size { not @could_fail(reaches, dancer, radius) }
}

fn Plan.could_fail(self, reaches: [Reach], dancer: Size, radius: RoomForError) -> Bool {
  require dancer < reaches.size
  claim result == not risks_at_most(@setup.allowance, reaches, dancer, radius)

  worst_sighting(reaches, dancer, radius).hidden_percent > @setup.allowance
}

// The most room for error at which these marks are clear. There's none if someone is blocked.
pub fn Plan.holds_up_to(self) -> RoomForError? {
  claim (result is none) == (@blocked_count() > 0)
  claim if result is some(most) { are_clear(@setup, @marks, most) }
  claim every radius: RoomForError {
    if are_clear(@setup, @marks, radius) { result is some(most) and radius <= most }
  }

  for radius in reverse 0..=rooms_for_error.most {
    if @is_clear_with(radius) { return radius }
  }

  none
}

// How many of the dancers on these marks are at risk from some camera, and blocked from none.
pub spec fn number_at_risk(setup: Setup, places: [Mark]) -> Int {
  opaque

  range_list(0, places.size).count(dancer => is_only_at_risk(setup, places, dancer))
}

pub spec fn is_only_at_risk(setup: Setup, places: [Mark], dancer: Size) -> Bool {
  not fails_somewhere(setup, places, dancer)
    and could_fail_somewhere(setup, places, dancer, setup.room_for_error)
}

pub fn Plan.at_risk_count(self) -> Size {
  claim result == number_at_risk(@setup, @marks)
  claim (result == 0 and @blocked_count() == 0) == are_clear(@setup, @marks, @setup.room_for_error)
  claim if @setup.room_for_error == 0 { result == 0 }

  radius = @setup.room_for_error
  if radius == 0 { return 0 }
  views = @setup.cameras.map(camera => picture.reaches(@setup, @marks, camera, radius))
  var count = 0
  for dancer in 0..@marks.size {
    invariant count == range_list(0, dancer).count(it => is_only_at_risk(@setup, @marks, it))
    invariant (count == 0)
      == every earlier in 0..dancer { not is_only_at_risk(@setup, @marks, earlier) }

    prove every camera in 0..views.size {
      risks_at_most(@setup.allowance, views[camera], dancer, radius)
        != could_fail_from(@setup, @marks, dancer, camera, radius)
    }

    if @most_hidden(dancer) <= @setup.allowance
        and views.any(reaches => @could_fail(reaches, dancer, radius)) {
      count += 1
    }
  }

  count
}

// Each dancer's worst share from this camera, with everyone whose reach counts toward it.
pub fn Plan.worst_sightings(self, camera: Size) -> List<Sighting> {
  require camera < @shots.size
  spec reached = picture.reaches(@setup, @marks, @setup.cameras[camera], @setup.room_for_error)
  claim result.size == @marks.size
  claim if @setup.room_for_error == 0 {
    result == @shots[camera].sightings
  } else {
    every dancer in 0..@marks.size {
      straying.describes(result[dancer], reached, dancer, @setup.room_for_error)
    }
  }

  claim every dancer in 0..@marks.size {
    if @setup.room_for_error > 0 {
      (result[dancer].hidden_percent > @setup.allowance)
        == could_fail_from(@setup, @marks, dancer, camera, @setup.room_for_error)
    }
  }

  radius = @setup.room_for_error
  if radius == 0 { return @shots[camera].sightings }
  reaches = picture.reaches(@setup, @marks, @setup.cameras[camera], radius)
  List.filled_by(reaches.size, dancer => worst_sighting(reaches, dancer, radius))
}

// A dancer who's blocked from one camera may still be at risk from another.
pub spec fn Plan.is_at_risk(self, dancer: Size, camera: Size) -> Bool {
  dancer < @marks.size
    and camera < @shots.size
    and not @is_blocked(dancer, camera)
    and could_fail_from(@setup, @marks, dancer, camera, @setup.room_for_error)
}
