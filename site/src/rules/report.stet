// Whether each face, each dancer and the whole formation is clear, at risk or blocked. The views
// ask a Report, so that none of them works that out in a way of its own.
import ./plan { Plan, fails_somewhere, is_only_at_risk }
import ./sight { Sighting }

pub type Outcome = clear | at_risk | blocked

// Worst shares are slow to work out, so this keeps them, in a list for each camera.
pub type Report { pub readonly plan: Plan, worst: List<List<Sighting>> }
  claim @worst.size == @plan.shots.size
  claim every camera, seen in @worst { seen == @plan.worst_sightings(camera) }

pub fn Report.of(plan: Plan) -> Report {
  claim result.plan == plan

  Report { plan, worst: List.filled_by(plan.shots.size, camera => plan.worst_sightings(camera)) }
}

pub fn Report.face_outcome(self, dancer: Size, camera: Size) -> Outcome {
  require dancer < @plan.marks.size and camera < @plan.shots.size
  claim (result is :blocked) == @plan.is_blocked(dancer, camera)
  claim (result is :at_risk) == @plan.is_at_risk(dancer, camera)

  if @plan.is_blocked(dancer, camera) { return :blocked }
  if @worst[camera][dancer].hidden_percent > @plan.setup.allowance { :at_risk } else { :clear }
}

// This is the worst of the dancer's outcomes from the cameras, which is how the verdict counts
// them.
pub fn Report.dancer_outcome(self, dancer: Size) -> Outcome {
  require dancer < @plan.marks.size
  claim (result is :blocked) == fails_somewhere(@plan.setup, @plan.marks, dancer)
  claim (result is :at_risk) == is_only_at_risk(@plan.setup, @plan.marks, dancer)

  if @plan.most_hidden(dancer) > @plan.setup.allowance { return :blocked }
  is_at_risk = any camera in 0..@plan.shots.size { @face_outcome(dancer, camera) is :at_risk }
  if is_at_risk { :at_risk } else { :clear }
}

pub fn Report.formation_outcome(self) -> Outcome {
  claim (result is :blocked) == (@plan.blocked_count() > 0)
  claim (result is :clear) == @plan.is_clear()

  if @plan.blocked_count() > 0 { return :blocked }
  if @plan.is_clear() { :clear } else { :at_risk }
}

// The dancer's worst share from the camera where it's highest.
pub fn Report.highest_worst_share(self, dancer: Size) -> Int {
  require dancer < @plan.marks.size
  claim every camera in 0..@plan.shots.size {
    @plan.worst_sightings(camera)[dancer].hidden_percent <= result
  }

  claim any camera in 0..@plan.shots.size {
    @plan.worst_sightings(camera)[dancer].hidden_percent == result
  }

  @worst.map(seen => seen[dancer].hidden_percent).max() else panic("there's no camera")
}

// A face that's blocked, or at risk, from one camera. The numbers are positions in the setup's
// lists.
pub data Warning { dancer: Size, camera: Size, outcome: Outcome, sighting: Sighting }

// Each face that's blocked, and then each that's at risk.
pub fn Report.warnings(self) -> List<Warning> {
  claim every dancer in 0..@plan.marks.size {
    every camera in 0..@plan.shots.size {
      lists(result, dancer, camera) == (@face_outcome(dancer, camera) is not :clear)
    }
  }

  claim every it in result { @bears_out(it) }

  // The list is in order, so nobody is in it twice for the same camera.
  claim every at in 1..result.size { comes_before(result[at - 1], result[at]) }

  // Nobody is warned without being told of whom.
  claim every it in result { not it.sighting.blockers.is_empty() }

  @warnings_of(:blocked) + @warnings_of(:at_risk)
}

spec fn lists(found: [Warning], dancer: Int, camera: Int) -> Bool {
  any it in found { it.dancer == dancer and it.camera == camera }
}

// A blocked face is given with its share on the marks, and one at risk with its worst share.
spec fn Report.bears_out(self, it: Warning) -> Bool {
  it.dancer < @plan.marks.size
    and it.camera < @plan.shots.size
    and it.outcome == @face_outcome(it.dancer, it.camera)
    and it.sighting
      == if it.outcome is :blocked {
        @plan.shots[it.camera].sightings[it.dancer]
      } else {
        @worst[it.camera][it.dancer]
      }
}

spec fn comes_before(a: Warning, b: Warning) -> Bool {
  if a.outcome != b.outcome { return a.outcome is :blocked }
  a.dancer < b.dancer or (a.dancer == b.dancer and a.camera < b.camera)
}

fn Report.warnings_of(self, outcome: Outcome) -> List<Warning> {
  require outcome is not :clear
  claim every dancer in 0..@plan.marks.size {
    every camera in 0..@plan.shots.size {
      lists(result, dancer, camera) == (@face_outcome(dancer, camera) == outcome)
    }
  }

  claim every it in result {
    it.outcome == outcome and @bears_out(it) and not it.sighting.blockers.is_empty()
  }

  claim every at in 1..result.size { comes_before(result[at - 1], result[at]) }

  var found = List<Warning>()
  for dancer in 0..@plan.marks.size {
    invariant every it in found { it.dancer < dancer and it.outcome == outcome }
    invariant every earlier in 0..dancer {
      every camera in 0..@plan.shots.size {
        lists(found, earlier, camera) == (@face_outcome(earlier, camera) == outcome)
      }
    }

    found.append(@warnings_about(dancer, outcome))
  }

  found
}

fn Report.warnings_about(self, dancer: Size, outcome: Outcome) -> List<Warning> {
  require dancer < @plan.marks.size and outcome is not :clear
  claim every camera in 0..@plan.shots.size {
    lists(result, dancer, camera) == (@face_outcome(dancer, camera) == outcome)
  }

  claim every it in result {
    it.dancer == dancer
      and it.outcome == outcome
      and @bears_out(it)
      and not it.sighting.blockers.is_empty()
  }

  claim every at in 1..result.size { comes_before(result[at - 1], result[at]) }

  var found = List<Warning>()
  for camera, shot in @plan.shots {
    if @face_outcome(dancer, camera) != outcome { continue }
    sighting = if outcome is :blocked { shot.sightings[dancer] } else { @worst[camera][dancer] }
    found.push(Warning { dancer, camera, outcome, sighting })
  }

  found
}
