// Compares the pictures with a slow model of the room, which shares no code or constant with them.
// It has no angles, and casts each dancer's shadow from the lens onto the faces behind.
import random
import ./plan { Plan }
import ./search { Survey }
import ./setup { Dancer, Pose, Shape, Spacing, example }
import ./sight { Shot, Sighting }
import ./straying { worst_sighting }

// An upright rectangle that faces the lens. It's measured from the lens, in centimeters.
data Board { dancer: Size, x: F64, y: F64, half_width: F64, bottom: F64, top: F64 }

table percent_left(pose: Pose) -> Int {
  :standing => 100
  :bent     => 86
  :kneeling => 74
  :sitting  => 52
}

// The head, the neck and the body, as README.md gives them.
fn boards_of(plan: Plan, dancer: Size, camera: Camera) -> List<Board> {
  (who, mark) = (plan.setup.dancers[dancer], plan.marks[dancer])
  crown = who.height * percent_left(who.pose) / 100
  sizes = [
    (16, crown - 22, crown),
    (10, crown - 28, crown - 22),
    (Int(plan.setup.shoulders), 0, crown - 28),
  ]
  sizes.map(((width, bottom, top)) => Board {
    dancer,
    x: F64(mark.x - camera.offset),
    y: F64(mark.y - plan.setup.stage.depth / 2 - camera.distance),
    half_width: F64(width) / 2.0,
    bottom: F64(bottom - camera.height),
    top: F64(top - camera.height),
  })
}

// The way from the lens to a place that's `aside` from the board's middle, as seen from above.
fn Board.ray(self, aside: F64) -> (F64, F64) {
  share = aside / @x.hypot(@y)
  (@x - @y * share, @y + @x * share)
}

// How far along a ray the board's plane is, where 1 is the ray's end, and how far from its middle.
fn Board.crossing(self, ray: (F64, F64)) -> (F64, F64) {
  along = (@x * @x + @y * @y) / (@x * ray.0 + @y * ray.1)
  (along, along * (@x * ray.1 - @y * ray.0) / @x.hypot(@y))
}

// The most that a picture may add to a board. It rounds outward, and squares off an edge that bows
// because the corners are further from the lens than the middle is.
fn Board.padded(self) -> Board {
  distance = @x.hypot(@y)
  grain = distance / 90_000.0
  bow = distance.hypot(@half_width) / distance - 1.0
  Board {
    ..self,
    half_width: @half_width + grain,
    bottom: @bottom - @bottom.abs() * bow - grain,
    top: @top + @top.abs() * bow + grain,
  }
}

fn Board.area(self) -> F64 { 2.0 * @half_width * (@top - @bottom) }

data Shadow { area: F64 = 0.0, cast_by: List<Size> = [] }

// The face is cut into upright strips, at each centimeter and at every board's edge, so that no
// sliver falls between two rays.
fn shadow_on(face: Board, boards: [Board]) -> Shadow {
  var cuts = List.filled_by(17, at => face.half_width * (F64(at) / 8.0 - 1.0))
  for board in boards {
    for edge in [-board.half_width, board.half_width] {
      (_, aside) = face.crossing(board.ray(edge))
      if aside.abs() < face.half_width { cuts.push(aside) }
    }
  }

  cuts.sort_with((a, b) => a < b)
  var shadow = Shadow {}
  for at in 1..cuts.size { shadow.add_strip(face, boards, cuts[at - 1], cuts[at]) }
  shadow
}

fn Shadow.add_strip(edit self, face: Board, boards: [Board], from: F64, to: F64) {
  ray = face.ray((from + to) / 2.0)
  var spans = List<(F64, F64)>()
  for board in boards {
    (along, aside) = board.crossing(ray)
    if board.dancer == face.dancer or not (0.0 < along < 1.0) { continue }
    (low, high) = (max(board.bottom / along, face.bottom), min(board.top / along, face.top))
    if aside.abs() < board.half_width and low < high {
      spans.push((low, high))
      if not @cast_by.has(board.dancer) { @cast_by.push(board.dancer) }
    }
  }

  spans.sort_with((a, b) => a.0 < b.0)
  var reached = face.bottom
  for (low, high) in spans {
    @area += (to - from) * max(high - max(low, reached), 0.0)
    reached = max(reached, high)
  }
}

// How many faces were partly hidden, and how many of those got just the model's share and names.
data Tally { partly_hidden: Int = 0, exact: Int = 0 }

fn Tally.compare(edit self, plan: Plan) {
  for at, shot in plan.shots {
    people = List.filled_by(plan.marks.size, it => boards_of(plan, it, plan.setup.cameras[at]))
    boards = people.flat_map(it => it)
    for dancer, seen in shot.sightings {
      face = people[dancer][0]
      real = shadow_on(face, boards)
      most = shadow_on(face.padded(), boards.map(board => board.padded()))

      // Nobody who is in the way goes unnamed, by however little.
      expect real.cast_by.all(blocker => seen.blockers.has(blocker))
      expect seen.blockers.all(blocker => most.cast_by.has(blocker))

      share = F64(seen.hidden_percent)
      expect share >= 100.0 * real.area / face.padded().area()
      expect share <= (100.0 * most.area / face.area()).ceil()

      if not (0.0 < share < 100.0) { continue }
      @partly_hidden += 1
      if share == (100.0 * real.area / face.area()).ceil()
          and seen.blockers == real.cast_by.sorted() {
        @exact += 1
      }
    }
  }
}

// Any shape, stage, heights, poses and shoulders. Most of the cameras are near and low enough for
// the dancers to get in each other's way, and the last may be anywhere.
fn any_room(edit rng: random.Rng) -> Setup {
  Setup {
    ..example(),
    dancers: List.filled_by(rng.between(2, 14), id => Dancer {
      id,
      name: "",
      height: rng.between(100, 220),
      pose: Pose.all[rng.below(4)],
    }),
    shoulders: rng.between(25, 80),
    stage: Stage {
      width: rng.between(400, 3000),
      depth: rng.between(200, if rng.chance(0.8) { 800 } else { 3000 }),
    },
    min_distance: 30,
    least_back: 20,
    shape: Shape.all[rng.below(4)],
    rows: rng.between(1, 4),
    curve: rng.between(20, 160),
    cameras: [
      any_camera(edit rng, 200, 600),
      any_camera(edit rng, 900, 250),
      any_camera(edit rng, 3000, 1000),
    ],
  }
}

fn any_camera(edit rng: random.Rng, furthest: Int, highest: Int) -> Camera {
  aside = min(furthest, 2000)
  Camera {
    offset: rng.between(-aside, aside),
    distance: rng.between(100, furthest),
    height: rng.between(20, highest),
  }
}

// Eleven trainees on the example's stage, a few of them not standing.
fn any_studio(edit rng: random.Rng) -> Setup {
  Setup {
    ..example(),
    dancers: List.filled_by(11, id => Dancer {
      id,
      name: "",
      height: rng.between(155, 185),
      pose: if rng.chance(0.3) { Pose.all[rng.below(4)] } else { :standing },
    }),
    shoulders: rng.between(36, 50),
    shape: Shape.all[rng.below(4)],
    rows: rng.between(2, 4),
    cameras: [any_camera(edit rng, 400, 400)],
  }
}

test "the shares and the names agree with the shadows, in rooms of every kind" {
  var rng = random.new(1), tally = Tally {}
  for _ in 0..1500 {
    spacing = Spacing { across: rng.between(25, 140), back: rng.between(20, 140) }
    if Plan.of(any_room(edit rng), spacing) is some(plan) { tally.compare(plan) }
  }

  expect tally.partly_hidden > 1000 and 10 * tally.exact > 9 * tally.partly_hidden
}

// How far to the right of a board's middle a column of the picture looks.
fn Board.aside_at(self, column: Int) -> F64 {
  bearing = F64(column) / 100_000.0
  @crossing((bearing.sin(), -bearing.cos())).1
}

test "from side to side, each box is the smallest that holds its part of the dancer" (seed: u64) {
  var rng = random.new(seed)
  plan = Plan.of(any_room(edit rng), Spacing { across: 81, back: 77 }) else return
  for at, shot in plan.shots {
    for dancer, shown in shot.figures {
      for part, board in boards_of(plan, dancer, plan.setup.cameras[at]) {
        box = shown.parts()[part]
        expect board.aside_at(box.left) - 1e-9
          <= -board.half_width
          < board.aside_at(box.left + 1) + 1e-9
        expect board.aside_at(box.right - 1) - 1e-9
          < board.half_width
          <= board.aside_at(box.right) + 1e-9
      }
    }
  }
}

// The search closes every gap as far as it can, so its answers are where a sliver would be missed.
test "no shadow falls on a face in a formation that the search calls clear" {
  rounding = each(1, 5, 10)
  var rng = random.new(2), tally = Tally {}, called_clear = 0
  for _ in 0..300 {
    plan =
      Survey(Setup { ..any_studio(edit rng), rounding }).plan(none) else panic("eleven should fit")
    tally.compare(plan)
    if not plan.is_clear() { continue }
    called_clear += 1
    people = List.filled_by(11, it => boards_of(plan, it, plan.setup.cameras[0]))
    for person in people {
      expect shadow_on(person[0], people.flat_map(it => it)).cast_by == []
    }
  }

  expect called_clear > 150
}

test "any setup's formation agrees with the shadows" (setup: Setup) {
  var tally = Tally {}
  if Survey(setup).plan(setup.own_spacing) is some(plan) { tally.compare(plan) }
}

test "the pictures hold at the ends of every range" {
  cameras = List.filled_by(4, at => Camera {
    offset: if at < 2 { 0 } else { -2000 },
    distance: 100,
    height: if at % 2 == 0 { 20 } else { 1000 },
  })

  distance = each(100, 3000)
  (depth, gap) = each((320, 80), (3000, 80), (3000, 300))
  room = Setup {
    ..example(),
    dancers: List.filled_by(30, id => Dancer {
      id,
      name: "",
      height: if id % 3 == 0 { 100 } else { 220 },
      pose: Pose.all[id % 4],
    }),
    shoulders: each(25, 80),
    stage: Stage { width: 3000, depth },
    shape: :rows,
    rows: 4,
    cameras: cameras.map(camera => Camera { ..camera, distance }),
  }

  var tally = Tally {}
  tally.compare(Plan.of(room, Spacing { across: gap, back: gap }) else panic("it should fit"))
}

// The front dancer's shoulders are 158 below the lens. Their middle is 150 away, so it would hide
// up to 52 above the floor at the sitter, who is 235 away with her chin at 56. But the part that's
// in line with her is 153.5 away, and hides up to 57.7, which is 8% of her face. The picture
// errs on the safe side, and goes by the corner, which is 155.2 away and hides up to 60.5.
test "from above, the end of a shoulder hides a chin that its middle wouldn't" {
  dancers = [
    Dancer { id: 0, name: "", height: 170 },
    Dancer { id: 1, name: "", height: 150, pose: :sitting },
  ]
  places = [Mark { x: 0, y: 250 }, Mark { x: 50, y: 170 }]
  crane = Camera { offset: 0, distance: 100, height: 300 }
  expect Shot(shoot(Setup { ..example(), dancers, shoulders: 80 }, places, crane)).sightings[1]
    == Sighting { hidden_percent: 21, blockers: [0] }
}

// The rest is about dancers who miss their marks. Most strays go to the circle's edge, where a slip
// would show.
fn strayed(boards: [Board], radius: Int, edit rng: random.Rng) -> List<Board> {
  length = F64(radius) * if rng.chance(0.8) { 1.0 } else { rng.float() }
  angle = (360.0 * rng.float()).to_radians()
  boards.map(it => Board { ..it, x: it.x + length * angle.cos(), y: it.y + length * angle.sin() })
}

// The sides, the bottom and the top of the smallest box that holds a board, in a picture's units.
fn Board.box(self) -> List<F64> {
  (bearing, middle) = (@x.atan2(-@y), @x.hypot(@y))
  (half_angle, corner) = (@half_width.atan2(middle), middle.hypot(@half_width))
  (bottom, top) = (min(@bottom / middle, @bottom / corner), max(@top / middle, @top / corner))
  [bearing - half_angle, bearing + half_angle, bottom, top].map(it => it * 100_000.0)
}

// The board at the circle's near and far sides, turned to each bearing that just touches the
// circle.
fn Board.extremes(self, radius: Int) -> List<Board> {
  (bearing, middle) = (@x.atan2(-@y), @x.hypot(@y))
  sway = F64(radius).atan2((middle * middle - F64(radius * radius)).sqrt())
  [middle - F64(radius), middle + F64(radius)].flat_map(distance => {
    [bearing - sway, bearing + sway].map(it => Board {
      ..self,
      x: distance * it.sin(),
      y: -distance * it.cos(),
    })
  })
}

// A box round all of them, in the same order as `Board.box`.
fn box_round(boards: [Board]) -> List<F64> {
  List.filled_by(4, side => {
    places = boards.map(board => board.box()[side])
    (if side % 2 == 0 { places.min() } else { places.max() }) else panic("there's no board")
  })
}

// How far outside each side of the box the rectangle's is.
fn margins(rect: Rect, box: [F64]) -> List<F64> {
  [
    box[0] - F64(rect.left),
    F64(rect.right) - box[1],
    box[2] - F64(rect.bottom),
    F64(rect.top) - box[3],
  ]
}

test "a reach holds its part wherever the dancer stands, and is no larger than it has to be" (
  seed: u64,
  radius: RoomForError,
) {
  var rng = random.new(seed)
  plan = Plan.of(any_room(edit rng), Spacing { across: 81, back: 77 }) else return
  for camera in plan.setup.cameras {
    for dancer, it in reaches(plan.setup, plan.marks, camera, radius) {
      boards = boards_of(plan, dancer, camera)
      for part, rect in it.figure.parts() {
        least = box_round(boards[part].extremes(radius))
        expect margins(rect, least).all(margin => -1e-6 <= margin <= 1.000001)
        for _ in 0..5 {
          somewhere = strayed(boards, radius, edit rng)[part]
          expect margins(rect, somewhere.box()).all(margin => margin >= -1e-6)
        }
      }

      scale = 1.0 + F64(radius) / boards[0].x.hypot(boards[0].y)
      furthest = Board { ..boards[0], x: boards[0].x * scale, y: boards[0].y * scale }
      expect margins(it.furthest_face, furthest.box()).all(margin => -1e-6 <= margin <= 1.000001)
    }
  }
}

test "wherever the dancers stray, no shadow is over the worst share or cast by someone unnamed" {
  set_time_limit(120s)
  var rng = random.new(3), worse_than_on_marks = 0
  for _ in 0..600 {
    spacing = Spacing { across: rng.between(25, 140), back: rng.between(20, 140) }
    plan = Plan.of(any_room(edit rng), spacing) else continue
    radius = rng.between(1, if rng.chance(0.5) { 5 } else { 30 })
    for at, camera in plan.setup.cameras {
      reached = reaches(plan.setup, plan.marks, camera, radius)
      for _ in 0..3 {
        var people = List<List<Board>>()
        for dancer in 0..plan.marks.size {
          people.push(strayed(boards_of(plan, dancer, camera), radius, edit rng))
        }

        for dancer, person in people {
          worst = worst_sighting(reached, dancer, radius)
          real = shadow_on(person[0], people.flat_map(it => it))
          share = 100.0 * real.area / person[0].area()
          expect share <= F64(worst.hidden_percent) + 1e-9
          expect real.cast_by.all(blocker => worst.blockers.has(blocker))

          on_marks = plan.shots[at].sightings[dancer].hidden_percent
          expect on_marks <= worst.hidden_percent
          if share > F64(on_marks) { worse_than_on_marks += 1 }
        }
      }
    }
  }

  expect worse_than_on_marks > 1000
}

test "with no room for error, the worst shares and names are those on the marks" (seed: u64) {
  var rng = random.new(seed)
  plan = Plan.of(any_room(edit rng), Spacing { across: 81, back: 77 }) else return
  for at, shot in plan.shots {
    reached = reaches(plan.setup, plan.marks, plan.setup.cameras[at], 0)
    expect List.filled_by(reached.size, dancer => worst_sighting(reached, dancer, 0))
      == shot.sightings
  }
}

// Each is tried at the most that it holds up to, where a slip would show.
test "in a formation that's called clear, every face passes wherever the dancers stray" {
  set_time_limit(120s)
  var rng = random.new(4), called_clear = 0
  for _ in 0..100 {
    allowance = if rng.chance(0.5) { 0 } else { rng.between(1, 50) }
    studio = Setup { ..any_studio(edit rng), allowance, room_for_error: rng.between(1, 12) }
    plan = Survey(studio).plan(none) else panic("eleven should fit")
    if not plan.is_clear() { continue }
    called_clear += 1
    most = plan.holds_up_to() else panic("nobody is blocked")
    expect most >= studio.room_for_error
    for room_for_error in 0..=30 {
      expect Plan.of(Setup { ..studio, room_for_error }, plan.spacing)?.is_clear()
        == (room_for_error <= most)
    }

    for _ in 0..30 {
      var people = List<List<Board>>()
      for dancer in 0..11 {
        people.push(strayed(boards_of(plan, dancer, studio.cameras[0]), most, edit rng))
      }

      for person in people {
        shadow = shadow_on(person[0], people.flat_map(it => it))
        expect 100.0 * shadow.area <= F64(allowance) * person[0].area()
      }
    }
  }

  expect called_clear > 40
}
