import random
import ./marks { Mark }
import ./picture
import ./setup { Camera, Dancer, Setup, example }

// This camera is over the spot (0, 600), since the example's stage is 600 deep.
const straight_on = Camera { offset: 0, distance: 300, height: 148 }

fn with_heights(heights: [Int]) -> Setup {
  dancers = List.filled_by(heights.size, id => Dancer { id, name: "", height: heights[id] })
  Setup { ..example(), dancers }
}

// Each dancer is given as (x, y, height).
fn sightings(dancers: [(Int, Int, Int)], camera: Camera) -> List<Sighting> {
  marks = dancers.map(((x, y, _)) => Mark { x, y })
  figures = picture.shoot(with_heights(dancers.map(dancer => dancer.2)), marks, camera)
  Shot(figures).sightings
}

const unhidden = Sighting { hidden_percent: 0, blockers: [] }

test "the nearer of two dancers in line hides the other, in whichever order they're listed" {
  expect sightings([(0, 200, 170), (0, -200, 170)], straight_on)
    == [unhidden, Sighting { hidden_percent: 100, blockers: [0] }]
  expect sightings([(0, -200, 170), (0, 200, 170)], straight_on)
    == [Sighting { hidden_percent: 100, blockers: [1] }, unhidden]
}

// The front dancer is halfway there, so a head 4 above the lens hides up to 8 above it. The face
// behind runs from 148 to 170, and 8 of its 22 is 36.4%.
test "a shorter dancer hides the lower part of a face" {
  expect sightings([(0, 200, 152), (0, -200, 170)], straight_on)[1].hidden_percent == 37
}

// The front head's shadow reaches 16 to the side, and the face behind runs from 11 to 27.
test "a face shows partly through a gap" {
  expect sightings([(0, 200, 170), (19, -200, 170)], straight_on)[1].hidden_percent == 32
  expect sightings([(0, 200, 170), (25, -200, 170)], straight_on)[1] == unhidden
}

test "a tall dancer's shoulders hide a face that their head doesn't" {
  expect sightings([(0, 200, 200), (30, -200, 160)], straight_on)[1].hidden_percent == 100
}

test "a raised camera sees over the front dancer" {
  crane = Camera { ..straight_on, height: 200 }
  expect sightings([(0, 200, 170), (0, -200, 170)], crane)[1] == unhidden
}

test "a camera at the side looks along a diagonal" {
  dancers = [(100, 100, 170), (-100, -100, 170), (-300, 100, 170)]
  expect sightings(dancers, Camera { ..straight_on, offset: 600 }).map(it => it.blockers)
    == [[], [0], []]
  expect sightings(dancers, Camera { ..straight_on, offset: -600 }).all(it => it == unhidden)
}

test "two dancers who each hide a side of a face are both named" {
  seen = sightings([(-10, 200, 170), (0, -200, 170), (12, 0, 170)], straight_on)[1]
  expect seen.blockers == [0, 2]
}

// The rest is a slow model that shares no code with the page. It follows rays through the room,
// from the lens to 1,600 points on a face, and counts those that hit somebody on the way.
data Person { x: F64, y: F64, top: F64 }

fn traced_percent(target: Person, people: [Person], lens: Person) -> F64 {
  (dx, dy) = (target.x - lens.x, target.y - lens.y)
  var hits = 0
  for column in 0..40 {
    sideways = ((F64(column) + 0.5) * 0.4 - 8.0) / dx.hypot(dy)
    for row in 0..40 {
      height = target.top - (F64(row) + 0.5) * 0.55
      ray = Person { x: dx - dy * sideways, y: dy + dx * sideways, top: height - lens.top }
      if people.any(person => person != target and is_hit(person, lens, ray)) { hits += 1 }
    }
  }

  F64(hits) / 16.0
}

fn is_hit(person: Person, lens: Person, ray: Person) -> Bool {
  (dx, dy) = (person.x - lens.x, person.y - lens.y)
  along = (dx * dx + dy * dy) / (dx * ray.x + dy * ray.y)
  aside = (along * ray.x - dx).hypot(along * ray.y - dy)
  drop = person.top - (lens.top + along * ray.top)
  reach = if drop < 22.0 { 8.0 } else if drop < 28.0 { 5.0 } else { 21.0 }
  0.0 < along < 1.0 and drop >= 0.0 and aside <= reach
}

test "the hidden share agrees with tracing rays through the room" {
  var rng = random.new(11), partly_hidden = 0
  for _ in 0..40 {
    dancers = List.filled_by(
      9,
      at => (
        at % 3 * 90 - 90 + rng.between(-20, 20),
        at / 3 * 120 - 120 + rng.between(-30, 30),
        rng.between(130, 190),
      ),
    )
    camera = Camera {
      offset: rng.between(-900, 900),
      distance: rng.between(100, 900),
      height: rng.between(60, 260),
    }

    people = dancers.map(((x, y, top)) => Person { x: F64(x), y: F64(y), top: F64(top) })
    lens = Person { x: F64(camera.offset), y: F64(300 + camera.distance), top: F64(camera.height) }
    for at, seen in sightings(dancers, camera) {
      // A ray stands for 2.5% of the face's width or height, and the page rounds up.
      expect F64(seen.hidden_percent).is_near(traced_percent(people[at], people, lens), 3.5)
      if 5 < seen.hidden_percent < 95 { partly_hidden += 1 }
    }
  }

  expect partly_hidden > 40
}
