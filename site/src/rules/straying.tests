import ./marks { Mark }
import ./picture
import ./setup { Camera, Dancer, Setup, example }

// Each dancer is given as (x, y, height). The camera is over (0, 600), with its lens at 159.
fn worst_sightings(dancers: [(Int, Int, Int)], radius: RoomForError) -> List<Sighting> {
  cast = List.filled_by(dancers.size, id => Dancer { id, name: "", height: dancers[id].2 })
  marks = dancers.map(((x, y, _)) => Mark { x, y })
  camera = Camera { offset: 0, distance: 300, height: 159 }
  reaches = picture.reaches(Setup { ..example(), dancers: cast }, marks, camera, radius)
  List.filled_by(dancers.size, dancer => worst_sighting(reaches, dancer, radius))
}

const unhidden = Sighting { hidden_percent: 0, blockers: [] }

test "nobody is in their own way" { expect worst_sightings([(0, 0, 170)], 30) == [unhidden] }

// The front head reaches 5/400 + 8/395 = 0.03275 to the side. The face behind is at a bearing of
// 0.04372, and reaches back by 5/800.8 + 8/795.8 to 0.02742. That overlap is 0.00533 wide and
// 22/795.8 tall, and the face at its furthest is 16/805.8 by 22/805.8, so it's 27.2%.
test "two dancers who could stray toward each other's line put the further one at risk" {
  dancers = [(0, 200, 170), (35, -200, 170)]
  expect worst_sightings(dancers, 0) == [unhidden, unhidden]
  expect worst_sightings(dancers, 5) == [unhidden, Sighting { hidden_percent: 28, blockers: [0] }]
}

test "a worst share stops at 100" {
  expect worst_sightings([(0, 200, 170), (0, -200, 170)], 30)[1].hidden_percent == 100
}

// The marks are 600 and 601.5 from the lens, and 42 apart.
test "dancers who stand side by side could each hide the other" {
  seen = worst_sightings([(0, 0, 170), (42, 0, 170)], 20)
  expect seen.map(it => it.blockers) == [[1], [0]]
}

test "someone behind counts only if the two could pass each other" {
  dancers = [(0, 0, 170), (0, -50, 170)]
  expect worst_sightings(dancers, 25)[0] == unhidden
  expect worst_sightings(dancers, 26)[0].blockers == [1]
}
