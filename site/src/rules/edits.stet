// Changes to the lists of dancers and cameras.
import ./setup {
  Camera, CameraOffset, Dancer, Limits, Setup, camera_distances, camera_offsets, max_cameras,
  max_dancers,
}
import ./shapes

type HeadCount = Int where 1 <= it <= max_dancers

const usual_height = 168

// Dancers join and leave at the end of the list.
pub fn set_head_count(edit setup: Setup, count: HeadCount) {
  claim setup.dancers.size == count
  claim every at in 0..min(count, old setup.dancers.size) {
    setup.dancers[at] == old setup.dancers[at]
  }

  if count < setup.dancers.size { setup.dancers.truncate(count) }
  while setup.dancers.size < count {
    setup.dancers.push(Dancer { id: unused_id(setup.dancers), name: "", height: usual_height })
  }
}

fn unused_id(dancers: [Dancer]) -> Size {
  var id = 0
  while dancers.any(dancer => dancer.id == id) { id += 1 }
  id
}

// The last dancer can't be removed.
pub fn remove_dancer(edit setup: Setup, id: Size) {
  claim every dancer in old setup.dancers {
    setup.dancers.has(dancer) == (dancer.id != id or old setup.dancers.size == 1)
  }

  if setup.dancers.size > 1 {
    setup.dancers = setup.dancers.filter(dancer => dancer.id != id)
  }
}

// This goes by each dancer's height in their pose.
pub fn put_shortest_first(edit setup: Setup) {
  spec order = shapes.turns_from_front(old setup)
  claim is_permutation(setup.dancers, old setup.dancers)
  claim every ahead in 0..order.size {
    every behind in 0..order.size {
      if order[ahead] < order[behind] { setup.dancers[ahead].top() <= setup.dancers[behind].top() }
    }
  }

  by_height = setup.dancers.sorted_by(dancer => dancer.top())
  turns = shapes.turns_from_front(setup)
  proof permutation_map(turns, range_list(0, by_height.size), turn => by_height[turn])
  prove range_list(0, by_height.size).map(turn => by_height[turn]) == by_height
  setup.dancers = turns.map(turn => by_height[turn])
}

// A new camera goes where it won't be drawn on top of another.
pub fn add_camera(edit setup: Setup) {
  if setup.cameras.size == max_cameras { return }
  offsets: List<CameraOffset> = [0, -250, 250, -500, 500]
  offset = offsets.first_where(it => setup.cameras.all(camera => (camera.offset - it).abs() > 100))
  setup.cameras.push(Camera {
    offset: offset else panic("three cameras fill only three places"),
    distance: 300,
    height: 170,
  })
}

// The last camera can't be removed.
pub fn remove_camera(edit setup: Setup, at: Size) {
  if setup.cameras.size > 1 and at < setup.cameras.size { _ = setup.cameras.remove(at) }
}

// Puts a camera as near to a spot on the floor as it may go, to the nearest 5 cm.
pub fn move_camera(edit setup: Setup, at: Size, x: F64, y: F64) {
  if at >= setup.cameras.size { return }
  setup.cameras[at].offset = snapped(x, camera_offsets)
  setup.cameras[at].distance = snapped(y - F64(setup.stage.depth / 2), camera_distances)
}

fn snapped(length: F64, limits: Limits) -> Int {
  ((length / 5.0).round() * 5.0).to_int_clamped(limits.least, limits.most)
}

pub fn swap_dancers(edit setup: Setup, first: Size, second: Size) {
  spec before = old setup.dancers
  claim is_permutation(setup.dancers, before)
  claim if max(first, second) < before.size {
    setup.dancers[first] == before[second] and setup.dancers[second] == before[first]
  }

  claim every at in 0..before.size {
    at == first or at == second or setup.dancers[at] == before[at]
  }

  if max(first, second) >= setup.dancers.size { return }
  var dancers: List<Dancer> = setup.dancers
  dancers.swap(first, second)
  setup.dancers = dancers
}
