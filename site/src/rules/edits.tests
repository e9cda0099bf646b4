import ./setup { Shape, Spacing, example }
import ./shapes

test "a newcomer never shares an id with someone who's there" {
  var cast = example()
  remove_dancer(edit cast, 3)
  set_head_count(edit cast, 12)
  expect cast.dancers.map(dancer => dancer.id) == [0, 1, 2, 4, 5, 6, 7, 8, 9, 10, 3, 11]
}

test "a tall dancer who kneels counts as short" {
  var cast = Setup { ..example(), shape: :rows }
  cast.dancers[10].pose = :kneeling
  put_shortest_first(edit cast)
  expect cast.dancers[..3].map(dancer => dancer.name) == ["Eunji", "Yuna", "Sora"]
}

test "with the shortest in front, nobody stands upstage of someone taller" (
  start: Setup,
  spacing: Spacing,
) {
  for shape in Shape.all {
    var cast = Setup { ..start, shape, rows: if shape is :arc { 1 } else { start.rows } }
    put_shortest_first(edit cast)
    places = shapes.lay_out(cast, spacing)
    for behind, mark in places {
      for ahead, other in places {
        if other.y > mark.y {
          expect cast.dancers[ahead].top() <= cast.dancers[behind].top()
        }
      }
    }
  }
}

test "cameras can be added up to four, wherever the others are" (start: Setup) {
  var room = copy start
  for _ in 0..4 { add_camera(edit room) }
  expect room.cameras.size == 4
}

test "a camera can't be dragged onto the stage, or out of range" (x: F64, y: F64) {
  var room = example()
  move_camera(edit room, 1, x, y)
  expect room.cameras[1].distance >= 100 and room.cameras[0] == example().cameras[0]
}
