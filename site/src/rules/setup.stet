// Everything that the choreographer enters. All lengths are whole centimeters.
import json { Json }

pub const max_dancers = 30
pub const max_cameras = 4

// The fields on the page and the types below share these limits.
pub data Limits { least: Int, most: Int }

pub const head_counts = Limits { least: 1, most: max_dancers }
pub const heights = Limits { least: 100, most: 220 }
pub const shoulder_widths = Limits { least: 25, most: 80 }
pub const stage_sides = Limits { least: 200, most: 3000 }
pub const min_distances = Limits { least: 30, most: 250 }
pub const allowances = Limits { least: 0, most: 50 }
pub const rooms_for_error = Limits { least: 0, most: 30 }
pub const row_counts = Limits { least: 1, most: 4 }
pub const curves = Limits { least: 20, most: 160 }
pub const gaps = Limits { least: 20, most: 300 }
pub const camera_offsets = Limits { least: -2000, most: 2000 }
pub const camera_distances = Limits { least: 100, most: 3000 }
pub const lens_heights = Limits { least: 20, most: 1000 }
pub const roundings = [1, 5, 10]

pub type Height = Int where heights.least <= it <= heights.most
pub type Shoulders = Int where shoulder_widths.least <= it <= shoulder_widths.most
pub type StageSide = Int where stage_sides.least <= it <= stage_sides.most
pub type MinDistance = Int where min_distances.least <= it <= min_distances.most
pub type Allowance = Int where allowances.least <= it <= allowances.most
pub type RoomForError = Int where rooms_for_error.least <= it <= rooms_for_error.most
pub type RowCount = Int where row_counts.least <= it <= row_counts.most
pub type Curve = Int where curves.least <= it <= curves.most
pub type Gap = Int where gaps.least <= it <= gaps.most
pub type CameraOffset = Int where camera_offsets.least <= it <= camera_offsets.most
pub type CameraDistance = Int where camera_distances.least <= it <= camera_distances.most
pub type LensHeight = Int where lens_heights.least <= it <= lens_heights.most
pub type Rounding = Int where roundings.has(it)

// `percent` is how much of a dancer's height is left in that pose.
pub table Pose | label: Str | percent: Int {
  standing     | "Stands"   | 100
  bent         | "Bends"    | 86
  kneeling     | "Kneels"   | 74
  sitting      | "Sits"     | 52
}

pub table Shape | label: Str   | has_rows: Bool {
  rows          | "Rows"       | true
  wedge         | "Wedge"      | false
  open_wedge    | "Open wedge" | false
  arc           | "Arc"        | true
}

pub data Dancer { key id: Size, name: Text, height: Height, pose: Pose = :standing }
pub data Stage { width: StageSide, depth: StageSide }

// `offset` is to the right of the center line as the audience sees it, `distance` is from the
// stage's front edge, and `height` is above the stage's floor.
pub data Camera { offset: CameraOffset, distance: CameraDistance, height: LensHeight }

// The step from one dancer to the next in a row, and from one row to the next.
pub data Spacing { across: Gap, back: Gap }

pub type Cast = List<Dancer> where 1 <= it.size <= max_dancers and have_own_ids(it)
pub type Cameras = List<Camera> where 1 <= it.size <= max_cameras

pub data Setup {
  // The first dancer takes mark 1, and so on.
  dancers: Cast,
  shoulders: Shoulders,
  stage: Stage,
  min_distance: MinDistance,
  // Without a least step back, the tightest wedge or pair of rows is often almost a straight line.
  least_back: Gap,
  shape: Shape,
  rows: RowCount,
  // How many degrees of a circle an arc takes up.
  curve: Curve,
  cameras: Cameras,
  // A face passes if no more than this percentage of it is hidden.
  allowance: Allowance,
  // How far each dancer may stand from their mark, in any direction.
  room_for_error: RoomForError = 0,
  // Both measurements of every mark are multiples of this.
  rounding: Rounding = 1,
  // This is none while the page chooses the spacing.
  own_spacing: Spacing? = none,
}

pub Setup is Json

fn have_own_ids(dancers: [Dancer]) -> Bool {
  dancers.all(dancer => dancers.count(other => other.id == dancer.id) == 1)
}

// How far the top of the dancer's head is above the floor.
pub fn Dancer.top(self) -> Int { @height * @pose.percent / 100 }

// The same setup, with these names in the order of the marks.
pub fn Setup.with_names(self, names: [Text]) -> Setup {
  require names.size == @dancers.size
  claim result == Setup { ..self, dancers: result.dancers } and result.dancers.size == names.size
  claim every at, dancer in @dancers { result.dancers[at] == Dancer { ..dancer, name: names[at] } }

  dancers = List.filled_by(names.size, at => Dancer { ..@dancers[at], name: names[at] })
  Setup { ..self, dancers }
}

pub fn Setup.without_names(self) -> Setup { @with_names(List.filled(@dancers.size, "")) }

// The eleven trainees of the first visit.
pub fn example() -> Setup {
  trainees = [
    ("Yuna", 161), ("Mina", 163), ("Sora", 162), ("Haeun", 165), ("Jiwoo", 164), ("Nari", 168),
    ("Dain", 167), ("Seoyeon", 171), ("Chaewon", 170), ("Bora", 174), ("Eunji", 173),
  ]

  Setup {
    dancers: List.filled_by(trainees.size, id => Dancer {
      id,
      name: trainees[id].0,
      height: trainees[id].1,
    }),
    shoulders: 42,
    stage: Stage { width: 1000, depth: 600 },
    min_distance: 80,
    least_back: 60,
    shape: :arc,
    rows: 2,
    curve: 90,
    cameras: [
      Camera { offset: 0, distance: 350, height: 150 },
      Camera { offset: -250, distance: 300, height: 170 },
      Camera { offset: 300, distance: 250, height: 220 },
    ],
    allowance: 0,
  }
}

expect Dancer { id: 0, name: "Yuna", height: 150, pose: :kneeling }.top() == 111
expect json.try_decode<Setup>(json.encode(example())) == example()
expect json.try_decode<Setup>(json.encode(example()).replace("161", "16")) is none
