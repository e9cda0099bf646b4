// The floor from above, in centimeters, with the audience at the bottom.
import ../rules/marks { Mark }
import ../rules/picture { spot_of }
import ../rules/plan { Plan }
import ../rules/setup { Setup, Stage }
import ../rules/wording { camera_letter, dancer_name }
import ../session
import ./frame { Frame }

fn frame_for(setup: Setup, shows_cameras: Bool) -> Frame {
  (x, y) = (setup.stage.width / 2, setup.stage.depth / 2)
  var points: List<(Int, Int)> = [(-x, -y), (x, y)]
  if shows_cameras {
    points.append(setup.cameras.map(camera => (camera.offset, spot_of(camera, setup.stage).y)))
  }

  Frame.around(points, 1.05, 0.055)
}

pub view Floor() {
  var shows_cameras = true
  live setup = session.current
  live frame = frame_for(@setup, @shows_cameras)

  <section class="panel floor" aria-label="Floor">
    <header>
      <h2>"Floor"</h2>
      <div class="segmented">
        <button class="small" aria-pressed={@shows_cameras} on.click={@shows_cameras = true}>
          "Room"
        </button>
        <button class="small" aria-pressed={not @shows_cameras} on.click={@shows_cameras = false}>
          "Stage only"
        </button>
      </div>
    </header>
    <svg viewBox={@frame.view_box()} role="img" aria-label="Floor plan">
      <Boards stage={@setup.stage} pixel={@frame.pixel()}/>
      if session.result is some(plan) {
        <SightLines plan={plan}/>
        for at, dancer in plan.setup.dancers { <DancerMark plan={plan} at={at}/> }
      }
      for at, camera in @setup.cameras key at {
        <CameraMark at={at} spot={spot_of(camera, @setup.stage)} pixel={@frame.pixel()}/>
      }
    </svg>
  </section>
}

// The stage, with a line for every meter from its center.
view Boards(stage: Stage, pixel: F64) {
  live x = F64(stage.width) / 2.0
  live y = F64(stage.depth) / 2.0

  <g class="boards" font-size={10.0 * pixel}>
    <rect x={-@x} y={-@y} width={stage.width} height={stage.depth} rx={4.0 * pixel}/>
    for meter in -stage.width / 200..=stage.width / 200 {
      <path class="grid" class.center={meter == 0} d="M {meter * 100} {-@y} V {@y}"/>
      <text x={meter * 100} y={-@y - 7.0 * pixel}>
        "{meter.abs()}" if meter == 0 { " m" }
      </text>
    }
    for meter in -stage.depth / 200..=stage.depth / 200 {
      <path class="grid" class.center={meter == 0} d="M {-@x} {meter * 100} H {@x}"/>
      <text x={-@x - 10.0 * pixel} y={meter * 100} dy="0.35em">"{meter.abs()}"</text>
    }
    <path class="front-edge" d="M {-@x} {@y} H {@x}"/>
    <text class="side right" x={-@x} y={@y + 17.0 * pixel}>"STAGE RIGHT"</text>
    <text class="side left" x={@x} y={@y + 17.0 * pixel}>"STAGE LEFT"</text>
  </g>
}

view SightLines(plan: Plan) {
  for camera, place in plan.setup.cameras key camera {
    spot = spot_of(place, plan.setup.stage)
    for at, mark in plan.marks key at {
      <path
        class="sight-line camera-{camera}"
        class.blocked={plan.is_blocked(at, camera)}
        d="M {spot.x} {spot.y} L {mark.x} {mark.y}"
      />
    }
  }
}

view DancerMark(plan: Plan, at: Size) {
  live radius = F64(plan.setup.shoulders) / 2.0

  <g
    class="dancer shirt-{plan.setup.dancers[at].id % 8}"
    class.blocked={plan.most_hidden(at) > plan.setup.allowance}
    transform="translate({plan.marks[at].x} {plan.marks[at].y})"
  >
    <circle class="ring" r={@radius + 8.0}/>
    <circle class="shoulders" r={@radius}/>
    <text class="mark-number" dy="0.36em" font-size={@radius * 1.1}>"{at + 1}"</text>
    <text class="name" y={@radius + 24.0}>{dancer_name(plan.setup, at)}</text>
  </g>
}

// The lens is turned toward center stage.
view CameraMark(at: Size, spot: Mark, pixel: F64) {
  <g class="camera camera-{at}" transform="translate({spot.x} {spot.y})">
    <g transform="scale({pixel})">
      <path
        d="M -4 -8 L -9 -21 H 9 L 4 -8 Z"
        transform="rotate({F64(-spot.x).atan2(F64(spot.y)).to_degrees()})"
      />
      <circle r="13"/>
      <text dy="0.36em">{camera_letter(at)}</text>
    </g>
  </g>
}
