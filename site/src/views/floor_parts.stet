// The things that are drawn on the floor plan, in centimeters from center stage.
import ../rules/labels { Label, Patch }
import ../rules/marks { Mark }
import ../rules/picture { spot_of }
import ../rules/report { Report }
import ../rules/setup { Stage }
import ../rules/wording { camera_letter }
import ./frame { Frame }
import ./shirts { shirt_of }

fn meters_to_edge(stage_side: Int) -> Int { stage_side / 2 / 100 }

// The stage, with a line for every meter from its center.
pub view Boards(stage: Stage, frame: Frame) {
  live pixel = frame.pixel()
  live x = F64(stage.width) / 2.0
  live y = F64(stage.depth) / 2.0

  // On a narrow stage, the names of the two sides move out so that they don't collide. In a
  // close-up, they move in to stay in sight.
  live side = max(min(@x, frame.width / 2.0), 95.0 * @pixel)

  <g class="boards" font-size={10.0 * @pixel}>
    <rect x={-@x} y={-@y} width={stage.width} height={stage.depth} rx={4.0 * @pixel}/>
    for meter in -meters_to_edge(stage.width)..=meters_to_edge(stage.width) {
      <path class="grid" class.center={meter == 0} d="M {meter * 100} {-@y} V {@y}"/>
      <text x={meter * 100} y={-@y - 7.0 * @pixel}>
        "{meter.abs()}" if meter == 0 { " m" }
      </text>
    }
    for meter in -meters_to_edge(stage.depth)..=meters_to_edge(stage.depth) {
      <path class="grid" class.center={meter == 0} d="M {-@x} {meter * 100} H {@x}"/>
      <text x={-@x - 10.0 * @pixel} y={meter * 100} dy="0.35em">"{meter.abs()}"</text>
    }
    <path class="front-edge" d="M {-@x} {@y} H {@x}"/>
    <text class="side right" x={-@side} y={@y + 17.0 * @pixel}>"STAGE RIGHT"</text>
    <text class="side left" x={@side} y={@y + 17.0 * @pixel}>"STAGE LEFT"</text>
  </g>
}

pub view SightLines(report: Report) {
  plan = report.plan

  for camera, place in plan.setup.cameras key camera {
    spot = spot_of(place, plan.setup.stage)
    for at, mark in plan.marks key at {
      outcome = report.face_outcome(at, camera)
      <path
        class="sight-line camera-{camera}"
        class.blocked={outcome is :blocked}
        class.at-risk={outcome is :at_risk}
        d="M {spot.x} {spot.y} L {mark.x} {mark.y}"
      />
    }
  }
}

pub view DancerMark(report: Report, at: Size, label: Label?, ...g) {
  plan = report.plan
  radius = F64(plan.setup.shoulders) / 2.0
  outcome = report.dancer_outcome(at)

  <g
    class="dancer {shirt_of(plan.setup.dancers[at])}"
    class.blocked={outcome is :blocked}
    class.at-risk={outcome is :at_risk}
    transform="translate({plan.marks[at].x} {plan.marks[at].y})"
    ...
  >
    <circle class="ring" r={max(radius, F64(plan.setup.room_for_error)) + 8.0}/>
    <circle class="shoulders" r={radius}/>
    if plan.setup.room_for_error > 0 {
      <circle class="room-for-error" r={plan.setup.room_for_error}/>
    }
    if plan.setup.room_for_error == 0 or label is none {
      <text class="mark-number" dy="0.36em" font-size={radius * 1.1}>"{at + 1}"</text>
    }
    if label is some(shown) {
      <DancerLabel label={shown} at={at} mark={plan.marks[at]}/>
    }
  </g>
}

// Its width is only estimated, so it's cut off at its box in case a font is much wider.
view DancerLabel(label: Label, at: Size, mark: Mark) {
  Patch { back, front, left, right } = label.box

  <clipPath id="label-{at}">
    <rect x={left - mark.x} y={back - mark.y} width={right - left} height={front - back}/>
  </clipPath>
  <text
    class="label"
    y={back - mark.y}
    dy="0.95em"
    font-size={label.size}
    clip-path="url(#label-{at})"
  >
    if label.has_number { <tspan class="mark-number">"{at + 1}"</tspan> " " }
    <tspan class="name">{label.name}</tspan>
  </text>
}

// The lens is turned toward center stage.
pub view CameraMark(at: Size, spot: Mark, pixel: F64, ...g) {
  <g class="camera camera-{at}" transform="translate({spot.x} {spot.y})" ...>
    <g transform="scale({pixel})">
      <path
        d="M -4 -8 L -9 -21 H 9 L 4 -8 Z"
        transform="rotate({F64(-spot.x).atan2(F64(spot.y)).to_degrees()})"
      />
      <circle r="13"/>
      <text dy="0.36em">{camera_letter(at)}</text>
    </g>
  </g>
}

// What the circles and the rings mean, here and in the cameras' views.
pub view Key(room_for_error: Int) {
  <ul class="note key" aria-label="Key">
    <li>
      <svg viewBox="-8 -8 16 16" aria-hidden="true"><circle class="room-for-error" r="6"/></svg>
      "Within {room_for_error} cm"
    </li>
    <li class="at-risk">
      <svg viewBox="-8 -8 16 16" aria-hidden="true"><circle class="ring" r="6"/></svg>"At risk"
    </li>
    <li class="blocked">
      <svg viewBox="-8 -8 16 16" aria-hidden="true"><circle class="ring" r="6"/></svg>"Blocked"
    </li>
  </ul>
}
