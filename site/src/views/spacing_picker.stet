// A map of every spacing that fits, and sliders to choose one by hand.
import icons { Icon }
import ../drafts
import ../rules/plan { Plan }
import ../rules/search { Lead, Trial, gap_step }
import ../rules/setup { Gap, Spacing }
import ../rules/shades { Scale }
import ../rules/shapes
import ../saving
import ../searching
import ../session

// One axis of the map, and the slider that goes with it. It has the values of one step among the
// spacings that fit, in order. An arc may have none that fits between two that do.
data Axis { gaps: List<Gap>, least: Int, most: Int }

fn Axis.of(found: [Gap]) -> Axis {
  var gaps = List<Gap>()
  for gap in found.sorted() {
    if gaps.last() != gap { gaps.push(gap) }
  }

  Axis { least: gaps.first() else 0, most: gaps.last() else 0, gaps }
}

fn Axis.cells(self) -> Int { (@most - @least) / gap_step + 1 }

// A gap that's between the map's steps is part of the way from one cell to the next, or at the
// map's edge if it's beyond them all.
fn Axis.cell_of(self, gap: Int) -> F64 {
  (F64(gap - @least) / F64(gap_step)).clamp(-0.5, F64(@cells()) - 0.5)
}

fn Axis.gap_at(self, share: F64) -> Gap {
  @least + gap_step * (share * F64(@cells())).floor().to_int_clamped(0, @cells() - 1)
}

live across = Axis.of(searching.survey.trials.map(trial => trial.spacing.across))
live back = Axis.of(searching.survey.trials.map(trial => trial.spacing.back))
live scale = Scale.of(searching.survey.trials)
live shades_used = @scale.shades(searching.survey.setup.room_for_error > 0)

fn try_spacing(wanted: Spacing, lead: Lead) { drafts.show(:spacing(wanted, lead)) }

pub view SpacingPicker(plan: Plan) {
  <section class="panel form spacing" aria-label="Spacing">
    <header>
      <h2>"Spacing"</h2>
      <button
        class="small"
        class.primary={session.shown_setup.own_spacing is not none}
        disabled={session.shown_setup.own_spacing is none}
        on.click={saving.change(it => it.own_spacing = none)}
      >
        <Icon name={icons.sparkles}/>"Find the tightest"
      </button>
    </header>
    <p class="note">"Every spacing, in steps of {gap_step} cm. Press one to see it."</p>
    <SpacingMap chosen={plan.spacing} has_depth={shapes.has_depth(plan.setup)}/>
    <Slider
      label="Step across"
      axis={@across}
      gap={plan.spacing.across}
      on.slide={try_spacing(Spacing { ..plan.spacing, across: value }, :across)}
    />
    if shapes.has_depth(plan.setup) {
      <Slider
        label="Step back"
        axis={@back}
        gap={plan.spacing.back}
        on.slide={try_spacing(Spacing { ..plan.spacing, back: value }, :back)}
      />
    }
  </section>
}

// It has a notch for each gap that fits, so that an arrow key always moves it.
// A slider that ends where it began sends no change, so letting go of it finishes the drag too.
view Slider(label: Str, axis: Axis, gap: Gap, on.slide: Gap) {
  <div class="slider">
    <span>{label}</span>
    <input
      type="range"
      aria-label={label}
      aria-valuetext="{gap} cm"
      min="0"
      max={axis.gaps.size - 1}
      value={axis.gaps.find_last_where(it => it <= gap) else 0}
      on.input={on.slide(axis.gaps[value])}
      on.change={drafts.keep()}
      on.pointerup={drafts.keep()}
      on.pointercancel={drafts.discard()}
    />
    <span class="number">"{gap} cm"</span>
  </div>
}

view SpacingMap(chosen: Spacing, has_depth: Bool) {
  var is_pressed = false
  live pinned = if has_depth { chosen } else { Spacing { ..chosen, back: @back.gap_at(0.5) } }

  fn pick(event: PointerEvent) {
    wanted = Spacing {
      across: @across.gap_at(event.x / event.width),
      back: if has_depth { @back.gap_at(1.0 - event.y / event.height) } else { @back.least },
    }

    try_spacing(wanted, :neither)
  }

  <div class="map" class.flat={not has_depth}>
    if has_depth {
      <div class="axis up"><span>"{@back.least}"</span>"step back"<span>"{@back.most}"</span></div>
    }
    <svg
      viewBox="0 0 {@across.cells()} {@back.cells()}"
      preserveAspectRatio="none"
      role="img"
      aria-label="Map of spacings"
      on.pointerdown={
        @is_pressed = event.button == 0
        if @is_pressed { pick(event) }
      }
      on.pointermove={if @is_pressed { pick(event) }}
      on.pointerup={
        @is_pressed = false
        drafts.keep()
      }
      on.pointercancel={
        @is_pressed = false
        drafts.discard()
      }
    >
      // What fits is the same from anywhere, but the shades are for where the camera was.
      if searching.is_camera_moving {
        <path class="cells unjudged" d={cells(searching.survey.trials)}/>
      } else {
        for shade in @shades_used {
          shaded = searching.survey.trials.filter(trial => @scale.shade_of(trial) == shade)
          <path class="cells shade-{shade.name}" d={cells(shaded)}/>
        }
      }
      <path class="pin outer" d={dot(@pinned)}/>
      <path class="pin" d={dot(@pinned)}/>
    </svg>
    <div class="axis along">
      <span>"{@across.least}"</span>"step across"<span>"{@across.most}"</span>
    </div>
  </div>
  <p class="note legend">
    for shade in @shades_used {
      <span class="shade-{shade.name}">{@scale.label(shade)}</span>
    }
    <span>"Doesn't fit"</span>
  </p>
}

// The map's top row has the longest step back.
fn corner(spacing: Spacing) -> Text {
  "M {@across.cell_of(spacing.across)} {F64(@back.cells() - 1) - @back.cell_of(spacing.back)}"
}

fn cells(trials: [Trial]) -> Text {
  trials.map(trial => "{corner(trial.spacing)} h 1 v 1 h -1 z").join(" ")
}

// A line of no length with round ends stays a circle, however the map is stretched.
fn dot(spacing: Spacing) -> Text { "{corner(spacing)} m 0.5 0.5 h 0" }
