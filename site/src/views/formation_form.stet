// The formation's shape, and the limits that its spacing has to keep.
import ../rules/setup {
  Dancer, Setup, Shape, Spacing, curves, gaps, min_distances, rooms_for_error, roundings,
  row_counts, stage_sides,
}
import ../rules/shapes
import ../saving { change }
import ../session
import ./field { Field }
import ./frame { Frame }

pub view FormationForm() {
  live setup = session.shown_setup

  <div class="shapes" role="group" aria-label="Shape">
    for shape in Shape.all {
      <button class="plain" aria-pressed={shape == @setup.shape} on.click={choose(shape)}>
        <Sketch shape={shape}/>
        {shape.label}
      </button>
    }
  </div>
  <div class="fields">
    if @setup.shape.has_rows {
      <Field
        label="Number of rows"
        number={@setup.rows}
        limits={row_counts}
        on.set={change(it => it.rows = value)}
      />
    }
    if @setup.shape is :arc {
      <Field
        label="Curve"
        unit="°"
        number={@setup.curve}
        limits={curves}
        on.set={change(it => it.curve = value)}
      />
    }
  </div>
  <StageAndMarkFields setup={@setup}/>
}

// A spacing that was picked for one shape means little for another.
fn choose(shape: Shape) {
  if shape != session.shown_setup.shape {
    change(it => it = Setup { ..it, shape, own_spacing: none })
  }
}

view StageAndMarkFields(setup: Setup) {
  <div class="fields">
    <Field
      label="Stage width"
      unit="cm"
      number={setup.stage.width}
      limits={stage_sides}
      on.set={change(it => it.stage.width = value)}
    />
    <Field
      label="Stage depth"
      unit="cm"
      number={setup.stage.depth}
      limits={stage_sides}
      on.set={change(it => it.stage.depth = value)}
    />
    <Field
      label="Least distance apart"
      unit="cm"
      number={setup.min_distance}
      limits={min_distances}
      on.set={change(it => it.min_distance = value)}
    />
    if shapes.has_depth(setup) {
      <Field
        label="Least step back"
        unit="cm"
        number={setup.least_back}
        limits={gaps}
        on.set={change(it => it.least_back = value)}
      />
    }
    <Field
      label="Room for error"
      unit="cm"
      number={setup.room_for_error}
      limits={rooms_for_error}
      on.set={change(it => it.room_for_error = value)}
    />
    <label>
      "Round marks to"
      <select
        aria-label="Round marks to"
        value={setup.rounding}
        on.change={change(it => it.rounding = value)}
      >
        for choice in roundings { <option value="{choice}">"{choice} cm"</option> }
      </select>
    </label>
  </div>
  if setup.min_distance < setup.shoulders {
    <p class="note">"Marks stay {setup.shoulders} cm apart, so that shoulders don't collide."</p>
  }
}

// Seven dots, laid out by the same code as the real formation.
view Sketch(shape: Shape) {
  live dots = shapes.lay_out(sample(shape), Spacing { across: 100, back: 110 })
  live frame = Frame.around(@dots.map(dot => (dot.x, dot.y)), 1.5, 0.1)

  <svg viewBox={@frame.view_box()} aria-hidden="true">
    for at, dot in @dots key at {
      <circle cx={dot.x} cy={dot.y} r={@frame.width / 18.0}/>
    }
  </svg>
}

fn sample(shape: Shape) -> Setup {
  dancers = List.filled_by(7, id => Dancer { id, name: "", height: 170 })
  Setup { ..setup.example(), dancers, shape, rows: if shape is :arc { 1 } else { 2 }, curve: 150 }
}
