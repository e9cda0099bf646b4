// Fields for whole numbers. A bad entry is turned down, with a notice that says what would do.
import widgets/toasts
import ../rules/setup { Limits }
import ../session
import ./entry { Entry }

// `name` is for screen readers and the notice, where the label alone wouldn't say enough.
pub view Field(
  label: Str,
  number: Int,
  limits: Limits,
  on.set: Int,
  unit: Str = "",
  name: Str? = none,
) {
  <label>
    {label}
    <span class="input">
      <NumberInput name={name else label} number={number} limits={limits} on.set={on.set(value)}/>
      if not unit.is_empty() { <span class="muted">{unit}</span> }
    </span>
  </label>
}

// The notice waits for the end of a press, since it might come up under it.
action turn_down(reason: Text) {
  overlap if running

  await until not session.is_held
  toasts.show(reason, kind: :warning)
}

pub view NumberInput(name: Str, number: Int, limits: Limits, on.set: Int) {
  fn accept(entry: Str) {
    if entry.to_int() is some(entered) and limits.least <= entered <= limits.most {
      on.set(entered)
    } else {
      turn_down("{name} has to be a whole number from {limits.least} to {limits.most}.")
    }
  }

  <Entry
    type="number"
    aria-label={name}
    min={limits.least}
    max={limits.most}
    text="{number}"
    on.enter={accept(value)}
  />
}
