// Fields for whole numbers. A bad entry is turned down, with a notice that says what would do.
import ../pressing
import ../rules/setup { Limits }
import ./entry { Entry }

// `name` is for screen readers and the notice, where the label alone wouldn't say enough.
pub view Field(
  label: Str,
  number: Int,
  limits: Limits,
  on.set: Int,
  unit: Str = "",
  name: Str? = none,
) {
  <label>
    {label}
    <span class="input">
      <NumberInput name={name else label} number={number} limits={limits} on.set={on.set(value)}/>
      if not unit.is_empty() { <span class="muted">{unit}</span> }
    </span>
  </label>
}

pub view NumberInput(name: Str, number: Int, limits: Limits, on.set: Int) {
  fn accept(entry: Str) {
    if entry.to_int() is some(entered) and limits.least <= entered <= limits.most {
      on.set(entered)
    } else {
      pressing.warn_afterward(
        "{name} has to be a whole number from {limits.least} to {limits.most}."
      )
    }
  }

  <Entry
    type="number"
    aria-label={name}
    min={limits.least}
    max={limits.most}
    text="{number}"
    on.enter={accept(value)}
  />
}
