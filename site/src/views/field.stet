// A labeled box round an <input>, with its unit. The input's own type turns down a bad entry.
pub view Field(label: Str, children: view(), unit: Str = "", hint: Str = "") {
  <label>
    {label}
    <span class="input">
      children()
      if not unit.is_empty() { <span class="muted" aria-hidden="true">{unit}</span> }
    </span>
    if not hint.is_empty() { <small>{hint}</small> }
  </label>
}
