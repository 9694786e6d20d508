// A labeled switch, with a note under its label.

pub view Switch(label: Str, is_on: Bool, children: view(), on.flip: Bool) {
  <label class="control">
    <span><b>{label}</b><small>children()</small></span>
    <input
      type="checkbox"
      role="switch"
      aria-label={label}
      checked={is_on}
      on.change={on.flip(checked)}
    />
  </label>
}
