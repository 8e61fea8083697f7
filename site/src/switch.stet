// An on/off switch, with its label.

pub view Switch(label: Str, is_on: Bool, is_disabled: Bool = false, on.flip: Bool) {
  <label class="switch">
    <input
      type="checkbox"
      role="switch"
      checked={is_on}
      disabled={is_disabled}
      on.change={on.flip(checked)}
    />
    {label}
  </label>
}
