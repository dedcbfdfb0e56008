// A field for a whole number, which turns down anything else and says what it wanted.
import widgets/toasts

pub view NumberField(label: Str, number: Int, least: Int, most: Int, on.enter: Int) {
  fn enter(typed: Str) {
    if typed.trim().to_int() is some(entered) and least <= entered <= most {
      on.enter(entered)
    } else {
      toasts.show("{label} has to be a whole number from {least} to {most}.", kind: :warning)
    }
  }

  <input
    class="number-field"
    aria-label={label}
    inputmode="numeric"
    value="{number}"
    on.change={enter(value)}
  />
}
