// Fields for a whole number and for tenths, which turn down anything else and say what they wanted.
import widgets/toasts
import ./geometry { Mm }
import ./words { mm }

pub view NumberField(label: Str, number: Int, least: Int, most: Int, on.enter: Int, step: Int = 1) {
  fn enter(typed: Str) {
    if typed.trim().to_int() is some(entered) and least <= entered <= most and entered % step == 0 {
      on.enter(entered)
    } else {
      kind = if step == 1 { "a whole number" } else { "a multiple of {step}" }
      toasts.show("{label} has to be {kind} from {least} to {most}.", kind: :warning)
    }
  }

  <input
    class="number-field"
    aria-label={label}
    inputmode="numeric"
    value="{number}"
    on.change={enter(value)}
  />
}

// A whole number that may be left out.
pub view OptionalField(label: Str, number: Int?, least: Int, most: Int, on.enter: Int?) {
  fn enter(typed: Str) {
    if typed.is_blank() {
      on.enter(none)
    } else if typed.trim().to_int() is some(entered) and least <= entered <= most {
      on.enter(entered)
    } else {
      toasts.show(
        "{label} has to be empty, or a whole number from {least} to {most}.",
        kind: :warning,
      )
    }
  }

  <input
    class="number-field"
    aria-label={label}
    inputmode="numeric"
    placeholder="any"
    value={if number is some(it) { "{it}" } else { "" }}
    on.change={enter(value)}
  />
}

pub view TenthsField(label: Str, measure: Mm, least: Mm, most: Mm, on.enter: Mm) {
  fn enter(typed: Str) {
    // In many languages, a phone's keypad has a comma and no point.
    if Mm.read(typed.trim().replace(",", ".")) is some(entered) and least <= entered <= most {
      on.enter(entered)
    } else {
      toasts.show(
        "{label} has to be a number from {mm(least)} to {mm(most)}, with at most one decimal place.",
        kind: :warning,
      )
    }
  }

  <input
    class="number-field"
    aria-label={label}
    inputmode="decimal"
    value={mm(measure)}
    on.change={enter(value)}
  />
}
