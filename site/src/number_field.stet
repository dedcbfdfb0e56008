// Fields for a whole number and for tenths, which turn down anything else and say what they wanted.
import widgets/toasts
import ./geometry { Mm }
import ./words { mm }

pub view NumberField(label: Str, number: Int, least: Int, most: Int, on.enter: Int, step: Int = 1) {
  live kind = if step == 1 { "a whole number" } else { "a multiple of {step}" }

  <CheckedField
    label={label}
    text="{number}"
    read={typed => whole_number(typed, least, most, step: step)}
    wanted="{@kind} from {least} to {most}"
    inputmode="numeric"
    on.enter={on.enter(value)}
  />
}

// A whole number that may be left out.
pub view OptionalField(label: Str, number: Int?, least: Int, most: Int, on.enter: Int?) {
  <CheckedField
    label={label}
    text={if number is some(it) { "{it}" } else { "" }}
    read={typed => blank_or_whole_number(typed, least, most)}
    wanted="empty, or a whole number from {least} to {most}"
    inputmode="numeric"
    placeholder="any"
    on.enter={on.enter(value)}
  />
}

pub view TenthsField(label: Str, measure: Mm, least: Mm, most: Mm, on.enter: Mm) {
  <CheckedField
    label={label}
    text={mm(measure)}
    read={typed => tenths(typed, least, most)}
    wanted="a number from {mm(least)} to {mm(most)}, with at most one decimal place"
    inputmode="decimal"
    on.enter={on.enter(value)}
  />
}

// `read` returns none to refuse what's typed. The field then says what's wanted, and goes back to
// showing `text`.
view CheckedField<T: Copy + Owned>(
  label: Str,
  text: Str,
  read: fn(Str) -> T?,
  wanted: Str,
  on.enter: T,
  ...input,
) {
  fn enter(typed: Str) {
    if read(typed) is some(entered) {
      on.enter(entered)
    } else {
      toasts.show("{label} has to be {wanted}.", kind: :warning)
    }
  }

  <input class="number-field" aria-label={label} value={text} on.change={enter(value)} .../>
}

fn whole_number(typed: Str, least: Int, most: Int, step: Int = 1) -> Int? {
  number = try typed.trim().to_int()
  if least <= number <= most and number % step == 0 { number } else { none }
}

// A blank is taken, and gives `some(none)`.
fn blank_or_whole_number(typed: Str, least: Int, most: Int) -> Int?? {
  if typed.is_blank() { some(none) } else { some(some(try whole_number(typed, least, most))) }
}

// In many languages, a phone's keypad has a comma and no point.
fn tenths(typed: Str, least: Mm, most: Mm) -> Mm? {
  measure = try Mm.read(typed.trim().replace(",", "."))
  if least <= measure <= most { measure } else { none }
}
