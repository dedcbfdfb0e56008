// How the page says things, wherever two views have to agree.
import ./geometry { Mm, Rect, SquareMm }
import ./job { Allowances, Part }

// A measure shows its tenth only if it has one.
pub fn mm(measure: Mm) -> Text { measure.text().without_trailing_zeros() }

pub fn square_mm(area: SquareMm) -> Text { area.text().without_trailing_zeros().with_commas() }

pub fn size_of(rect: Rect) -> Text { "{mm(rect.length())} × {mm(rect.width())}" }

pub fn finished_size_of(part: Part) -> Text {
  size = "{part.length} × {part.width}"
  if part.thickness is some(thickness) { "{size} × {thickness}" } else { size }
}

pub fn blank_size_of(part: Part, allowances: Allowances) -> Text {
  (length, width) = allowances.blank_of(part)
  "{mm(length)} × {mm(width)}"
}

pub fn percent(part: SquareMm, whole: SquareMm) -> Text {
  "{(F64(part) * 100.0 / F64(whole)).to_fixed(1)}%"
}
