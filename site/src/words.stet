// How the page says things, wherever two views have to agree.
import ./geometry { Rect }

pub fn size_of(rect: Rect) -> Text { "{rect.length()} × {rect.width()}" }

pub fn percent(part: Int, whole: Int) -> Text { "{(F64(part) * 100.0 / F64(whole)).to_fixed(1)}%" }
