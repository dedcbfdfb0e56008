// How the page says things, wherever two views have to agree.
import ./geometry { Rect }

pub fn size_of(rect: Rect) -> Text { "{rect.length()} × {rect.width()}" }
