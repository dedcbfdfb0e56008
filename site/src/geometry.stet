// Rectangles on a board. Its left end and its far edge are at 0, and the grain runs from left to
// right. The claims see it as a grid of cells that are a tenth of a millimetre square, so a
// measure's `units` count cells.

pub const longest_board = 6000

// These are exact, and don't mix with the whole millimetres that boards and parts are given in.
pub type Mm = Decimal(1)
pub type SquareMm = Decimal(2)
pub type CubicMm = Decimal(2)

pub type Position = Mm where 0 <= it <= Mm(longest_board)

pub fn area_of(length: Mm, width: Mm) -> SquareMm { SquareMm.units(length.units * width.units) }

pub fn volume_of(area: SquareMm, thickness: Int) -> CubicMm {
  CubicMm.units(area.units * thickness)
}

// A rip runs lengthwise, with the grain. A crosscut runs crosswise.
pub table Direction | label: Str | first_label: Str {
  rip               | "Rip"      | "Lengthwise first"
  crosscut          | "Crosscut" | "Crosswise first"
}

pub fn Direction.other(self) -> Direction {
  if self is :rip { :crosscut } else { :rip }
}

// The cells from `from` up to, but not including, `to`. It's never empty.
pub data Span { from: Position, to: Position } where from < to

pub fn Span.size(self) -> Mm { @to - @from }

pub fn Span.has(self, cell: Int) -> Bool { @from.units <= cell < @to.units }

pub fn Span.contains(self, other: Span) -> Bool { @from <= other.from and other.to <= @to }

pub fn Span.overlaps(self, other: Span) -> Bool { @from < other.to and other.from < @to }

// The cells of this span that lie from `from` up to `to`, if there are any.
pub fn Span.between(self, from: Mm, to: Mm) -> Span? {
  claim every cell: Int {
    (result is some(span) and span.has(cell)) == (@has(cell) and from.units <= cell < to.units)
  }

  (start, end) = (max(@from, from), min(@to, to))
  if start < end { Span { from: start, to: end } } else { none }
}

// `along` goes with the grain, and `across` goes from the far edge to the near one.
pub data Rect { along: Span, across: Span }

pub fn Rect.at(x: Mm, y: Mm, length: Mm, width: Mm) -> Rect {
  Rect { along: Span { from: x, to: x + length }, across: Span { from: y, to: y + width } }
}

// The rules' claims are worded with the functions from here to `contains`, which the code uses too.
// So each has a claim that goes back to the corners or the cells, or one slip would change both
// sides alike.
pub fn Rect.length(self) -> Mm {
  claim @along.from + result == @along.to

  @along.size()
}

pub fn Rect.width(self) -> Mm {
  claim @across.from + result == @across.to

  @across.size()
}

pub fn Rect.area(self) -> SquareMm { area_of(@length(), @width()) }

// This stands apart from `area`, where it would slow every proof that adds up areas.
pub proof fn counts_each_cell(rect: Rect) {
  claim rect.area().units == range_list(rect.along.from.units, rect.along.to.units)
    .sum(x => range_list(rect.across.from.units, rect.across.to.units).count(y => rect.has(x, y)))
}

pub fn Rect.has(self, x: Int, y: Int) -> Bool {
  claim result
    == (@along.from.units <= x < @along.to.units and @across.from.units <= y < @across.to.units)

  @along.has(x) and @across.has(y)
}

pub fn Rect.contains(self, other: Rect) -> Bool {
  claim result == every x in other.along.from.units..other.along.to.units {
    every y in other.across.from.units..other.across.to.units { @has(x, y) }
  }

  @along.contains(other.along) and @across.contains(other.across)
}

// The side that a cut in this direction divides in two.
pub fn Rect.divided_by(self, direction: Direction) -> Span {
  if direction is :rip { @across } else { @along }
}

// The band of this rectangle that lies between two cuts in this direction.
pub fn Rect.band(self, direction: Direction, span: Span) -> Rect {
  if direction is :rip { Rect { ..self, across: span } } else { Rect { ..self, along: span } }
}

pub fn Rect.overlaps(self, other: Rect) -> Bool {
  @along.overlaps(other.along) and @across.overlaps(other.across)
}
