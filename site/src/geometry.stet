// Rectangles on a board. A board is a grid of cells that are one millimetre square. Its left end
// and its far edge are at 0, and the grain runs from left to right.

pub const longest_board = 6000

pub type Mm = Int where 0 <= it <= longest_board

// A rip runs lengthwise, with the grain. A crosscut runs crosswise.
pub table Direction | label: Str | first_label: Str {
  rip               | "Rip"      | "Lengthwise first"
  crosscut          | "Crosscut" | "Crosswise first"
}

pub fn Direction.other(self) -> Direction {
  if self is :rip { :crosscut } else { :rip }
}

// The cells from `from` up to, but not including, `to`. It's never empty.
pub data Span { from: Mm, to: Mm } where from < to

pub fn Span.size(self) -> Int { @to - @from }

pub fn Span.has(self, cell: Int) -> Bool { @from <= cell < @to }

pub fn Span.contains(self, other: Span) -> Bool { @from <= other.from and other.to <= @to }

pub fn Span.overlaps(self, other: Span) -> Bool { @from < other.to and other.from < @to }

// The cells of this span that lie from `from` up to `to`, if there are any.
pub fn Span.between(self, from: Int, to: Int) -> Span? {
  claim every cell: Int {
    (result is some(span) and span.has(cell)) == (@has(cell) and from <= cell < to)
  }

  (start, end) = (max(@from, from), min(@to, to))
  if start < end { Span { from: start, to: end } } else { none }
}

// `along` goes with the grain, and `across` goes from the far edge to the near one.
pub data Rect { along: Span, across: Span }

pub fn Rect.at(x: Mm, y: Mm, length: Mm, width: Mm) -> Rect {
  Rect { along: Span { from: x, to: x + length }, across: Span { from: y, to: y + width } }
}

// The rules' claims are worded with the functions from here to `contains`, which the code uses too.
// So each has a claim that goes back to the corners or the cells, or one slip would change both
// sides alike.
pub fn Rect.length(self) -> Int {
  claim @along.from + result == @along.to

  @along.size()
}

pub fn Rect.width(self) -> Int {
  claim @across.from + result == @across.to

  @across.size()
}

pub fn Rect.cells(self) -> Int { @length() * @width() }

// This stands apart from `cells`, where it would slow every proof that adds up areas.
pub proof fn counts_each_cell(rect: Rect) {
  claim rect.cells() == range_list(rect.along.from, rect.along.to)
    .sum(x => range_list(rect.across.from, rect.across.to).count(y => rect.has(x, y)))
}

pub fn Rect.has(self, x: Int, y: Int) -> Bool {
  claim result == (@along.from <= x < @along.to and @across.from <= y < @across.to)

  @along.has(x) and @across.has(y)
}

pub fn Rect.contains(self, other: Rect) -> Bool {
  claim result == every x in other.along.from..other.along.to {
    every y in other.across.from..other.across.to { @has(x, y) }
  }

  @along.contains(other.along) and @across.contains(other.across)
}

// The side that a cut in this direction divides in two.
pub fn Rect.divided_by(self, direction: Direction) -> Span {
  if direction is :rip { @across } else { @along }
}

// The band of this rectangle that lies between two cuts in this direction.
pub fn Rect.band(self, direction: Direction, span: Span) -> Rect {
  if direction is :rip { Rect { ..self, across: span } } else { Rect { ..self, along: span } }
}

pub fn Rect.overlaps(self, other: Rect) -> Bool {
  @along.overlaps(other.along) and @across.overlaps(other.across)
}
