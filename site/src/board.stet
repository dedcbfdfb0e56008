// A rough board, and the flaws that are painted on its two faces. The module's two other parts say
// how far a split runs on, and how much wood that leaves.
import json { Json }
import ./geometry { Mm, Rect, Span, SquareMm, longest_board }

part splits, split_free

pub const shortest_board = 100
pub const narrowest_board = 20
pub const widest_board = 600
pub const thinnest = 3
pub const thickest = 150
pub const usual_thickness = 25

// Flaws are painted in squares of this many millimetres.
pub const square_size = 10

// The claims count in cells, and this many lie along a millimetre and along a square's side.
// They're bare numbers so that the claims don't depend on `Mm` or `square_size`, by which the code
// converts. So use them only in claims and proofs.
pub const cells_per_mm = 10
pub const cells_per_square = 100

// How many millimetres a split is taken to run on past its paint, each way along the grain.
pub const longest_run_on = 200
pub type RunOn = Int where 0 <= it <= longest_run_on and it % square_size == 0

pub type BoardLength = Int where shortest_board <= it <= longest_board
pub type BoardWidth = Int where narrowest_board <= it <= widest_board
pub type Thickness = Int where thinnest <= it <= thickest
pub type Column = Int where 0 <= it < longest_board / square_size
pub type Row = Int where 0 <= it < widest_board / square_size

pub table Face | label: Str {
  top          | "Top face"
  underside    | "Underside"
}

// These go from the mildest to the worst.
pub table Flaw | label: Str {
  sapwood      | "Sapwood"
  knot         | "Knot"
  split        | "Split"
}

// A square has the same place on both faces, as if the board were made of glass.
pub data Square { column: Column, row: Row }

pub Square is Json {
  column as "x"
  row as "y"
}

pub fn Square.at(column: Int, row: Int) -> Square? {
  Square { column: try Column.of(column), row: try Row.of(row) }
}

pub fn Square.rect(self) -> Rect {
  claim every x: Int {
    every y: Int {
      result.has(x, y)
        == (x >= 0 and y >= 0 and x / cells_per_square == @column and y / cells_per_square == @row)
    }
  }

  side = Mm(square_size)
  Rect.at(side * @column, side * @row, side, side)
}

pub type Flaws = Map<Square, Flaw>

// Paint that's beyond the board's edges is kept, so that a mistyped size loses none of it.
pub data Board {
  key id: Int,
  length: BoardLength,
  width: BoardWidth,
  thickness: Thickness = usual_thickness,
  top: Flaws = Map(),
  underside: Flaws = Map(),
}

pub Board is Json

pub fn Board.rect(self) -> Rect {
  claim every x: Int {
    every y: Int {
      result.has(x, y) == (0 <= x < @length * cells_per_mm and 0 <= y < @width * cells_per_mm)
    }
  }

  Rect.at(0, 0, Mm(@length), Mm(@width))
}

pub fn Face.other(self) -> Face {
  if self is :top { :underside } else { :top }
}

pub fn Board.flaws(self, face: Face) -> read Flaws {
  if face is :top { @top } else { @underside }
}

// What's painted on one of the board's cells. The claims judge `flaws` by this, so it mustn't call
// that.
pub spec fn Board.flaw_at(self, face: Face, x: Int, y: Int) -> Flaw? {
  column = try Column.of(x / cells_per_square)
  row = try Row.of(y / cells_per_square)
  match face {
    :top => @top.get(Square { column, row })
    :underside => @underside.get(Square { column, row })
  }
}

// Paints a square. A milder flaw never covers a worse one, or a sweep of sapwood along an edge
// would wipe out the split that it crossed.
pub fn paint(edit flaws: Flaws, square: Square, flaw: Flaw) {
  claim flaws.get(square) is some(now) and Int(now) >= Int(flaw)
  claim every painted, before in old flaws {
    flaws.get(painted) is some(now) and Int(now) >= Int(before)
  }

  claim every painted, before in old flaws {
    if before is :split { flaws.get(painted) == some(:split) }
  }

  claim every other: Square {
    other == square or flaws.get(other) == (old flaws).get(other)
  }

  if flaws.get(square) is some(before) and Int(before) >= Int(flaw) { return }
  flaws[square] = flaw
}

// Whether one face of this rectangle is free of flaws that are as bad as `mildest`.
fn Board.is_free_of(self, mildest: Flaw, face: Face, rect: Rect) -> Bool {
  claim result == every x in rect.along.from.units..rect.along.to.units {
    every y in rect.across.from.units..rect.across.to.units {
      if @flaw_at(face, x, y) is some(flaw) { Int(flaw) < Int(mildest) }
    }
  }

  for square, flaw in @flaws(face) {
    if Int(flaw) >= Int(mildest) and square.rect().overlaps(rect) {
      // This is a cell that the two have in common.
      spec x = max(square.rect().along.from, rect.along.from).units
      spec y = max(square.rect().across.from, rect.across.from).units
      prove rect.has(x, y) and @flaw_at(face, x, y) == some(flaw)
      return false
    }
  }

  true
}

// Whether one face of this rectangle has no paint at all.
pub fn Board.is_clear(self, face: Face, rect: Rect) -> Bool {
  claim result == every x in rect.along.from.units..rect.along.to.units {
    every y in rect.across.from.units..rect.across.to.units { @flaw_at(face, x, y) is none }
  }

  @is_free_of(:sapwood, face, rect)
}
