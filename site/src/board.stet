// A rough board, and the flaws that are painted on its two faces.
import json { Json }
import ./geometry { Mm, Rect, Span, SquareMm, longest_board }

pub const shortest_board = 100
pub const narrowest_board = 20
pub const widest_board = 600
pub const thinnest = 3
pub const thickest = 150
pub const usual_thickness = 25

// Flaws are painted in squares of this many millimetres.
pub const square_size = 10

// How many millimetres a split is taken to run on past its paint, each way along the grain.
pub const longest_run_on = 200
pub type RunOn = Int where 0 <= it <= longest_run_on and it % square_size == 0

pub type BoardLength = Int where shortest_board <= it <= longest_board
pub type BoardWidth = Int where narrowest_board <= it <= widest_board
pub type Thickness = Int where thinnest <= it <= thickest
pub type Column = Int where 0 <= it < longest_board / square_size
pub type Row = Int where 0 <= it < widest_board / square_size

pub table Face | label: Str {
  top          | "Top face"
  underside    | "Underside"
}

// These go from the mildest to the worst.
pub table Flaw | label: Str {
  sapwood      | "Sapwood"
  knot         | "Knot"
  split        | "Split"
}

// A square has the same place on both faces, as if the board were made of glass.
pub data Square { column: Column, row: Row }

pub Square is Json {
  column as "x"
  row as "y"
}

pub fn Square.at(column: Int, row: Int) -> Square? {
  Square { column: try Column.of(column), row: try Row.of(row) }
}

pub fn Square.rect(self) -> Rect {
  claim every x: Int {
    every y: Int {
      result.has(x, y) == (x >= 0 and y >= 0 and x / 100 == @column and y / 100 == @row)
    }
  }

  side = Mm(square_size)
  Rect.at(side * @column, side * @row, side, side)
}

pub type Flaws = Map<Square, Flaw>

// Paint that's beyond the board's edges is kept, so that a mistyped size loses none of it.
pub data Board {
  key id: Int,
  length: BoardLength,
  width: BoardWidth,
  thickness: Thickness = usual_thickness,
  top: Flaws = Map(),
  underside: Flaws = Map(),
}

pub Board is Json

pub fn Board.rect(self) -> Rect {
  claim every x: Int {
    every y: Int {
      result.has(x, y) == (0 <= x < @length * 10 and 0 <= y < @width * 10)
    }
  }

  Rect.at(0, 0, Mm(@length), Mm(@width))
}

pub fn Face.other(self) -> Face {
  if self is :top { :underside } else { :top }
}

pub fn Board.flaws(self, face: Face) -> read Flaws {
  if face is :top { @top } else { @underside }
}

// What's painted on one of the board's cells. The claims judge `flaws` by this, so it mustn't call
// that.
pub spec fn Board.flaw_at(self, face: Face, x: Int, y: Int) -> Flaw? {
  column = try Column.of(x / Mm(square_size).units)
  row = try Row.of(y / Mm(square_size).units)
  match face {
    :top => @top.get(Square { column, row })
    :underside => @underside.get(Square { column, row })
  }
}

// Paints a square. A milder flaw never covers a worse one, or a sweep of sapwood along an edge
// would wipe out the split that it crossed.
pub fn paint(edit flaws: Flaws, square: Square, flaw: Flaw) {
  claim flaws.get(square) is some(now) and Int(now) >= Int(flaw)
  claim every painted, before in old flaws {
    flaws.get(painted) is some(now) and Int(now) >= Int(before)
  }

  claim every painted, before in old flaws {
    if before is :split { flaws.get(painted) == some(:split) }
  }

  claim every other: Square {
    other == square or flaws.get(other) == (old flaws).get(other)
  }

  if flaws.get(square) is some(before) and Int(before) >= Int(flaw) { return }
  flaws[square] = flaw
}

// Whether one face of this rectangle is free of flaws that are as bad as `mildest`.
fn Board.is_free_of(self, mildest: Flaw, face: Face, rect: Rect) -> Bool {
  claim result == every x in rect.along.from.units..rect.along.to.units {
    every y in rect.across.from.units..rect.across.to.units {
      if @flaw_at(face, x, y) is some(flaw) { Int(flaw) < Int(mildest) }
    }
  }

  for square, flaw in @flaws(face) {
    if Int(flaw) >= Int(mildest) and square.rect().overlaps(rect) {
      // This is a cell that the two have in common.
      spec x = max(square.rect().along.from, rect.along.from).units
      spec y = max(square.rect().across.from, rect.across.from).units
      prove rect.has(x, y) and @flaw_at(face, x, y) == some(flaw)
      return false
    }
  }

  true
}

// A split goes through the board, so it counts whichever face it's painted on. Paint that's beyond
// the board's end isn't on it.
spec fn Board.is_painted_split_at(self, x: Int, y: Int) -> Bool {
  0 <= x < @length * 10
    and (@flaw_at(:top, x, y) == some(:split) or @flaw_at(:underside, x, y) == some(:split))
}

// Whether a cell has a split painted on it, or one runs on into it along the grain.
pub spec fn Board.is_split_at(self, run_on: RunOn, x: Int, y: Int) -> Bool {
  any painted in x - run_on * 10..=x + run_on * 10 { @is_painted_split_at(painted, y) }
}

pub fn Board.is_sound(self, rect: Rect, run_on: RunOn) -> Bool {
  claim result == every x in rect.along.from.units..rect.along.to.units {
    every y in rect.across.from.units..rect.across.to.units { not @is_split_at(run_on, x, y) }
  }

  // A split that's anywhere in this stretch would run on into the rectangle.
  along =
    @rect().along.between(rect.along.from - Mm(run_on), rect.along.to + Mm(run_on)) else return true
  @is_free_of(:split, :top, Rect { ..rect, along })
    and @is_free_of(:split, :underside, Rect { ..rect, along })
}

pub fn Board.is_painted_split(self, square: Square) -> Bool {
  @top.get(square) == some(:split) or @underside.get(square) == some(:split)
}

spec fn Board.has_splits(self, run_on: RunOn, splits: [List<Bool>]) -> Bool {
  splits.size == @width.ceil_div(square_size)
    and every row in 0..splits.size { @has_row_of_splits(run_on, row, splits[row]) }
}

spec fn Board.has_row_of_splits(self, run_on: RunOn, row: Int, splits: [Bool]) -> Bool {
  splits.size == @length.ceil_div(square_size) and every x in 0..@length * 10 {
    every y in row * 100..row * 100 + 100 { splits[x / 100] == @is_split_at(run_on, x, y) }
  }
}

// Says which of the board's squares count as split, by row and then by column.
pub fn Board.split_squares(self, run_on: RunOn) -> List<List<Bool>> {
  claim @has_splits(run_on, result)

  List.filled_by(@width.ceil_div(square_size), row => @splits_in_row(run_on, row))
}

fn Board.splits_in_row(self, run_on: RunOn, row: Row) -> List<Bool> {
  claim @has_row_of_splits(run_on, row, result)

  (columns, reach) = (@length.ceil_div(square_size), run_on / square_size)
  var splits = List.filled(columns, false)
  for column in 0..columns {
    invariant every it in 0..columns { splits[it] == @has_split_near(reach, row, it, column) }

    if not @is_painted_split(Square { column, row }) { continue }
    for near in max(column - reach, 0)..min(column + reach + 1, columns) { splits[near] = true }
  }

  prove every x in 0..@length * 10 {
    every y in row * 100..row * 100 + 100 {
      @has_split_near(reach, row, x / 100, columns) == @is_split_at(run_on, x, y)
    }
  } by {
    runs_on_by_squares(self, run_on, row, x, y)
  }

  splits
}

// Whether a split is painted within `reach` squares of this one, in the columns before `until`.
spec fn Board.has_split_near(self, reach: Int, row: Row, column: Int, until: Int) -> Bool {
  any it: Column {
    it < until
      and column - reach <= it <= column + reach
      and @is_painted_split(Square { column: it, row })
  }
}

// A split runs on by whole squares, so all of a square's cells are alike.
proof fn runs_on_by_squares(board: Board, run_on: RunOn, row: Row, x: Int, y: Int) {
  require 0 <= x < board.length * 10 and row * 100 <= y < row * 100 + 100
  claim board.has_split_near(run_on / square_size, row, x / 100, board.length.ceil_div(square_size))
    == board.is_split_at(run_on, x, y)

  prove every it: Column {
    nearest = max(it * 100, x - run_on * 10)
    if it * 10 < board.length
        and (it - x / 100).abs() <= run_on / square_size
        and board.is_painted_split(Square { column: it, row }) {
      board.is_painted_split_at(nearest, y) and x - run_on * 10 <= nearest <= x + run_on * 10
    }
  }
}

spec fn Board.split_free_cells_at(self, run_on: RunOn, x: Int, from_y: Int, to_y: Int) -> Int {
  range_list(from_y, to_y).count(y => not @is_split_at(run_on, x, y))
}

// How many of a rectangle's cells have no split on either face.
pub spec fn Board.split_free_cells(self, rect: Rect, run_on: RunOn) -> Int {
  range_list(rect.along.from.units, rect.along.to.units)
    .sum(x => @split_free_cells_at(run_on, x, rect.across.from.units, rect.across.to.units))
}

// The last column and the last row may hang over the board's edges.
pub fn Board.split_free_area(self, run_on: RunOn) -> SquareMm {
  claim result.units == @split_free_cells(@rect(), run_on)

  splits = @split_squares(run_on)
  var area = 0
  for column in 0..@length.ceil_div(square_size) {
    invariant area * 100 == range_list(0, min(column * 100, @length * 10))
      .sum(x => @split_free_cells_at(run_on, x, 0, @width * 10))

    length = min(square_size, @length - column * square_size)
    width = @split_free_width(run_on, splits, column)
    proof adds_a_column(self, run_on, column * 100, length * 10, width * 10)
    area += length * width
  }

  SquareMm(area)
}

proof fn adds_a_column(board: Board, run_on: RunOn, from_x: Int, length: Int, cells: Int) {
  require from_x >= 0 and length >= 0
  require every x in from_x..from_x + length {
    board.split_free_cells_at(run_on, x, 0, board.width * 10) == cells
  }

  claim range_list(0, from_x + length)
      .sum(x => board.split_free_cells_at(run_on, x, 0, board.width * 10))
    == range_list(0, from_x).sum(x => board.split_free_cells_at(run_on, x, 0, board.width * 10))
      + length * cells

  if length > 0 { adds_a_column(board, run_on, from_x, length - 1, cells) }
}

fn Board.split_free_width(self, run_on: RunOn, splits: [List<Bool>], column: Column) -> Int {
  proved require @has_splits(run_on, splits) and column * square_size < @length
  claim every x in column * 100..min(column * 100 + 100, @length * 10) {
    @split_free_cells_at(run_on, x, 0, @width * 10) == result * 10
  }

  var width = 0
  for row in 0..@width.ceil_div(square_size) {
    invariant every x in column * 100..min(column * 100 + 100, @length * 10) {
      @split_free_cells_at(run_on, x, 0, min(row * 100, @width * 10)) == width * 10
    }

    side = min(square_size, @width - row * square_size)
    is_split = splits[row][column]
    prove every x in column * 100..min(column * 100 + 100, @length * 10) {
      @split_free_cells_at(run_on, x, 0, row * 100 + side * 10)
        == (width + if is_split { 0 } else { side }) * 10
    } by {
      adds_a_square(self, run_on, x, row * 100, side * 10, is_split)
    }

    if not is_split { width += side }
  }

  width
}

proof fn adds_a_square(
  board: Board,
  run_on: RunOn,
  x: Int,
  from_y: Int,
  side: Int,
  is_split: Bool,
) {
  require from_y >= 0 and side >= 0
  require every y in from_y..from_y + side { board.is_split_at(run_on, x, y) == is_split }
  claim board.split_free_cells_at(run_on, x, 0, from_y + side)
    == board.split_free_cells_at(run_on, x, 0, from_y) + if is_split { 0 } else { side }

  if side > 0 { adds_a_square(board, run_on, x, from_y, side - 1, is_split) }
}

pub proof fn counts_all_of_sound_wood(board: Board, rect: Rect, run_on: RunOn) {
  require board.is_sound(rect, run_on)
  claim board.split_free_cells(rect, run_on) == rect.area().units

  prove every x in rect.along.from.units..rect.along.to.units {
    board.split_free_cells_at(run_on, x, rect.across.from.units, rect.across.to.units)
      == rect.width().units
  }
}

pub fn Board.is_clear(self, face: Face, rect: Rect) -> Bool {
  claim result == every x in rect.along.from.units..rect.along.to.units {
    every y in rect.across.from.units..rect.across.to.units { @flaw_at(face, x, y) is none }
  }

  @is_free_of(:sapwood, face, rect)
}
