// The area of a board's split-free wood, and the proof that it counts just the right cells.
part of board

spec fn Board.split_free_cells_at(self, run_on: RunOn, x: Int, from_y: Int, to_y: Int) -> Int {
  range_list(from_y, to_y).count(y => not @is_split_at(run_on, x, y))
}

// How many of a rectangle's cells have no split on either face.
pub spec fn Board.split_free_cells(self, rect: Rect, run_on: RunOn) -> Int {
  range_list(rect.along.from.units, rect.along.to.units)
    .sum(x => @split_free_cells_at(run_on, x, rect.across.from.units, rect.across.to.units))
}

// The last column and the last row may hang over the board's edges.
pub fn Board.split_free_area(self, run_on: RunOn) -> SquareMm {
  claim result.units == @split_free_cells(@rect(), run_on)

  splits = @split_squares(run_on)
  var area = 0
  for column in 0..@length.ceil_div(square_size) {
    invariant SquareMm(area).units
      == range_list(0, min(column * cells_per_square, @length * cells_per_mm))
        .sum(x => @split_free_cells_at(run_on, x, 0, @width * cells_per_mm))

    length = min(square_size, @length - column * square_size)
    width = @split_free_width(run_on, splits, column)
    spec from_x = column * cells_per_square
    proof adds_a_column(self, run_on, from_x, length * cells_per_mm, width * cells_per_mm)
    area += length * width
  }

  SquareMm(area)
}

proof fn adds_a_column(board: Board, run_on: RunOn, from_x: Int, length: Int, cells: Int) {
  require from_x >= 0 and length >= 0
  require every x in from_x..from_x + length {
    board.split_free_cells_at(run_on, x, 0, board.width * cells_per_mm) == cells
  }

  claim range_list(0, from_x + length)
      .sum(x => board.split_free_cells_at(run_on, x, 0, board.width * cells_per_mm))
    == range_list(0, from_x)
        .sum(x => board.split_free_cells_at(run_on, x, 0, board.width * cells_per_mm))
      + length * cells

  if length > 0 { adds_a_column(board, run_on, from_x, length - 1, cells) }
}

// How many millimetres of the board's width have no split, in one column of squares.
fn Board.split_free_width(self, run_on: RunOn, splits: [List<Bool>], column: Column) -> Int {
  proved require @has_splits(run_on, splits) and column * square_size < @length

  spec from_x = column * cells_per_square
  spec to_x = min(from_x + cells_per_square, @length * cells_per_mm)
  claim every x in from_x..to_x {
    @split_free_cells_at(run_on, x, 0, @width * cells_per_mm) == result * cells_per_mm
  }

  var width = 0
  for row in 0..@width.ceil_div(square_size) {
    invariant every x in from_x..to_x {
      @split_free_cells_at(run_on, x, 0, min(row * cells_per_square, @width * cells_per_mm))
        == width * cells_per_mm
    }

    side = min(square_size, @width - row * square_size)
    is_split = splits[row][column]
    prove every x in from_x..to_x {
      @split_free_cells_at(run_on, x, 0, row * cells_per_square + side * cells_per_mm)
        == (width + if is_split { 0 } else { side }) * cells_per_mm
    } by {
      adds_a_square(self, run_on, x, row * cells_per_square, side * cells_per_mm, is_split)
    }

    if not is_split { width += side }
  }

  width
}

proof fn adds_a_square(
  board: Board,
  run_on: RunOn,
  x: Int,
  from_y: Int,
  side: Int,
  is_split: Bool,
) {
  require from_y >= 0 and side >= 0
  require every y in from_y..from_y + side { board.is_split_at(run_on, x, y) == is_split }
  claim board.split_free_cells_at(run_on, x, 0, from_y + side)
    == board.split_free_cells_at(run_on, x, 0, from_y) + if is_split { 0 } else { side }

  if side > 0 { adds_a_square(board, run_on, x, from_y, side - 1, is_split) }
}

pub proof fn counts_all_of_sound_wood(board: Board, rect: Rect, run_on: RunOn) {
  require board.is_sound(rect, run_on)
  claim board.split_free_cells(rect, run_on) == rect.area().units

  prove every x in rect.along.from.units..rect.along.to.units {
    board.split_free_cells_at(run_on, x, rect.across.from.units, rect.across.to.units)
      == rect.width().units
  }
}
