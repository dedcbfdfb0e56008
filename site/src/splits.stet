// Which of a board's wood counts as split, given how far a split runs on along the grain.
part of board

// A split goes through the board, so it counts whichever face it's painted on. Paint that's beyond
// the board's end isn't on it.
spec fn Board.is_painted_split_at(self, x: Int, y: Int) -> Bool {
  0 <= x < @length * cells_per_mm
    and (@flaw_at(:top, x, y) == some(:split) or @flaw_at(:underside, x, y) == some(:split))
}

// Whether a cell has a split painted on it, or one runs on into it along the grain.
pub spec fn Board.is_split_at(self, run_on: RunOn, x: Int, y: Int) -> Bool {
  any painted in x - run_on * cells_per_mm..=x + run_on * cells_per_mm {
    @is_painted_split_at(painted, y)
  }
}

pub fn Board.is_sound(self, rect: Rect, run_on: RunOn) -> Bool {
  claim result == every x in rect.along.from.units..rect.along.to.units {
    every y in rect.across.from.units..rect.across.to.units { not @is_split_at(run_on, x, y) }
  }

  // A split that's anywhere in this stretch would run on into the rectangle.
  along =
    @rect().along.between(rect.along.from - Mm(run_on), rect.along.to + Mm(run_on)) else return true
  @is_free_of(:split, :top, Rect { ..rect, along })
    and @is_free_of(:split, :underside, Rect { ..rect, along })
}

pub fn Board.is_painted_split(self, square: Square) -> Bool {
  @top.get(square) == some(:split) or @underside.get(square) == some(:split)
}

spec fn Board.has_splits(self, run_on: RunOn, splits: [List<Bool>]) -> Bool {
  splits.size == @width.ceil_div(square_size)
    and every row in 0..splits.size { @has_row_of_splits(run_on, row, splits[row]) }
}

spec fn Board.has_row_of_splits(self, run_on: RunOn, row: Int, splits: [Bool]) -> Bool {
  splits.size == @length.ceil_div(square_size) and every x in 0..@length * cells_per_mm {
    every y in row * cells_per_square..row * cells_per_square + cells_per_square {
      splits[x / cells_per_square] == @is_split_at(run_on, x, y)
    }
  }
}

// Says which of the board's squares count as split, by row and then by column.
pub fn Board.split_squares(self, run_on: RunOn) -> List<List<Bool>> {
  claim @has_splits(run_on, result)

  List.filled_by(@width.ceil_div(square_size), row => @splits_in_row(run_on, row))
}

fn Board.splits_in_row(self, run_on: RunOn, row: Row) -> List<Bool> {
  claim @has_row_of_splits(run_on, row, result)

  (columns, reach) = (@length.ceil_div(square_size), run_on / square_size)
  var splits = List.filled(columns, false)
  for column in 0..columns {
    invariant every it in 0..columns { splits[it] == @has_split_near(reach, row, it, column) }

    if not @is_painted_split(Square { column, row }) { continue }
    for near in max(column - reach, 0)..min(column + reach + 1, columns) { splits[near] = true }
  }

  prove every x in 0..@length * cells_per_mm {
    every y in row * cells_per_square..row * cells_per_square + cells_per_square {
      @has_split_near(reach, row, x / cells_per_square, columns) == @is_split_at(run_on, x, y)
    }
  } by {
    runs_on_by_squares(self, run_on, row, x, y)
  }

  splits
}

// Whether a split is painted within `reach` squares of this one, in the columns before `until`.
spec fn Board.has_split_near(self, reach: Int, row: Row, column: Int, until: Int) -> Bool {
  any it: Column {
    it < until
      and column - reach <= it <= column + reach
      and @is_painted_split(Square { column: it, row })
  }
}

// A split runs on by whole squares, so all of a square's cells are alike.
proof fn runs_on_by_squares(board: Board, run_on: RunOn, row: Row, x: Int, y: Int) {
  require 0 <= x < board.length * cells_per_mm
    and row * cells_per_square <= y < row * cells_per_square + cells_per_square
  claim board.has_split_near(
    run_on / square_size,
    row,
    x / cells_per_square,
    board.length.ceil_div(square_size),
  ) == board.is_split_at(run_on, x, y)

  prove every it: Column {
    nearest = max(it * cells_per_square, x - run_on * cells_per_mm)
    if it * square_size < board.length
        and (it - x / cells_per_square).abs() <= run_on / square_size
        and board.is_painted_split(Square { column: it, row }) {
      board.is_painted_split_at(nearest, y)
        and x - run_on * cells_per_mm <= nearest <= x + run_on * cells_per_mm
    }
  }
}
