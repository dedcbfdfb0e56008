// Turns a piece of one board into a board of its own.
import ./board {
  Board, Column, Face, Flaw, Flaws, Row, Square, cells_per_mm, cells_per_square, narrowest_board,
  paint, shortest_board, square_size, widest_board,
}
import ./geometry { Mm, Rect, Span }

pub fn can_be_a_board(piece: Rect) -> Bool {
  piece.length() >= Mm(shortest_board) and piece.width() >= Mm(narrowest_board)
}

// Each flaw that's on the new board's wood is still there, in the same place, or a worse one is.
spec fn loses_no_flaw(board: Board, piece: Rect, made: Board, face: Face) -> Bool {
  every x in 0..made.length * cells_per_mm {
    every y in 0..made.width * cells_per_mm {
      if board.flaw_at(face, piece.along.from.units + x, piece.across.from.units + y)
          is some(flaw) {
        made.flaw_at(face, x, y) is some(now) and Int(now) >= Int(flaw)
      }
    }
  }
}

// Each painted square has a cell that's on the new board, and that had just that flaw in the old.
spec fn adds_no_flaw(board: Board, piece: Rect, made: Board, face: Face) -> Bool {
  every square, flaw in made.flaws(face) { has_a_cell_with(board, piece, made, face, square, flaw) }
}

spec fn has_a_cell_with(
  board: Board,
  piece: Rect,
  made: Board,
  face: Face,
  square: Square,
  flaw: Flaw,
) -> Bool {
  any x in piece.along.from.units..piece.along.from.units + made.length * cells_per_mm {
    any y in piece.across.from.units..piece.across.from.units + made.width * cells_per_mm {
      (x - piece.along.from.units) / cells_per_square == square.column
        and (y - piece.across.from.units) / cells_per_square == square.row
        and board.flaw_at(face, x, y) == some(flaw)
    }
  }
}

// Whether `made` is this piece of the board, whatever its number.
pub spec fn is_made_from(board: Board, piece: Rect, made: Board) -> Bool {
  opaque

  made.thickness == board.thickness
    and made.length == piece.length().units / cells_per_mm
    and made.width == piece.width().units / cells_per_mm
    and if piece == board.rect() {
      made.top == board.top and made.underside == board.underside
    } else {
      every face: Face {
        loses_no_flaw(board, piece, made, face) and adds_no_flaw(board, piece, made, face)
      }
    }
}

// The piece lies as it did in the board, and loses any tenths at its right end and its near edge.
pub fn board_from(board: Board, piece: Rect, id: Int) -> Board {
  require board.rect().contains(piece) and can_be_a_board(piece)
  claim result.id == id and is_made_from(board, piece, result)

  if piece == board.rect() { return Board { ..board, id } }
  (length, width) = (piece.length().to_int(:down), piece.width().to_int(:down))
  kept = Rect.at(piece.along.from, piece.across.from, Mm(length), Mm(width))
  made = Board {
    id,
    length,
    width,
    thickness: board.thickness,
    top: flaws_in(board.top, kept),
    underside: flaws_in(board.underside, kept),
  }

  prove every face: Face { adds_no_flaw(board, piece, made, face) } by {
    prove every square, flaw in made.flaws(face) {
      has_a_cell_with(board, piece, made, face, square, flaw)
    } by {
      finds_a_cell(board, piece, made, face, kept, square, flaw)
    }
  }

  made
}

proof fn finds_a_cell(
  board: Board,
  piece: Rect,
  made: Board,
  face: Face,
  kept: Rect,
  square: Square,
  flaw: Flaw,
) {
  require kept.along.from == piece.along.from and kept.length() == Mm(made.length)
  require kept.across.from == piece.across.from and kept.width() == Mm(made.width)
  require any it, before in board.flaws(face) { before == flaw and lies_on(it, kept, square) }
  claim has_a_cell_with(board, piece, made, face, square, flaw)

  prove every it, before in board.flaws(face) {
    x = max(square.column * cells_per_square, it.column * cells_per_square - piece.along.from.units)
    y = max(square.row * cells_per_square, it.row * cells_per_square - piece.across.from.units)
    if lies_on(it, kept, square) {
      0 <= x < made.length * cells_per_mm
        and 0 <= y < made.width * cells_per_mm
        and x / cells_per_square == square.column
        and y / cells_per_square == square.row
        and board.flaw_at(face, piece.along.from.units + x, piece.across.from.units + y)
          == some(before)
    }
  }
}

// Nothing beside a clear piece gives its board any paint. Only a whole board can bring some, and
// that's beyond its edges.
pub proof fn stays_clear(board: Board, piece: Rect, made: Board, face: Face) {
  require is_made_from(board, piece, made) and board.is_clear(face, piece)
  claim made.is_clear(face, made.rect())
  claim piece == board.rect() or made.flaws(face).is_empty()
}

// Whether some of the wood is both in an old square, and in a new one that's counted from its
// corner.
spec fn lies_on(old_square: Square, wood: Rect, new_square: Square) -> Bool {
  meets(old_square.column, wood.along, new_square.column)
    and meets(old_square.row, wood.across, new_square.row)
}

spec fn meets(old_place: Int, side: Span, new_place: Int) -> Bool {
  (old_from, new_from) =
    (old_place * cells_per_square, side.from.units + new_place * cells_per_square)
  max(old_from, new_from) < min(min(old_from, new_from) + cells_per_square, side.to.units)
}

// The paint that's on this wood, in squares that start at its corner. They seldom line up with the
// old ones, so a flaw goes on every square that has any of it.
fn flaws_in(flaws: Flaws, wood: Rect) -> Flaws {
  require wood.width() <= Mm(widest_board)
  claim every square, flaw in flaws {
    every it: Square {
      if lies_on(square, wood, it) { result.get(it) is some(now) and Int(now) >= Int(flaw) }
    }
  }

  claim every it, flaw in result {
    any square, before in flaws { before == flaw and lies_on(square, wood, it) }
  }

  var moved: Flaws = Map()
  for square, flaw in flaws {
    columns = squares_under(square.rect().along, wood.along) else continue
    rows = squares_under(square.rect().across, wood.across) else continue
    prove every it: Square {
      lies_on(square, wood, it)
        == (columns.0 <= it.column <= columns.1 and rows.0 <= it.row <= rows.1)
    }

    paint_block(edit moved, columns, rows, flaw)
  }

  moved
}

spec fn worse_of(before: Flaw?, flaw: Flaw) -> Flaw? {
  if before is some(it) and Int(it) >= Int(flaw) { before } else { flaw }
}

fn paint_block(edit flaws: Flaws, columns: (Column, Column), rows: (Row, Row), flaw: Flaw) {
  claim every it: Square {
    is_inside = columns.0 <= it.column <= columns.1 and rows.0 <= it.row <= rows.1
    flaws.get(it)
      == if is_inside { worse_of((old flaws).get(it), flaw) } else { (old flaws).get(it) }
  }

  spec dry = flaws
  for column in columns.0..=columns.1 {
    invariant every it: Square {
      is_done = columns.0 <= it.column < column and rows.0 <= it.row <= rows.1
      flaws.get(it) == if is_done { worse_of(dry.get(it), flaw) } else { dry.get(it) }
    }

    spec before = flaws
    for row in rows.0..=rows.1 {
      invariant every it: Square {
        is_done = it.column == column and rows.0 <= it.row < row
        flaws.get(it) == if is_done { worse_of(before.get(it), flaw) } else { before.get(it) }
      }

      paint(edit flaws, Square { column, row }, flaw)
    }
  }
}

// The first and the last of a side's squares that this stretch lies on, if it's on the side at all.
fn squares_under(stretch: Span, side: Span) -> (Int, Int)? {
  shared = try stretch.between(side.from, side.to)
  (first_cell, last_cell) = ((shared.from - side.from).units, (shared.to - side.from).units - 1)
  square_side = Mm(square_size)
  (first_cell / square_side.units, last_cell / square_side.units)
}
