// Turns a piece of one board into a board of its own.
import ./board { Board, Flaws, Square, narrowest_board, paint, shortest_board, square_size }
import ./geometry { Mm, Rect, Span }

pub fn can_be_a_board(piece: Rect) -> Bool {
  piece.length() >= Mm(shortest_board) and piece.width() >= Mm(narrowest_board)
}

// The piece lies as it did in the board, and loses any tenths at its right end and its near edge.
pub fn board_from(board: Board, piece: Rect, id: Int) -> Board {
  require board.rect().contains(piece) and can_be_a_board(piece)

  if piece == board.rect() { return Board { ..board, id } }
  (length, width) = (piece.length().to_int(:down), piece.width().to_int(:down))
  kept = Rect.at(piece.along.from, piece.across.from, Mm(length), Mm(width))
  Board {
    id,
    length,
    width,
    thickness: board.thickness,
    top: flaws_in(board.top, kept),
    underside: flaws_in(board.underside, kept),
  }
}

// The paint that's on this wood, in squares that start at its corner. They seldom line up with the
// old ones, so a flaw goes on every square that has any of it.
fn flaws_in(flaws: Flaws, wood: Rect) -> Flaws {
  var moved: Flaws = Map()
  for square, flaw in flaws {
    (left, right) = squares_under(square.rect().along, wood.along) else continue
    (far, near) = squares_under(square.rect().across, wood.across) else continue
    for column in left..=right {
      for row in far..=near { paint(edit moved, Square { column, row }, flaw) }
    }
  }

  moved
}

// The first and the last of a side's squares that this stretch lies on, if it's on the side at all.
fn squares_under(stretch: Span, side: Span) -> (Int, Int)? {
  shared = try stretch.between(side.from, side.to)
  cells = Mm(square_size).units
  ((shared.from - side.from).units / cells, ((shared.to - side.from).units - 1) / cells)
}
