import ./board { Board, Face, Flaw, Square }

// Returns a board with a block of squares painted. The block is given in millimetres.
pub fn with_flaw(
  board: Board,
  face: Face,
  flaw: Flaw,
  x: Int,
  y: Int,
  length: Int = 10,
  width: Int = 10,
) -> Board {
  var painted = board
  edit flaws = if face is :top { painted.top } else { painted.underside }
  for column in x / 10..(x + length) / 10 {
    for row in y / 10..(y + width) / 10 { flaws[Square { column, row }] = flaw }
  }

  painted
}
