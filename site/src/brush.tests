const plank = Board { id: 1, length: 1000, width: 95 }

fn covered(stroke: Stroke) -> List<(Int, Int)> {
  var squares = List<(Int, Int)>()
  for square in stroke.squares { squares.push((square.column, square.row)) }
  squares
}

test "the underside is mirrored from edge to edge, and not from end to end" {
  expect spot_at(plank, :top, 0.255, 0.1) == Spot { column: 25, row: 0 }
  expect spot_at(plank, :underside, 0.255, 0.1) == Spot { column: 25, row: 8 }
}

test "a quick stroke leaves no gaps" {
  var stroke = Stroke(plank, :top, :split, :fine, Spot { column: 6, row: 2 })
  stroke.move_to(plank, Spot { column: 1, row: 0 })
  expect covered(stroke) == [(6, 2), (5, 2), (4, 1), (3, 1), (2, 0), (1, 0)]
}

test "the tips are round, and paint nothing that's off the board" {
  expect Tip.all.map(
    tip => Stroke(plank, :top, :knot, tip, Spot { column: 5, row: 5 }).squares.size
  ) == [1, 9, 21]
  corner = Stroke(plank, :top, :knot, :medium, Spot { column: 100, row: 9 })
  expect covered(corner) == [(99, 8), (99, 9)]
}

test "the eraser works on one face only" {
  var board = plank
  spot = Spot { column: 5, row: 5 }
  for face in Face.all { Stroke(plank, face, :split, :medium, spot).apply(edit board) }
  Stroke(plank, :underside, :eraser, :fine, spot).apply(edit board)
  expect (board.top.size, board.underside.size) == (9, 8)
}
