fn knots_at(squares: [(Int, Int)]) -> Flaws {
  Map.of(squares, ((column, row)) => (Square { column, row }, Flaw.knot))
}

test "one square is drawn as a round spot in its own place" {
  found = outlines(knots_at([(3, 1)]), :knot)
  expect path_of(found)
    == "M30 15Q30 10 35 10L35 10Q40 10 40 15L40 15Q40 20 35 20L35 20Q30 20 30 15"
  expect found[0].eye() == some(Eye { x: 35.0, y: 15.0, half_length: 5.0, half_width: 5.0 })
}

test "squares that touch share an outline, and other flaws have none" {
  flaws = knots_at([(0, 0), (1, 0), (5, 5)])
  expect outlines(flaws, :knot).map(outline => outline.corners.size) == [6, 4]
  expect outlines(flaws, :split).is_empty()
}

test "the outlines enclose just the squares that are painted" (squares: List<(u8, u8)>) {
  flaws = knots_at(squares.map(((x, y)) => (Int(x) % 5, Int(y) % 5)))
  var area = 0
  for outline in outlines(flaws, :knot) {
    for i, corner in outline.corners {
      area += corner.column * (outline.corners[(i + 1) % outline.corners.size].row - corner.row)
    }
  }

  expect area == flaws.size
}

test "a split's run-on is drawn up to the board's ends, and never over a painted split" {
  splits = Map.of([1, 4, 9], column => (Square { column, row: 1 }, Flaw.split))
  board = Board { id: 1, length: 100, width: 30, underside: splits }
  expect run_on_path(board, 20) == "M0 10H10v10H0zM20 10H40v10H20zM50 10H90v10H50z"
}
