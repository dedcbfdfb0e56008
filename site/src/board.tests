const square = Square { column: 10, row: 5 }

fn board_with(face: Face, flaw: Flaw) -> Board {
  flaws = Map.of([square], it => (it, flaw))
  plain = Board { id: 1, length: 500, width: 100 }
  if face is :top { Board { ..plain, top: flaws } } else { Board { ..plain, underside: flaws } }
}

test "a knot spoils only the face that it's on" {
  board = board_with(:underside, :knot)
  expect board.is_clear(:top, board.rect())
  expect not board.is_clear(:underside, board.rect())
  expect board.is_sound(board.rect())
}

test "a split on either face makes the wood unsound" (face: Face) {
  board = board_with(face, :split)
  expect not board.is_sound(board.rect())
}

test "wood may touch a flaw's square, but not take one cell of it" {
  board = board_with(:top, :sapwood)
  expect board.is_clear(:top, Rect.at(0, 0, 100, 100))
  expect board.is_clear(:top, Rect.at(110, 0, 100, 100))
  expect board.is_clear(:top, Rect.at(0, 60, 500, 40))
  expect not board.is_clear(:top, Rect.at(0, 0, 101, 51))
  expect not board.is_clear(:top, Rect.at(109, 59, 20, 20))
}

test "sapwood doesn't cover a split, but a split covers sapwood" {
  var flaws: Flaws = Map()
  for flaw in [Flaw.sapwood, :split, :sapwood, :knot] { paint(edit flaws, square, flaw) }
  expect flaws.get(square) == some(:split)
}
