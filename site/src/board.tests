const square = Square { column: 10, row: 5 }

fn board_with(face: Face, flaw: Flaw) -> Board {
  flaws = Map.of([square], it => (it, flaw))
  plain = Board { id: 1, length: 500, width: 100 }
  if face is :top { Board { ..plain, top: flaws } } else { Board { ..plain, underside: flaws } }
}

test "a knot spoils only the face that it's on" {
  board = board_with(:underside, :knot)
  expect board.is_clear(:top, board.rect())
  expect not board.is_clear(:underside, board.rect())
  expect board.is_sound(board.rect(), 0)
}

test "a split on either face makes the wood unsound" (face: Face) {
  board = board_with(face, :split)
  expect not board.is_sound(board.rect(), 0)
}

test "a split runs on both ways along the grain, but not across it" (face: Face) {
  board = board_with(face, :split)
  expect board.is_sound(Rect.at(0, 0, 70, 100), 30)
    and board.is_sound(Rect.at(140, 0, 360, 100), 30)
  expect not board.is_sound(Rect.at(0, 0, 70.1, 100), 30)
    and not board.is_sound(Rect.at(139.9, 0, 360, 100), 30)
  expect board.is_sound(Rect.at(0, 0, 500, 50), 200)
    and board.is_sound(Rect.at(0, 60, 500, 40), 200)
  expect board.split_free_area(30) == 49_300 and board.split_free_area(200) == 46_900
}

test "a split that's been left beyond a shortened board's end doesn't run back into it" {
  (length, lost) = each((100, 0), (101, 310))
  board = Board { ..board_with(:top, :split), length }
  expect board.is_sound(board.rect(), 30) == (lost == 0)
  expect board.split_free_area(30) == SquareMm(length * 100 - lost)
}

test "wood may touch a flaw's square, but not take one cell of it" {
  board = board_with(:top, :sapwood)
  expect board.is_clear(:top, Rect.at(0, 0, 100, 100))
  expect board.is_clear(:top, Rect.at(110, 0, 100, 100))
  expect board.is_clear(:top, Rect.at(0, 60, 500, 40))
  expect not board.is_clear(:top, Rect.at(0, 0, 101, 51))
  expect not board.is_clear(:top, Rect.at(109, 59, 20, 20))
}

test "sapwood doesn't cover a split, but a split covers sapwood" {
  var flaws: Flaws = Map()
  for flaw in [Flaw.sapwood, :split, :sapwood, :knot] { paint(edit flaws, square, flaw) }
  expect flaws.get(square) == some(:split)
}
