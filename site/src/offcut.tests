import ./helpers { Sketch, board_of, with_flaw }
import ./board { Face, Flaw }

const plank = Board { id: 1, length: 1000, width: 100, thickness: 32 }

test "a piece keeps its thickness, and loses its tenths" {
  expect board_from(plank, Rect.at(423.2, 67.2, 576.8, 32.8), 7)
    == Board { id: 7, length: 576, width: 32, thickness: 32 }
}

test "a board is at least 100 × 20" {
  expect can_be_a_board(Rect.at(5, 5, 100, 20))
  expect not can_be_a_board(Rect.at(5, 5, 99.9, 20))
  expect not can_be_a_board(Rect.at(5, 5, 100, 19.9))
}

test "a flaw stays on its face, and goes on every square that has any of it" (face: Face) {
  board = with_flaw(plank, face, :knot, 500, 70)
  clean = Board { ..plank, length: 500, width: 37 }
  expect board_from(board, Rect.at(400, 60, 500, 37), 1) == with_flaw(clean, face, :knot, 100, 10)
  expect board_from(board, Rect.at(400.1, 63, 500, 37), 1)
    == with_flaw(clean, face, :knot, 90, 0, length: 20, width: 20)
}

test "where two flaws come to share a square, it gets the worse" {
  (left, right) = each((Flaw.knot, Flaw.sapwood), (Flaw.sapwood, Flaw.knot))
  board = with_flaw(with_flaw(plank, :top, left, 500, 0), :top, right, 510, 0)
  flaws = board_from(board, Rect.at(403, 0, 597, 100), 1).top
  expect flaws.size == 3
  expect [9, 10, 11].map(column => flaws.get(Square { column, row: 0 }))
    == [some(left), some(Flaw.knot), some(right)]
}

// The piece's last squares hang over the flaws at its right end and its near edge.
test "paint that's just off a piece, or only in its dropped tenths, stays behind" (face: Face) {
  (x, y) = each((390, 40), (600, 40), (500, 10), (500, 80))
  piece = each(Rect.at(400, 20, 200, 60), Rect.at(403, 23, 197, 57), Rect.at(403, 23, 197.9, 57.9))
  board = board_from(with_flaw(plank, face, :knot, x, y), piece, 1)
  expect board.top.is_empty() and board.underside.is_empty()
}

test "a whole board changes only its number, even with paint beyond its end" {
  board = with_flaw(with_flaw(plank, :top, :split, 980, 0, length: 50), :underside, :knot, 0, 100)
  expect board_from(board, board.rect(), 4) == Board { ..board, id: 4 }
}

// Looks at the old board under each corner of each new square, which no old square can lie between.
fn slow_flaws_in(flaws: Flaws, piece: Rect) -> Flaws {
  (length, width) = (piece.length().units / 10 * 10, piece.width().units / 10 * 10)
  var found: Flaws = Map()
  for x in 0..length by 100 {
    for y in 0..width by 100 {
      var seen = List<Flaw>()
      for along in [x, min(x + 99, length - 1)] {
        for across in [y, min(y + 99, width - 1)] {
          column = (piece.along.from.units + along) / 100
          row = (piece.across.from.units + across) / 100
          if flaws.get(Square { column, row }) is some(flaw) { seen.push(flaw) }
        }
      }

      worst = [Flaw.split, :knot, :sapwood].first_where(it => seen.has(it)) else continue
      found[Square { column: x / 100, row: y / 100 }] = worst
    }
  }

  found
}

test "any piece has the paint that's found by looking under each of its squares" (
  sketch: Sketch,
  trims: (u8, u8, u8, u8),
) {
  board = Board { ..board_of(sketch), length: 160, width: 75 }
  (left, far) = (Mm.units(trims.0), Mm.units(trims.1))
  (right, near) = (Mm.units(Int(trims.2) + 1), Mm.units(trims.3))
  piece = Rect.at(left, far, 160 - left - right, 75 - far - near)
  made = board_from(board, piece, 1)
  expect made.top == slow_flaws_in(board.top, piece)
  expect made.underside == slow_flaws_in(board.underside, piece)
}
