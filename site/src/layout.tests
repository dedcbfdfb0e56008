import ./helpers { Sketch, Trimming, allowances_of, board_of, count_split_free, cut_at, with_flaw }
import ./board { Flaw }
import ./job { Seen }

const plank = Board { id: 1, length: 1000, width: 100 }
const place = Rect.at(0, 0, 400, 60)
const strip = Rect.at(0, 63, 1000, 37)

// Rips at 60, crosscuts the first strip at 400, and takes a part from its left end.
fn lay_out(board: Board, seen: Seen, show_face: Face, shop: Shop = Shop {}) -> Layout {
  var sawing = Sawing(board.rect(), 3)
  sawing.cut(cut_at(board.rect(), :rip, 60))
  sawing.cut(cut_at(Rect.at(0, 0, 1000, 60), :crosscut, 400))
  part = Part { id: 2, name: "Rail", length: 400, width: 60, thickness: 21, seen }
  Layout(board, shop, sawing, [Placement { rect: place, part, show_face }])
}

fn use_at(layout: Layout, rect: Rect) -> Use? {
  layout.pieces.first_where(piece => piece.rect == rect)?.use
}

test "a blemish may only be on a face that won't show" {
  board = with_flaw(plank, :top, each(Flaw.knot, Flaw.sapwood), 390, 50)
  expect use_at(lay_out(board, :one_face, :underside), place) is some(:part(_, :underside))
  expect use_at(lay_out(board, :neither, :top), place) is some(:part(_, _))
  expect lay_out(board, :one_face, :top) fails UnfitPlacement { .. }
  expect lay_out(board, :both_faces, :underside) fails UnfitPlacement { .. }
}

test "no part may have a split" (seen: Seen, face: Face, show_face: Face) {
  expect lay_out(with_flaw(plank, face, :split, 0, 0), seen, show_face) fails UnfitPlacement { .. }
}

test "a board has to be as thick as the part and the allowance on both its faces" {
  shop = Shop { allowances: Allowances { face: 2 } }
  expect lay_out(plank, :neither, :top, shop).is_opened()
  expect lay_out(Board { ..plank, thickness: 24 }, :neither, :top, shop) fails UnfitPlacement { .. }
}

// The finished part runs from 10 to 390 along the board, and from 10 to 50 across it.
fn lay_out_blank(board: Board, length: Int = 380, width: Int = 40) -> Layout {
  part = Part { id: 2, name: "Rail", length, width, seen: :both_faces }
  shop = Shop { allowances: Allowances { end: 10, edge: 10 } }
  Layout(board, shop, lay_out(plank, :neither, :top).sawing, [
    Placement { rect: place, part, show_face: :top },
  ])
}

test "a blank is refused unless it trims to exactly its part's size" {
  (length, width) = each((400, 60), (381, 40), (379, 40), (380, 41), (380, 39))
  expect lay_out_blank(plank, length: length, width: width) fails UnfitPlacement { .. }
}

test "what's trimmed off a blank may have a blemish, but not a split" (face: Face) {
  (x, y) = each((0, 20), (390, 20), (200, 0), (200, 50))
  expect lay_out_blank(with_flaw(plank, face, :knot, x, y)).is_opened()
  expect lay_out_blank(with_flaw(plank, face, :split, x, y)) fails UnfitPlacement { .. }
}

test "a blemish may not reach any corner of the finished part" (face: Face) {
  expect lay_out_blank(
    with_flaw(plank, face, :knot, each(10, 380), each(10, 40))
  ) fails UnfitPlacement { .. }
}

test "a leftover is graded by its faces" {
  knotted = with_flaw(plank, :underside, :knot, 900, 80)
  sappy = with_flaw(knotted, :top, :sapwood, 0, 90)
  expect use_at(lay_out(plank, :neither, :top), strip) == some(:leftover(:clear))
  expect use_at(lay_out(knotted, :neither, :top), strip) == some(:leftover(:one_clear_face))
  expect use_at(lay_out(sappy, :neither, :top), strip) == some(:leftover(:blemished))
}

test "an offcut is waste if it's split or too small" {
  split = with_flaw(plank, :top, :split, 990, 90)
  expect use_at(lay_out(split, :neither, :top), strip) == some(:waste)
  expect use_at(lay_out(plank, :neither, :top, Shop { narrowest_leftover: 38 }), strip)
    == some(:waste)
  expect use_at(lay_out(plank, :neither, :top, Shop { narrowest_leftover: 37 }), strip)
    != some(:waste)
}

test "wood that a split runs on into is neither a part nor a leftover" (face: Face) {
  shop = Shop { allowances: Allowances { split: 30 } }
  expect lay_out(with_flaw(plank, face, :split, 430, 0), :neither, :top, shop).is_opened()
  expect lay_out(
    with_flaw(plank, face, :split, 420, 0),
    :neither,
    :top,
    shop,
  ) fails UnfitPlacement { .. }

  // One more cut takes this split's paint off the strip, but perhaps not all that it runs into.
  board = with_flaw(plank, face, :split, 900, 80)
  var sawing = copy lay_out(plank, :neither, :top).sawing
  (at, use) = each((Mm(870), Use.leftover(:clear)), (Mm(870.1), Use.waste))
  sawing.cut(cut_at(strip, :crosscut, at))
  part = Part { id: 2, name: "Rail", length: 400, width: 60 }
  layout = Layout(board, shop, sawing, [Placement { rect: place, part, show_face: :top }])
  expect use_at(layout, Rect.at(0, 63, at, 37)) == some(use)
}

test "an uncut board is kept whole, even with a split" {
  board = with_flaw(plank, :top, :split, 0, 0)
  layout = Layout(board, Shop {}, Sawing(board.rect(), 3), [])
  expect layout.pieces == [Piece { rect: board.rect(), use: :leftover(:split) }]
}

test "a board that gives no part may not be cut" {
  var sawing = Sawing(plank.rect(), 3)
  sawing.cut(cut_at(plank.rect(), :rip, 60))
  expect Layout(plank, Shop {}, sawing, []) fails CutsWithoutParts {}
}

test "any unopened board's split-free wood is left over, and the rest is waste" (
  sketch: Sketch,
  trimming: Trimming,
) {
  board = board_of(sketch)
  allowances = allowances_of(trimming)
  leftovers = count_split_free(board, allowances.split)
  waste = SquareMm(board.length * board.width) - leftovers
  expect Layout(board, Shop { allowances }, Sawing(board.rect(), 3), []).tally()
    == Tally { parts: 0, leftovers, sawdust: 0, waste }
}

test "the tally says where every cell went" {
  tally = lay_out(plank, :both_faces, :top, Shop { narrowest_leftover: 40 }).tally()
  expect tally == Tally { parts: 24_000, leftovers: 35_820, sawdust: 3180, waste: 37_000 }
}
