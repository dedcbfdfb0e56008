import ./helpers { cut_at }

const plank = Rect.at(0, 0, 1000, 200)

test "a rip leaves two strips of the full length, less the kerf" {
  var sawing = Sawing(plank, 3)
  sawing.cut(cut_at(plank, :rip, 50))
  expect sawing.pieces == [Rect.at(0, 0, 1000, 50), Rect.at(0, 53, 1000, 147)]
  expect sawing.cuts[0].sawdust() == Rect.at(0, 50, 1000, 3)
}

test "a crosscut divides only the piece in hand" {
  var sawing = Sawing(plank, 3)
  sawing.cut(cut_at(plank, :rip, 50))
  sawing.cut(cut_at(Rect.at(0, 0, 1000, 50), :crosscut, 400))
  expect sawing.pieces
    == [Rect.at(0, 53, 1000, 147), Rect.at(0, 0, 400, 50), Rect.at(403, 0, 597, 50)]
}

test "a blade that hangs over either edge shaves the piece" {
  expect cut_at(plank, :rip, -1).halves() == [Rect.at(0, 2, 1000, 198)]
  expect cut_at(plank, :crosscut, 999).halves() == [Rect.at(0, 0, 999, 200)]
  expect Cut.through(plank, :rip, -3, 3) is none
  expect Cut.through(plank, :rip, 200, 3) is none
}

test "a piece can't be cut twice, or before it exists, or with a thinner blade" {
  var sawing = Sawing(plank, 3)
  expect sawing.cut(cut_at(Rect.at(0, 0, 1000, 50), :crosscut, 400)) fails ImpossibleCut { .. }
  thin = Cut { piece: plank, direction: :rip, blade: Span { from: 50, to: 52 } }
  expect sawing.cut(thin) fails ImpossibleCut { .. }
  sawing.cut(cut_at(plank, :rip, 50))
  expect sawing.cut(cut_at(plank, :crosscut, 400)) fails ImpossibleCut { .. }
}
