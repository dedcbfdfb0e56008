import ./helpers { Sketch, board_of, fits_anywhere, is_good_wood, with_flaw }
import ./job { Part }

const plank = Board { id: 1, length: 1000, width: 100 }

test "a part is offered the places on either side of a knot" {
  survey = Survey.of(with_flaw(plank, :top, :knot, 400, 40, length: 30, width: 20), Allowances {})
  expect survey.clear.places(plank.rect(), 400, 100).map(place => place.along.from) == [0, 430, 600]
  expect survey.clear.places(plank.rect(), 1000, 40).map(place => place.across.from) == [0, 60]
  expect survey.clear.places(plank.rect(), 571, 41).is_empty()
  expect survey.wood_for(:one_face, :underside).places(plank.rect(), 1000, 100) == [plank.rect()]
}

test "the largest sound rectangle has to meet both limits" {
  sound = Survey.of(with_flaw(plank, :underside, :split, 0, 70, length: 400), Allowances {}).sound
  expect sound.largest(plank.rect(), 200, 25) == some(Rect.at(0, 0, 1000, 70))
  expect sound.largest(plank.rect(), 200, 71) == some(Rect.at(400, 0, 600, 100))
  expect sound.largest(plank.rect(), 601, 71) is none
}

test "places are all good, and there's one whenever the part fits anywhere" (
  sketch: Sketch,
  length: u8,
  width: u8,
  margin: u8,
  seen: Seen,
  show_face: Face,
) {
  board = board_of(sketch)
  part = Part { id: 2, name: "", length: 10 + Int(length) % 90, width: 10 + Int(width) % 30, seen }
  inset = Mm.units(Int(margin) % 130)
  piece = Rect.at(inset, inset, Mm(board.length) - inset - 3, Mm(board.width) - inset - 1)

  places = Survey.of(board, Allowances {})
    .wood_for(seen, show_face)
    .places(piece, Mm(part.length), Mm(part.width))
  expect places.all(place => piece.contains(place) and is_good_wood(board, place, seen, show_face))
  expect places.is_empty() != fits_anywhere(board, piece, part, show_face, Allowances {})
}
