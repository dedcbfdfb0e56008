import ./helpers {
  Sketch, Trimming, allowances_of, board_of, finishes_as, fits_anywhere, with_flaw,
}
import ./board { Flaw }
import ./job { Part }

const plank = Board { id: 1, length: 1000, width: 100 }

fn slab(length: Int, width: Int) -> Part { Part { id: 2, name: "Slab", length, width } }

test "a part is offered the places on either side of a knot" {
  survey = Survey.of(with_flaw(plank, :top, :knot, 400, 40, length: 30, width: 20), Allowances {})
  expect survey.places(plank.rect(), slab(400, 100), :top).map(place => place.along.from)
    == [0, 430, 600]
  expect survey.places(plank.rect(), slab(1000, 40), :top).map(place => place.across.from)
    == [0, 60]
  expect survey.places(plank.rect(), slab(571, 41), :top).is_empty()
  expect survey.places(plank.rect(), slab(1000, 100), :underside) == [plank.rect()]
}

test "the largest sound rectangle has to meet both limits" {
  sound = Survey.of(with_flaw(plank, :underside, :split, 0, 70, length: 400), Allowances {}).sound
  expect sound.largest(plank.rect(), 200, 25) == some(Rect.at(0, 0, 1000, 70))
  expect sound.largest(plank.rect(), 200, 71) == some(Rect.at(400, 0, 600, 100))
  expect sound.largest(plank.rect(), 601, 71) is none
}

test "places are all good, and there's one whenever the part fits anywhere" (
  sketch: Sketch,
  length: u8,
  width: u8,
  margin: u8,
  seen: Seen,
  show_face: Face,
  trimming: Trimming,
) {
  board = board_of(sketch)
  part = Part { id: 2, name: "", length: 10 + Int(length) % 90, width: 10 + Int(width) % 30, seen }
  inset = Mm.units(Int(margin) % 130)
  piece = Rect.at(inset, inset, Mm(board.length) - inset - 3, Mm(board.width) - inset - 1)

  allowances = allowances_of(trimming)
  places = Survey.of(board, allowances).places(piece, part, show_face)
  expect places.all(
    place => piece.contains(place) and finishes_as(board, place, part, show_face, allowances)
  )
  expect places.is_empty() != fits_anywhere(board, piece, part, show_face, allowances)
}

// The knots hide where the splits begin and end from the index of clear wood.
test "a blank fits between two splits whose rows look just like the knots beside them" {
  var board = Board { id: 1, length: 110, width: 60 }
  for row, flaw in [Flaw.split, :knot, :knot, :knot, :split, :split] {
    board = with_flaw(board, :top, flaw, 0, row * 10)
  }

  expect Survey.of(board, Allowances { end: 10 })
      .places(board.rect(), slab(90, 25), :top)
      .map(it => it.across.from)
    == [10, 15]
}
