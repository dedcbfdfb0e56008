import ./board { Board }
import ./geometry { Direction }
import ./job { Part, Shop }
import ./layout { Placement }
import ./sawing { Sawing }

fn saw(edit sawing: Sawing, piece: Rect, direction: Direction, at: i32) {
  sawing.cut(Cut.through(piece, direction, at, 3) else panic("the blade misses the piece"))
}

test "each step is measured on the piece in hand, and names what falls from it" {
  board = Board { id: 4, length: 1000, width: 100 }
  var sawing = Sawing(board.rect(), 3)
  saw(edit sawing, board.rect(), :rip, 40)
  saw(edit sawing, Rect.at(0, 43, 1000, 57), :rip, 42)
  saw(edit sawing, Rect.at(0, 45, 1000, 55), :crosscut, 97)
  saw(edit sawing, Rect.at(100, 45, 900, 55), :crosscut, 500)
  saw(edit sawing, Rect.at(100, 45, 400, 55), :rip, 99)
  part = Part { id: 1, name: "Rail", length: 400, width: 54 }
  layout = Layout(board, Shop {}, sawing, [
    Placement { rect: Rect.at(100, 45, 400, 54), part, show_face: :top },
  ])

  expect steps_of(layout)
      .map(step => "{step.number}. {step.in_hand}: {step.instruction} = {step.gives}")
    == [
      "1. Board 4, 1000 × 100: Rip 40 mm from the far edge = Leftover + Piece A",
      "2. Piece A, 1000 × 57: Shave 2 mm off the far edge = Piece B",
      "3. Piece B, 1000 × 55: Crosscut 97 mm from the left end = Waste + Piece C",
      "4. Piece C, 900 × 55: Crosscut 400 mm from the left end = Piece D + Leftover",
      "5. Piece D, 400 × 55: Rip 54 mm from the far edge = Rail",
    ]
}

expect [0, 25, 26, 27, 701, 702].map(letters) == ["A", "Z", "AA", "AB", "ZZ", "AAA"]
