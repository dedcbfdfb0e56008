// The job that a first visit opens with, which is a folding table for a yacht's cockpit.
import ./board { Board, Flaw, Flaws, Square, paint }
import ./job { Job, Part }

pub fn cockpit_table() -> Job {
  Job {
    boards: [first_board(), second_board()],
    parts: [
      Part { id: 1, name: "Table leaf", length: 520, width: 125, quantity: 2, seen: :both_faces },
      Part { id: 2, name: "Centre panel", length: 520, width: 150, seen: :one_face },
      Part { id: 3, name: "Fiddle rail", length: 540, width: 30, quantity: 4, seen: :both_faces },
      Part { id: 4, name: "Apron", length: 440, width: 60, quantity: 2, seen: :one_face },
      Part { id: 5, name: "End cap", length: 160, width: 60, quantity: 2, seen: :one_face },
      Part { id: 6, name: "Cleat", length: 240, width: 45, quantity: 3, seen: :neither },
    ],
  }
}

fn first_board() -> Board {
  var board = Board { id: 1, length: 1800, width: 240 }
  edge(edit board.top, :sapwood, from: 95, to: 180, row: 23, depth: -4)
  edge(edit board.underside, :sapwood, from: 70, to: 180, row: 23, depth: -6)
  oval(edit board.top, :knot, column: 68, row: 7, length: 4, width: 3)
  oval(edit board.underside, :knot, column: 69, row: 7, length: 3, width: 2)
  oval(edit board.top, :knot, column: 141, row: 11, length: 2, width: 2)
  oval(edit board.underside, :knot, column: 31, row: 19, length: 3, width: 2)
  crack(edit board.top, from: 0, to: 14, row: 12)
  crack(edit board.underside, from: 170, to: 180, row: 4)
  board
}

fn second_board() -> Board {
  var board = Board { id: 2, length: 1500, width: 200 }
  edge(edit board.top, :sapwood, from: 0, to: 80, row: 0, depth: 3)
  edge(edit board.underside, :sapwood, from: 0, to: 55, row: 0, depth: 2)
  oval(edit board.top, :knot, column: 88, row: 13, length: 4, width: 3)
  oval(edit board.underside, :knot, column: 87, row: 13, length: 2, width: 2)
  oval(edit board.underside, :knot, column: 36, row: 9, length: 2, width: 2)
  crack(edit board.top, from: 132, to: 150, row: 7)
  board
}

// The sizes are those from the middle, in squares.
fn oval(edit flaws: Flaws, flaw: Flaw, column: Int, row: Int, length: Int, width: Int) {
  for x in -length..=length {
    for y in -width..=width {
      if (x * width).pow(2) + (y * length).pow(2) < (length * width).pow(2) {
        paint(edit flaws, Square { column: column + x, row: row + y }, flaw)
      }
    }
  }
}

// A band that swells from nothing, and goes down from `row`, or up if `depth` is negative.
fn edge(edit flaws: Flaws, flaw: Flaw, from: Int, to: Int, row: Int, depth: Int) {
  for column in from..to {
    swell = (F64(column - from + 1) / F64(to - from + 1) * 2.6).sin()
    for step in 0..(swell * F64(depth.abs())).ceil().to_int_clamped(0, depth.abs()) {
      paint(
        edit flaws,
        Square { column, row: if depth < 0 { row - step } else { row + step } },
        flaw,
      )
    }
  }
}

// A split that wanders by one square halfway along.
fn crack(edit flaws: Flaws, from: Int, to: Int, row: Int) {
  middle = (from + to) / 2
  for column in from..=middle { paint(edit flaws, Square { column, row }, :split) }
  for column in middle..to { paint(edit flaws, Square { column, row: row + 1 }, :split) }
}
