import ./helpers { JobSketch, fits_anywhere, job_of, with_flaw }
import ./board { Board, Face }

test "each part is told the first thing that's in its way" {
  split = with_flaw(Board { id: 1, length: 1000, width: 50 }, :top, :split, 900, 20)
  boards = [with_flaw(split, :top, :knot, 400, 20), Board { id: 2, length: 200, width: 200 }]
  rail = Part { id: 1, name: "Rail", length: 900, width: 50 }
  parts = [
    rail,
    Part { ..rail, id: 2, seen: :both_faces },
    Part { ..rail, id: 3, length: 901 },
    Part { ..rail, id: 4, width: 51 },
  ]
  expect obstacles_of(Job { boards, parts }).values()
    == [:other_parts, :blemishes, :splits, :too_large]
}

test "any part's reason is borne out by trying it at every millimetre" (sketch: JobSketch) {
  job = job_of(sketch)
  board = job.boards[0]
  whole = Part { id: 4, name: "Slab", length: board.length, width: board.width }
  parts = job.parts + [whole, Part { ..whole, id: 5, length: board.length + 1 }]
  obstacles = obstacles_of(Job { ..job, parts })
  for part in parts {
    expected: Obstacle = if fits_on_any(job.boards, part) {
      :other_parts
    } else if fits_on_any(job.boards, Part { ..part, seen: :neither }) {
      :blemishes
    } else if job.boards.any(it => it.length >= part.length and it.width >= part.width) {
      :splits
    } else {
      :too_large
    }

    expect obstacles.get(part.id) == some(expected)
  }
}

fn fits_on_any(boards: [Board], part: Part) -> Bool {
  boards.any(board => Face.all.any(face => fits_anywhere(board, board.rect(), part, face)))
}
