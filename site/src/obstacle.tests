import ./helpers { JobSketch, can_be_planed_to, fits_anywhere, job_of, with_flaw }
import ./board { Board, Face, Flaw }
import ./job { Shop }

test "each part is told the first thing that's in its way" {
  split = with_flaw(Board { id: 1, length: 1000, width: 50 }, :top, :split, 900, 20)
  boards = [with_flaw(split, :top, :knot, 400, 20), Board { id: 2, length: 200, width: 200 }]
  rail = Part { id: 1, name: "Rail", length: 900, width: 50 }
  parts = [
    rail,
    Part { ..rail, id: 2, seen: :both_faces },
    Part { ..rail, id: 3, length: 901 },
    Part { ..rail, id: 4, width: 51 },
    Part { ..rail, id: 5, width: 51, thickness: 26 },
  ]
  expect obstacles_of(Job { boards, parts }).values()
    == [:other_parts, :blemishes, :splits, :too_large, :too_thin]
}

test "any part's reason is borne out by trying it at every millimetre" (sketch: JobSketch) {
  job = job_of(sketch)
  (board, allowances) = (job.boards[0], job.shop.allowances)
  whole = Part {
    id: 4,
    name: "Slab",
    length: max(board.length - allowances.end * 2, 10),
    width: max(board.width - allowances.edge * 2, 10),
  }

  parts = job.parts + [whole, Part { ..whole, id: 5, length: whole.length + 1 }]
  obstacles = obstacles_of(Job { ..job, parts })
  for part in parts {
    boards = job.boards.filter(it => can_be_planed_to(it, part, allowances))
    expected: Obstacle = if boards.is_empty() {
      :too_thin
    } else if fits_on_any(job, part) {
      :other_parts
    } else if fits_on_any(job, Part { ..part, seen: :neither }) {
      :blemishes
    } else if boards.any(
      it => it.length - allowances.end * 2 >= part.length
        and it.width - allowances.edge * 2 >= part.width
    ) {
      :splits
    } else {
      :too_large
    }

    expect obstacles.get(part.id) == some(expected)
  }
}

fn fits_on_any(job: Job, part: Part) -> Bool {
  job.boards.any(
    board => Face.all.any(
      face => fits_anywhere(board, board.rect(), part, face, job.shop.allowances)
    )
  )
}

test "a part that has a thickness is told nothing that a thinner board would belie" {
  leg = Part { id: 1, name: "Leg", length: 400, width: 50, thickness: 32 }
  expect Obstacle.all.map(it => it.advice(leg, Allowances {})) == [
    "No board is thick enough.",
    "No board that's thick enough is both long enough and wide enough.",
    "Every place that's large enough, on a board that's thick enough, has a split in it.",
    "Every sound place, on a board that's thick enough, has a blemish on a face that would be seen.",
    "The search found no room left. Another board that's thick enough would help.",
  ]
}

fn reason_for(board: Board, allowances: Allowances) -> Text? {
  rail = Part { id: 1, name: "Rail", length: 400, width: 60, seen: :both_faces }
  obstacles_of(Job { boards: [board], parts: [rail], shop: Shop { allowances } })
    .get(1)
    ?.advice(rail, allowances)
}

test "a board that would hold the finished part may be too small for its blank" {
  (length, width) = each((419, 64), (420, 63))
  expect reason_for(Board { id: 1, length, width }, Allowances { end: 10, edge: 2 })
    == "No board is both long enough and wide enough for its 420 × 64 blank."
}

test "a blemish is in the way if it reaches the finished part, and a split if it reaches the blank" {
  (length, flaw, reason) = each(
    (414, Flaw.knot, "Every sound place has a blemish on a face that would be seen."),
    (415, Flaw.split, "Every place that's large enough for its 410 × 60 blank has a split in it."),
  )
  board = with_flaw(Board { id: 1, length, width: 60 }, :top, flaw, 0, 0, width: 60)
  expect reason_for(board, Allowances { end: 5 }) == reason
}

test "a split that only runs on into a blank's place is given as the reason too" {
  board = with_flaw(Board { id: 1, length: 430, width: 60 }, :top, :split, 0, 0)
  expect reason_for(board, Allowances { split: 30 })
    == "Every place that's large enough has a split in it, or one that runs on into it."
}
