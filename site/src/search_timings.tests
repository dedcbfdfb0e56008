// The largest jobs, which have to be planned within their tests' time limits.
import random
import ./helpers { part, parts_cut, plans_for, with_flaw }
import ./board { Board, Face, Flaw }
import ./job { Allowances, Job, Part, Seen, Shop }

test "a job at all of the limits is planned" {
  set_time_limit(120s)
  boards = List.filled_by(
    12,
    id => with_flaw(Board { id, length: 6000, width: 600 }, :top, :split, 5990, 590),
  )
  parts = List.filled_by(40, id => part(id, 10 + id * 5, 10 + id, quantity: 99))

  // The parts have more wood than four boards do.
  for plan in plans_for(Job { boards, parts }) {
    expect plan.parts_cut() == 3960 and plan.boards_opened() == 5
  }
}

test "a job at all of the limits is planned in good time, with flaws all over its boards" {
  set_time_limit(30s)
  is_rough = each(false, true)
  var rng = random.new(1), boards = List<Board>()
  for id in 0..12 {
    var board = Board {
      id,
      length: 6000,
      width: 600,
      thickness: if is_rough { 20 + id } else { 25 },
    }

    for _ in 0..600 {
      (face, flaw) = (Face.all[rng.below(2)], Flaw.all[rng.below(3)])
      board = with_flaw(board, face, flaw, rng.below(600) * 10, rng.below(60) * 10)
    }

    boards.push(board)
  }

  parts = List.filled_by(40, id => Part {
    ..part(id, 10 + id * 5, 10 + id, quantity: 99),
    thickness: if is_rough { 10 + id % 12 } else { none },
    seen: Seen.all[id % 3],
  })

  allowances = if is_rough {
    Allowances { end: 10, edge: 2, face: 2, split: 50 }
  } else {
    Allowances {}
  }

  expect parts_cut(Job { boards, parts, shop: Shop { allowances } }) == [3960, 3960]
}
