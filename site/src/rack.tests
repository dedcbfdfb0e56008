import ./helpers { JobSketch, clean_boards, job_of, plans_for, with_flaw }
import ./board { Face }
import ./geometry { Direction, Mm }
import ./job { Allowances, Part, Shop }

const plank = Board { id: 1, length: 1000, width: 100 }

fn job_for(boards: List<Board>, length: Int, width: Int, shop: Shop = Shop {}) -> Job {
  Job { boards, parts: [Part { id: 1, name: "Rail", length, width, seen: :both_faces }], shop }
}

fn better_plan(job: Job) -> Plan {
  plans = plans_for(job)
  if plans[1].is_better_than(plans[0]) { plans[1] } else { plans[0] }
}

fn sizes_on_rack(plan: Plan) -> List<(Mm, Mm)> {
  rack_of(plan.layouts).map(it => (it.rect.length(), it.rect.width()))
}

test "each plan's leftovers become boards of the same thickness, in a job with no parts" {
  (first, sizes) =
    each((Direction.crosscut, [(597, 100), (400, 37)]), (Direction.rip, [(1000, 37), (597, 60)]))
  plans = plans_for(job_for([Board { ..plank, thickness: 32 }], 400, 60))
  plan = plans.first_where(it => it.first == first) else panic("there's a plan each way")
  expect next_job(plan) == Job { boards: clean_boards(sizes, thickness: 32) }
}

test "the next job drops the tenths, and keeps the kerf and the allowances" {
  shop = Shop { kerf: 3.2, allowances: Allowances { end: 10, edge: 2, face: 2, split: 50 } }
  plan = better_plan(job_for([plank], 400, 60, shop))
  expect sizes_on_rack(plan) == [(576.8, 100), (420, 32.8)]
  expect next_job(plan) == Job { boards: clean_boards([(576, 100), (420, 32)]), shop }
}

fn painted(board: Board, knot_at: Int, sapwood_at: Int) -> Board {
  knotted = with_flaw(board, :top, :knot, knot_at, 20, length: 20, width: 20)
  with_flaw(knotted, :underside, :sapwood, sapwood_at, 0, length: 100)
}

test "a leftover's flaws are measured from its own left end, on the same faces" {
  expect next_job(better_plan(job_for([painted(plank, 420, 700)], 397, 100)))
    == Job { boards: [painted(Board { ..plank, length: 600 }, 20, 300)] }
}

test "an unopened board comes over as it is, with its split and a new number" {
  slab = Board { id: 2, length: 2000, width: 200, thickness: 50 }
  flawed = with_flaw(with_flaw(slab, :top, :split, 1500, 90, length: 200), :underside, :knot, 30, 0)
  expect next_job(better_plan(job_for([plank, flawed], 400, 100)))
    == Job { boards: [Board { ..flawed, id: 1 }, Board { id: 2, length: 597, width: 100 }] }
}

test "a piece that's too short or too narrow for a board isn't taken" {
  shop = Shop { shortest_leftover: 50, narrowest_leftover: 10 }
  plan = better_plan(job_for([plank], 897, 82, shop))
  expect sizes_on_rack(plan) == [(897, 15), (100, 100)]
  expect next_job(plan) == Job { boards: clean_boards([(100, 100)]), shop }

  scraps = better_plan(job_for([plank], 900, 82, shop))
  expect sizes_on_rack(scraps) == [(900, 15), (97, 100)]
  expect next_job(scraps) is none
}

test "the 12 largest pieces are taken, and those of one area keep their order" {
  // Their thicknesses tell the small boards apart.
  small = List.filled_by(11, i => Board { id: i + 1, length: 300, width: 50, thickness: 40 - i })
  plan = better_plan(job_for(small + [Board { ..plank, id: 12 }], 400, 60))
  expect next_job(plan)?.boards
    == clean_boards([(597, 100)]) + small.map(it => Board { ..it, id: it.id + 1 })
}

test "a piece that can't be a board doesn't use up one of the 12 places" {
  boards = clean_boards([(1000, 100)] + List.filled(11, (100, 20)))
  plan =
    better_plan(job_for(boards, 897, 82, Shop { shortest_leftover: 50, narrowest_leftover: 10 }))
  expect sizes_on_rack(plan)[0] == (897, 15)
  expect next_job(plan)?.boards == clean_boards([(100, 100)] + List.filled(11, (100, 20)))
}

test "pieces are put in order before their tenths are dropped" {
  boards = [Board { id: 1, length: 597, width: 100, thickness: 10 }, Board { ..plank, id: 2 }]
  part = Part { id: 1, name: "Rail", length: 400, width: 100, thickness: 25 }
  plan = better_plan(Job { boards, parts: [part], shop: Shop { kerf: 2.5 } })
  expect sizes_on_rack(plan) == [(597.5, 100), (597, 100)]
  expect next_job(plan)?.boards.map(it => it.thickness) == [25, 10]
}

test "in any plan, the next job's boards are the rack's, and a clear face has no paint" (
  sketch: JobSketch,
) {
  for plan in plans_for(job_of(sketch), effort: 2000) {
    large = rack_of(plan.layouts).filter(it => it.rect.length() >= 100 and it.rect.width() >= 20)
    boards = next_job(plan)?.boards else []
    expect boards.size == large.size
    for i, board in boards {
      (old_board, rect) = (plan.layouts[large[i].source].board, large[i].rect)
      expect board.id == i + 1 and board.thickness == old_board.thickness
      expect 0 <= rect.length() - Mm(board.length) < 1 and 0 <= rect.width() - Mm(board.width) < 1

      clean_faces = Face.all.count(
        face => board.flaws(face).all((it, _) => not it.rect().overlaps(board.rect()))
      )
      if large[i].grade is :clear { expect clean_faces == 2 }
      if large[i].grade is :one_clear_face { expect clean_faces >= 1 }
      expect board.is_sound(board.rect(), 0) == (large[i].grade is not :split)
    }
  }
}
