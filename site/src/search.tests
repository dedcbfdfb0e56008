// Small jobs whose best plans are known. The search's other tests are in the search_*.tests files.
import ./helpers { clean_boards, leftovers_of, part, parts_cut, plans_for, with_flaw }
import ./board { Board, Face }
import ./example
import ./geometry { Mm, Rect }
import ./job { Allowances, Part, Shop }
import ./layout { Tally }
import ./plan { Plan }

test "strips of different lengths come out only when the board is ripped first" {
  parts = [part(1, 700, 50), part(2, 297, 50), part(3, 550, 40), part(4, 447, 40)]
  expect parts_cut(Job { boards: [Board { id: 1, length: 1000, width: 93 }], parts }) == [4, 3]
}

test "blocks of different widths come out only when the board is crosscut first" {
  parts = [part(1, 600, 70), part(2, 600, 27), part(3, 397, 55), part(4, 397, 42)]
  expect parts_cut(Job { boards: [Board { id: 1, length: 1000, width: 100 }], parts }) == [3, 4]
}

test "ten parts need room for nine passes of a 3.2 mm blade, and a tenth takes off what's over" {
  job = Job {
    boards: [Board { id: 1, length: 1029, width: 50 }],
    parts: [part(1, 100, 50, quantity: 10)],
    shop: Shop { kerf: 3.2 },
  }

  for plan in plans_for(job) {
    blades = plan.layouts[0].sawing.cuts.map(cut => cut.blade.size())
    expect plan.parts_cut() == 10 and blades.sorted() == [Mm(0.2)] + List.filled(9, Mm(3.2))
    expect plan.tally() == Tally { parts: 50_000, leftovers: 0, sawdust: 1450, waste: 0 }
  }
}

fn one_rail(board: Board, allowances: Allowances) -> List<Plan> {
  plans_for(Job { boards: [board], parts: [part(1, 400, 60)], shop: Shop { allowances } })
}

test "a part counts at its finished size, and the rest of its blank is waste" {
  [lengthwise, crosswise] = one_rail(
    Board { id: 1, length: 1000, width: 100 },
    Allowances { end: 10, edge: 2 },
  ) else panic("not two plans")
  expect crosswise.is_better_than(lengthwise)
  expect leftovers_of(crosswise) == [(577, 100), (420, 33)]
  expect crosswise.tally() == Tally { parts: 24_000, leftovers: 71_560, sawdust: 1560, waste: 2880 }
  expect leftovers_of(lengthwise) == [(1000, 33), (577, 64)]
  expect lengthwise.tally()
    == Tally { parts: 24_000, leftovers: 69_928, sawdust: 3192, waste: 2880 }
}

test "a board that's just the size of a blank is opened with no cuts" {
  for plan in one_rail(Board { id: 1, length: 420, width: 64 }, Allowances { end: 10, edge: 2 }) {
    expect plan.boards_opened() == 1 and plan.cut_count() == 0
    expect plan.tally() == Tally { parts: 24_000, leftovers: 0, sawdust: 0, waste: 2880 }
  }
}

test "a blemish may lie in what's trimmed off an end or an edge" {
  (board, allowances, blank) = each(
    (
      with_flaw(Board { id: 1, length: 415, width: 60 }, :top, :knot, 0, 0, width: 60),
      Allowances { end: 5 },
      Rect.at(5, 0, 410, 60),
    ),
    (
      with_flaw(Board { id: 1, length: 400, width: 73 }, :top, :knot, 200, 0),
      Allowances { edge: 3 },
      Rect.at(0, 7, 400, 66),
    ),
  )
  for plan in one_rail(board, allowances) {
    expect plan.layouts[0].pieces.filter(it => it.use is :part(_, _)).map(it => it.rect) == [blank]
  }
}

test "a blank may be larger than any board could be" {
  job = Job {
    boards: [Board { id: 1, length: 6000, width: 600 }],
    parts: [part(1, 6000, 600), part(2, 5900, 580)],
    shop: Shop { allowances: Allowances { end: 50, edge: 10 } },
  }

  expect parts_cut(job) == [1, 1]
}

test "parts are cut on both sides of a split, until it runs on too far" {
  board =
    with_flaw(Board { id: 1, length: 1000, width: 50 }, :top, :split, 490, 0, length: 20, width: 50)
  (split, parts, tally) = each(
    (
      30,
      [part(1, 460, 50, quantity: 2)],
      Tally { parts: 46_000, leftovers: 0, sawdust: 300, waste: 3700 },
    ),
    (
      40,
      [part(1, 460, 50, quantity: 2)],
      Tally { parts: 0, leftovers: 45_000, sawdust: 0, waste: 5000 },
    ),
    (
      0,
      [part(1, 490, 50, quantity: 2)],
      Tally { parts: 49_000, leftovers: 0, sawdust: 300, waste: 700 },
    ),
  )
  job = Job { boards: [board], parts, shop: Shop { allowances: Allowances { split } } }
  expect plans_for(job).map(plan => plan.tally()) == [tally, tally]
}

test "a split along one edge doesn't run across the grain" {
  board = with_flaw(Board { id: 1, length: 1000, width: 100 }, :top, :split, 490, 0, length: 20)
  shop = Shop { allowances: Allowances { split: 200 } }
  expect parts_cut(Job { boards: [board], parts: [part(1, 1000, 90)], shop }) == [1, 1]
}

test "a part is never turned across the grain" {
  boards: List<Board> = [Board { id: 1, length: 1000, width: 100 }]
  expect parts_cut(Job { boards, parts: [part(1, 90, 101)] }) == [0, 0]
}

test "the hidden part takes the knot, though it's larger and would be placed first" {
  board = with_flaw(Board { id: 1, length: 903, width: 50 }, :top, :knot, 450, 20)
  parts = [Part { ..part(1, 500, 50), seen: :neither }, part(2, 400, 50)]
  expect parts_cut(Job { boards: [board], parts }) == [2, 2]
}

test "a job with no parts has plans with no cuts" {
  job = Job { ..example.cockpit_table(), parts: [] }
  expect plans_for(job).map(plan => plan.cut_count()) == [0, 0]
}

test "the example can be cut in full, and always in the same way" {
  plans = plans_for(example.cockpit_table())
  expect plans[1].is_better_than(plans[0])
    and (plans[1].parts_cut(), plans[1].cut_count()) == (14, 29)
  expect plans == plans_for(example.cockpit_table())
}

fn cuts_of(plan: Plan) -> List<(Direction, Mm)> {
  plan.layouts[0].sawing.cuts.map(cut => (cut.direction, cut.blade.from))
}

test "a split end is trimmed off what a part leaves" {
  plank = Board { id: 1, length: 1000, width: 60 }
  board = with_flaw(plank, each(Face.top, Face.underside), :split, 900, 0, length: 100, width: 60)
  for plan in plans_for(Job { boards: [board], parts: [part(1, 400, 60)] }) {
    expect leftovers_of(plan) == [(497, 60)]
  }
}

// The part takes the whole of one edge or one end, and the corner that's farthest from it is split.
test "a whole strip is ripped before its split is crosscut off, and a block the other way round" {
  var board = Board { id: 1, length: 1000, width: 200 }
  board = with_flaw(board, :top, :split, 990, 100, width: 100)
  board = with_flaw(board, :top, :split, 500, 190, length: 500)
  expect cuts_of(plans_for(Job { boards: [board], parts: [part(1, 1000, 97)] })[0])
    == [(:rip, 97), (:rip, 190), (:crosscut, 990)]
  expect cuts_of(plans_for(Job { boards: [board], parts: [part(1, 497, 200)] })[1])
    == [(:crosscut, 497), (:crosscut, 990), (:rip, 190)]
}

// Taking the longest first, each from the tightest place, would leave 300 mm and waste 94.
test "of the ways to cut every part, the one that saves most teak is found" {
  boards = clean_boards([(900, 50), (1003, 50)])
  parts = [part(1, 500, 50), part(2, 400, 50), part(3, 300, 50), part(4, 297, 50)]
  for plan in plans_for(Job { boards, parts }) {
    expect plan.parts_cut() == 4 and leftovers_of(plan) == [(397, 50)] and plan.tally().waste == 0
  }
}

test "a hidden part takes the sapwood, and the clear wood goes back on the rack" {
  plank = Board { id: 1, length: 1000, width: 50 }
  board = with_flaw(plank, :underside, :sapwood, each(0, 600), 0, length: 400)
  cleat = Part { ..part(1, 400, 50), seen: :neither }
  for plan in plans_for(Job { boards: [board], parts: [cleat] }) {
    expect leftovers_of(plan) == [(597, 50)]
    expect plan.layouts[0].pieces.any(piece => piece.use == :leftover(:clear))
  }
}
