// Which boards the search opens, and which it keeps whole.
import ./helpers { clean_boards, part, plans_for, with_flaw }
import ./board { Board, Face, Thickness }
import ./example
import ./geometry { Mm, SquareMm }
import ./job { Allowances, Job, Part, Shop }
import ./layout { Tally }
import ./plan { Plan }
import ./sawing { Kerf }

// The boards that a plan takes parts from.
fn opened(plan: Plan) -> List<Int> {
  plan.layouts.filter(it => it.tally().parts > 0).map(it => it.board.id)
}

test "a board that isn't needed is left whole" {
  boards = clean_boards([(1000, 100), (1000, 100)])
  for plan in plans_for(Job { boards, parts: [part(1, 450, 45, quantity: 4)] }) {
    expect plan.parts_cut() == 4
    expect plan.layouts.count(layout => layout.sawing.cuts.is_empty()) == 1
  }
}

test "a part comes only from a board that's thick enough, though a smaller one would do otherwise" {
  boards = [
    Board { id: 1, length: 400, width: 100 },
    Board { id: 2, length: 1000, width: 100, thickness: 26 },
  ]
  (thickness, board) = each((some(21), 1), (none, 1), (some(22), 2))
  parts = [Part { ..part(1, 400, 100), thickness }]
  shop = Shop { allowances: Allowances { face: 2 } }
  expect plans_for(Job { boards, parts, shop }).map(opened) == [[board], [board]]
}

test "a second board is opened only if the first can't hold both parts" {
  job = Job {
    boards: clean_boards([(1000, 100), (1000, 100)]),
    parts: [part(1, 700, 100), part(2, 150, 100)],
  }

  for plan in plans_for(job) {
    expect opened(plan).size == 1
    expect plan.layouts.any(
      it => it.tally() == Tally { parts: 85_000, leftovers: 0, sawdust: 600, waste: 14_400 }
    )
  }

  for plan in plans_for(Job { ..job, parts: [part(1, 700, 100), part(2, 300, 100)] }) {
    expect opened(plan) == [1, 2] and plan.parts_cut() == 2
  }
}

test "two boards are opened in place of one just when they hold less wood" {
  (length, ids): (Int, List<Int>) = each((620, [1]), (450, [2, 3]))
  boards = clean_boards([(1000, 100), (length, 100), (length, 100)])
  expect plans_for(Job { boards, parts: [part(1, 400, 100, quantity: 2)] }).map(opened)
    == [ids, ids]
}

test "a spare board doesn't make the example open three" {
  job = example.cockpit_table()
  for plan in plans_for(Job {
    ..job,
    boards: job.boards + [Board { id: 3, length: 1800, width: 240 }],
  }) {
    expect plan.parts_cut() == 14 and opened(plan).size <= 2
  }
}

test "a part comes from a split board's good end, and the clean board stays whole" {
  var boards = clean_boards([(1000, 100), (1000, 100)])
  boards[1] = with_flaw(boards[1], :top, :split, 0, 0, length: 800, width: 100)
  for plan in plans_for(Job { boards, parts: [part(1, 150, 100)] }) {
    expect opened(plan) == [2] and plan.tally().leftovers == 100_000
  }
}

// Boards and parts of one width, so that the best plan can be found by trying every way to share
// the parts out. A board is split from its good length onward, and the sizes are in squares.
data Stick { good: GoodSquares, split: u8, thickness: Thickness }
type GoodSquares = Int where 10 <= it <= 60

// Returns the most length in parts, and then the most good wood in boards that give none.
fn best_sharing(sticks: [Stick], parts: [Part], kerf: Mm) -> (Int, Int) {
  var best = (0, 0)
  choices = sticks.size + 1
  for sharing in 0..choices.pow(parts.size) {
    // The last share has the parts that are left out.
    var shares = List.filled(choices, List<Part>())
    for i, part in parts { shares[sharing / choices.pow(i) % choices].push(part) }
    var in_parts = 0, kept = 0, do_all_fit = true
    for i, stick in sticks {
      (good, length) = (stick.good * 10, shares[i].sum(it => it.length))
      in_parts += length
      if shares[i].is_empty() { kept += good * stick.thickness }
      if Mm(length) + kerf * (shares[i].size - 1) > Mm(good) { do_all_fit = false }
      if shares[i].any(it => (it.thickness else 0) > stick.thickness) { do_all_fit = false }
    }

    if do_all_fit and (in_parts, kept) > best { best = (in_parts, kept) }
  }

  best
}

test "a small job keeps as much good wood unopened as any way of cutting it could" (
  drawn: [Stick; 4],
  is_one_thickness: Bool,
  picks: [(u8, Thickness?); 4],
  count: u8,
  kerf: Kerf,
) {
  sticks = drawn.map(it => if is_one_thickness { Stick { ..it, thickness: 150 } } else { it })
  boards = List.filled_by(sticks.size, id => {
    (good, split) = (sticks[id].good * 10, Int(sticks[id].split) % 4 * 200)
    plank = Board { id, length: good + split, width: 20, thickness: sticks[id].thickness }
    with_flaw(plank, Face.all[id % 2], :split, good, 0, length: split, width: 20)
  })

  parts = List.filled_by(Int(count) % 4 + 1, id => Part {
    ..part(id, 40 + Int(picks[id].0), 20),
    thickness: picks[id].1,
  })

  (in_parts, kept) = best_sharing(sticks, parts, kerf)
  for plan in plans_for(Job { boards, parts, shop: Shop { kerf } }) {
    unopened = plan.layouts.filter(it => it.tally().parts == 0)
    expect plan.tally().parts == SquareMm(in_parts * 20)
    expect unopened.sum(it => sticks[it.board.id].good * 10 * it.board.thickness) == kept
  }
}

test "a short board stays whole if it's thick enough to hold more wood than a long one" {
  (thickness, board) = each((50, 1), (40, 2))
  boards = [
    Board { id: 1, length: 1000, width: 100 },
    Board { id: 2, length: 600, width: 100, thickness },
  ]
  parts = [Part { ..part(1, 400, 100), thickness: 18 }]
  expect plans_for(Job { boards, parts }).map(opened) == [[board], [board]]
}

// A large job gets few trials, and with no effort this gets one. Board 1 has room for the thick
// parts and one of the others.
test "thin parts don't use up the only board that the thick ones can come from" {
  boards = [
    Board { id: 1, length: 1606, width: 61, thickness: 32 },
    Board { id: 2, length: 3012, width: 189 },
  ]
  parts = [Part { ..part(1, 500, 61, quantity: 2), thickness: 32 }, part(2, 600, 61, quantity: 16)]
  expect plans_for(Job { boards, parts }, effort: 0).map(plan => plan.parts_missing()) == [0, 0]
}

test "a thick part doesn't take the place of a larger one, if there's no room for both" {
  boards = [
    Board { id: 1, length: 1000, width: 100, thickness: 32 },
    Board { id: 2, length: 100, width: 20 },
  ]
  parts = [Part { ..part(1, 500, 30), thickness: 32 }, part(2, 1000, 100)]
  expect plans_for(Job { boards, parts }, effort: 0).map(plan => plan.cut_of(parts[1])) == [1, 1]
}

test "the longer leftover comes from the thicker board" {
  var boards = clean_boards([(1000, 100), (1000, 100)])
  boards[each(0, 1)].thickness = 50
  for plan in plans_for(Job { boards, parts: [part(1, 600, 100), part(2, 700, 100)] }) {
    rack = plan.layouts.flat_map(
      layout => layout.pieces
        .filter(it => it.use is :leftover(_))
        .map(it => (it.rect.length(), layout.board.thickness))
    )
    expect rack.sorted() == [(297, 25), (397, 50)]
  }
}

test "of two boards that hold as much wood, a hidden part opens the blemished one" {
  var boards = clean_boards([(1000, 100), (1000, 100)])
  knotted = each(0, 1)
  boards[knotted] = with_flaw(boards[knotted], :top, :knot, 100, 40)
  for plan in plans_for(Job { boards, parts: [Part { ..part(1, 400, 100), seen: :neither }] }) {
    expect opened(plan) == [boards[knotted].id]
  }
}
