import json
import ./helpers {
  JobSketch, clean_boards, finishes_as, fits_anywhere, is_far_from_splits, job_of, plans_for,
  with_flaw,
}
import ./board { Board, Face, Flaw, Thickness }
import ./example
import ./geometry { Mm, Rect, Span, area_of }
import ./job { Allowances, Part, Seen, Shop }
import ./layout { Layout, Tally, Use }
import ./plan { Plan }
import ./sawing { Kerf }

fn parts_cut(job: Job) -> List<Int> { plans_for(job).map(plan => plan.parts_cut()) }

fn part(id: Int, length: Int, width: Int, quantity: Int = 1) -> Part {
  Part { id, name: "Part {id}", length, width, quantity, seen: :both_faces }
}

test "strips of different lengths come out only when the board is ripped first" {
  parts = [part(1, 700, 50), part(2, 297, 50), part(3, 550, 40), part(4, 447, 40)]
  expect parts_cut(Job { boards: [Board { id: 1, length: 1000, width: 93 }], parts }) == [4, 3]
}

test "blocks of different widths come out only when the board is crosscut first" {
  parts = [part(1, 600, 70), part(2, 600, 27), part(3, 397, 55), part(4, 397, 42)]
  expect parts_cut(Job { boards: [Board { id: 1, length: 1000, width: 100 }], parts }) == [3, 4]
}

test "ten parts need room for nine passes of a 3.2 mm blade, and a tenth takes off what's over" {
  job = Job {
    boards: [Board { id: 1, length: 1029, width: 50 }],
    parts: [part(1, 100, 50, quantity: 10)],
    shop: Shop { kerf: 3.2 },
  }

  for plan in plans_for(job) {
    blades = plan.layouts[0].sawing.cuts.map(cut => cut.blade.size())
    expect plan.parts_cut() == 10 and blades.sorted() == [Mm(0.2)] + List.filled(9, Mm(3.2))
    expect plan.tally() == Tally { parts: 50_000, leftovers: 0, sawdust: 1450, waste: 0 }
  }
}

fn one_rail(board: Board, allowances: Allowances) -> List<Plan> {
  plans_for(Job { boards: [board], parts: [part(1, 400, 60)], shop: Shop { allowances } })
}

test "a part counts at its finished size, and the rest of its blank is waste" {
  [lengthwise, crosswise] = one_rail(
    Board { id: 1, length: 1000, width: 100 },
    Allowances { end: 10, edge: 2 },
  ) else panic("not two plans")
  expect crosswise.is_better_than(lengthwise)
  expect leftovers_of(crosswise) == [(577, 100), (420, 33)]
  expect crosswise.tally() == Tally { parts: 24_000, leftovers: 71_560, sawdust: 1560, waste: 2880 }
  expect leftovers_of(lengthwise) == [(1000, 33), (577, 64)]
  expect lengthwise.tally()
    == Tally { parts: 24_000, leftovers: 69_928, sawdust: 3192, waste: 2880 }
}

test "a board that's just the size of a blank is opened with no cuts" {
  for plan in one_rail(Board { id: 1, length: 420, width: 64 }, Allowances { end: 10, edge: 2 }) {
    expect plan.boards_opened() == 1 and plan.cut_count() == 0
    expect plan.tally() == Tally { parts: 24_000, leftovers: 0, sawdust: 0, waste: 2880 }
  }
}

test "a blemish may lie in what's trimmed off an end or an edge" {
  (board, allowances, blank) = each(
    (
      with_flaw(Board { id: 1, length: 415, width: 60 }, :top, :knot, 0, 0, width: 60),
      Allowances { end: 5 },
      Rect.at(5, 0, 410, 60),
    ),
    (
      with_flaw(Board { id: 1, length: 400, width: 73 }, :top, :knot, 200, 0),
      Allowances { edge: 3 },
      Rect.at(0, 7, 400, 66),
    ),
  )
  for plan in one_rail(board, allowances) {
    expect plan.layouts[0].pieces.filter(it => it.use is :part(_, _)).map(it => it.rect) == [blank]
  }
}

test "a blank may be larger than any board could be" {
  job = Job {
    boards: [Board { id: 1, length: 6000, width: 600 }],
    parts: [part(1, 6000, 600), part(2, 5900, 580)],
    shop: Shop { allowances: Allowances { end: 50, edge: 10 } },
  }

  expect parts_cut(job) == [1, 1]
}

test "parts are cut on both sides of a split, until it runs on too far" {
  board =
    with_flaw(Board { id: 1, length: 1000, width: 50 }, :top, :split, 490, 0, length: 20, width: 50)
  (split, parts, tally) = each(
    (
      30,
      [part(1, 460, 50, quantity: 2)],
      Tally { parts: 46_000, leftovers: 0, sawdust: 300, waste: 3700 },
    ),
    (
      40,
      [part(1, 460, 50, quantity: 2)],
      Tally { parts: 0, leftovers: 45_000, sawdust: 0, waste: 5000 },
    ),
    (
      0,
      [part(1, 490, 50, quantity: 2)],
      Tally { parts: 49_000, leftovers: 0, sawdust: 300, waste: 700 },
    ),
  )
  job = Job { boards: [board], parts, shop: Shop { allowances: Allowances { split } } }
  expect plans_for(job).map(plan => plan.tally()) == [tally, tally]
}

test "a split along one edge doesn't run across the grain" {
  board = with_flaw(Board { id: 1, length: 1000, width: 100 }, :top, :split, 490, 0, length: 20)
  shop = Shop { allowances: Allowances { split: 200 } }
  expect parts_cut(Job { boards: [board], parts: [part(1, 1000, 90)], shop }) == [1, 1]
}

test "a part is never turned across the grain" {
  boards: List<Board> = [Board { id: 1, length: 1000, width: 100 }]
  expect parts_cut(Job { boards, parts: [part(1, 90, 101)] }) == [0, 0]
}

test "the hidden part takes the knot, though it's larger and would be placed first" {
  board = with_flaw(Board { id: 1, length: 903, width: 50 }, :top, :knot, 450, 20)
  parts = [Part { ..part(1, 500, 50), seen: :neither }, part(2, 400, 50)]
  expect parts_cut(Job { boards: [board], parts }) == [2, 2]
}

test "a board that isn't needed is left whole" {
  boards = clean_boards([(1000, 100), (1000, 100)])
  for plan in plans_for(Job { boards, parts: [part(1, 450, 45, quantity: 4)] }) {
    expect plan.parts_cut() == 4
    expect plan.layouts.count(layout => layout.sawing.cuts.is_empty()) == 1
  }
}

// The boards that a plan takes parts from.
fn opened(plan: Plan) -> List<Int> {
  plan.layouts.filter(it => it.tally().parts > 0).map(it => it.board.id)
}

test "a part comes only from a board that's thick enough, though a smaller one would do otherwise" {
  boards = [
    Board { id: 1, length: 400, width: 100 },
    Board { id: 2, length: 1000, width: 100, thickness: 26 },
  ]
  (thickness, board) = each((some(21), 1), (none, 1), (some(22), 2))
  parts = [Part { ..part(1, 400, 100), thickness }]
  shop = Shop { allowances: Allowances { face: 2 } }
  expect plans_for(Job { boards, parts, shop }).map(opened) == [[board], [board]]
}

test "a second board is opened only if the first can't hold both parts" {
  job = Job {
    boards: clean_boards([(1000, 100), (1000, 100)]),
    parts: [part(1, 700, 100), part(2, 150, 100)],
  }

  for plan in plans_for(job) {
    expect opened(plan).size == 1
    expect plan.layouts.any(
      it => it.tally() == Tally { parts: 85_000, leftovers: 0, sawdust: 600, waste: 14_400 }
    )
  }

  for plan in plans_for(Job { ..job, parts: [part(1, 700, 100), part(2, 300, 100)] }) {
    expect opened(plan) == [1, 2] and plan.parts_cut() == 2
  }
}

test "two boards are opened in place of one just when they hold less wood" {
  (length, ids): (Int, List<Int>) = each((620, [1]), (450, [2, 3]))
  boards = clean_boards([(1000, 100), (length, 100), (length, 100)])
  expect plans_for(Job { boards, parts: [part(1, 400, 100, quantity: 2)] }).map(opened)
    == [ids, ids]
}

test "a spare board doesn't make the example open three" {
  job = example.cockpit_table()
  for plan in plans_for(Job {
    ..job,
    boards: job.boards + [Board { id: 3, length: 1800, width: 240 }],
  }) {
    expect plan.parts_cut() == 14 and opened(plan).size <= 2
  }
}

test "a part comes from a split board's good end, and the clean board stays whole" {
  var boards = clean_boards([(1000, 100), (1000, 100)])
  boards[1] = with_flaw(boards[1], :top, :split, 0, 0, length: 800, width: 100)
  for plan in plans_for(Job { boards, parts: [part(1, 150, 100)] }) {
    expect opened(plan) == [2] and plan.tally().leftovers == 100_000
  }
}

// Boards and parts of one width, so that the best plan can be found by trying every way to share
// the parts out. A board is split from its good length onward, and the sizes are in squares.
data Stick { good: GoodSquares, split: u8, thickness: Thickness }
type GoodSquares = Int where 10 <= it <= 60

// Returns the most length in parts, and then the most good wood in boards that give none.
fn best_sharing(sticks: [Stick], parts: [Part], kerf: Mm) -> (Int, Int) {
  var best = (0, 0)
  choices = sticks.size + 1
  for sharing in 0..choices.pow(parts.size) {
    // The last share has the parts that are left out.
    var shares = List.filled(choices, List<Part>())
    for i, part in parts { shares[sharing / choices.pow(i) % choices].push(part) }
    var in_parts = 0, kept = 0, do_all_fit = true
    for i, stick in sticks {
      (good, length) = (stick.good * 10, shares[i].sum(it => it.length))
      in_parts += length
      if shares[i].is_empty() { kept += good * stick.thickness }
      if Mm(length) + kerf * (shares[i].size - 1) > Mm(good) { do_all_fit = false }
      if shares[i].any(it => (it.thickness else 0) > stick.thickness) { do_all_fit = false }
    }

    if do_all_fit and (in_parts, kept) > best { best = (in_parts, kept) }
  }

  best
}

test "a small job keeps as much good wood unopened as any way of cutting it could" (
  drawn: [Stick; 4],
  is_one_thickness: Bool,
  picks: [(u8, Thickness?); 4],
  count: u8,
  kerf: Kerf,
) {
  sticks = drawn.map(it => if is_one_thickness { Stick { ..it, thickness: 150 } } else { it })
  boards = List.filled_by(sticks.size, id => {
    (good, split) = (sticks[id].good * 10, Int(sticks[id].split) % 4 * 200)
    plank = Board { id, length: good + split, width: 20, thickness: sticks[id].thickness }
    with_flaw(plank, Face.all[id % 2], :split, good, 0, length: split, width: 20)
  })

  parts = List.filled_by(Int(count) % 4 + 1, id => Part {
    ..part(id, 40 + Int(picks[id].0), 20),
    thickness: picks[id].1,
  })

  (in_parts, kept) = best_sharing(sticks, parts, kerf)
  for plan in plans_for(Job { boards, parts, shop: Shop { kerf } }) {
    unopened = plan.layouts.filter(it => it.tally().parts == 0)
    expect plan.tally().parts == SquareMm(in_parts * 20)
    expect unopened.sum(it => sticks[it.board.id].good * 10 * it.board.thickness) == kept
  }
}

test "a short board stays whole if it's thick enough to hold more wood than a long one" {
  (thickness, board) = each((50, 1), (40, 2))
  boards = [
    Board { id: 1, length: 1000, width: 100 },
    Board { id: 2, length: 600, width: 100, thickness },
  ]
  parts = [Part { ..part(1, 400, 100), thickness: 18 }]
  expect plans_for(Job { boards, parts }).map(opened) == [[board], [board]]
}

// A large job gets few trials, and with no effort this gets one. Board 1 has room for the thick
// parts and one of the others.
test "thin parts don't use up the only board that the thick ones can come from" {
  boards = [
    Board { id: 1, length: 1606, width: 61, thickness: 32 },
    Board { id: 2, length: 3012, width: 189 },
  ]
  parts = [Part { ..part(1, 500, 61, quantity: 2), thickness: 32 }, part(2, 600, 61, quantity: 16)]
  expect plans_for(Job { boards, parts }, effort: 0).map(plan => plan.parts_missing()) == [0, 0]
}

test "a thick part doesn't take the place of a larger one, if there's no room for both" {
  boards = [
    Board { id: 1, length: 1000, width: 100, thickness: 32 },
    Board { id: 2, length: 100, width: 20 },
  ]
  parts = [Part { ..part(1, 500, 30), thickness: 32 }, part(2, 1000, 100)]
  expect plans_for(Job { boards, parts }, effort: 0).map(plan => plan.cut_of(parts[1])) == [1, 1]
}

test "the longer leftover comes from the thicker board" {
  var boards = clean_boards([(1000, 100), (1000, 100)])
  boards[each(0, 1)].thickness = 50
  for plan in plans_for(Job { boards, parts: [part(1, 600, 100), part(2, 700, 100)] }) {
    rack = plan.layouts.flat_map(
      layout => layout.pieces
        .filter(it => it.use is :leftover(_))
        .map(it => (it.rect.length(), layout.board.thickness))
    )
    expect rack.sorted() == [(297, 25), (397, 50)]
  }
}

test "a job with no parts has plans with no cuts" {
  job = Job { ..example.cockpit_table(), parts: [] }
  expect plans_for(job).map(plan => plan.cut_count()) == [0, 0]
}

test "the example can be cut in full, and always in the same way" {
  plans = plans_for(example.cockpit_table())
  expect plans[1].is_better_than(plans[0])
    and (plans[1].parts_cut(), plans[1].cut_count()) == (14, 29)
  expect plans == plans_for(example.cockpit_table())
}

test "any job comes back from its file as it was, and gets the same plans" (sketch: JobSketch) {
  job = job_of(sketch)
  reopened = json.decode<Job>(json.encode(job))
  expect reopened == job and plans_for(reopened, effort: 2000) == plans_for(job, effort: 2000)
}

test "a file as the page has written it is read and planned" {
  job = json.decode<Job>(
    `{"boards":[{"id":1,"length":500,"width":50,"top":[[{"x":0,"y":0},"knot"]],"underside":[[{"x":30,"y":2},"split"]]}],"parts":[{"id":1,"name":"Rail","length":140,"width":50,"quantity":4,"seen":"both_faces"}],"shop":{"kerf":4,"shortest_leftover":200,"narrowest_leftover":25}}`
  )
  knotted = with_flaw(Board { id: 1, length: 500, width: 50 }, :top, :knot, 0, 0)
  expect job.boards == [with_flaw(knotted, :underside, :split, 300, 20)] and job.shop.kerf == 4
  expect job.parts == [Part { ..part(1, 140, 50, quantity: 4), name: "Rail" }]
  expect parts_cut(job) == [3, 3]
}

// A number that changes if any of a plan's cuts moves, or any part does.
fn fingerprint(plan: Plan) -> Int {
  var numbers = List<Int>()
  for layout in plan.layouts {
    for rect in layout.sawing.cuts.map(cut => cut.sawdust()) {
      numbers.extend(
        [rect.along.from, rect.along.to, rect.across.from, rect.across.to].map(it => it.units)
      )
    }

    for piece in layout.pieces {
      numbers.push(if piece.use is :part(it, face) { it.id * 2 + Int(face) } else { -1 })
    }
  }

  var print = 0
  for number in numbers { print = (print * 31 + number + 1) % 1_000_003 }
  print
}

// The numbers were taken before boards had a thickness, or jobs had allowances.
test "the example and older jobs get the plans that they always did" {
  set_time_limit(120s)
  spare = Board { id: 3, length: 2500, width: 260 }
  jobs = [
    example.cockpit_table(),
    planted_job(1),
    Job { ..planted_job(2), boards: planted_job(2).boards + [spare] },
    Job { ..planted_job(3), parts: planted_job(3).parts[..7], shop: Shop { kerf: 3.2 } },
  ]

  expect jobs.flat_map(job => plans_for(job).map(fingerprint))
    == [505_453, 415_478, 555_578, 15_389, 2960, 920_864, 132_069, 76_818]
}

// `piece` is the number of the piece that this wood is in, or -1 once it's sawdust.
data Block { x: Mm, y: Mm, area: SquareMm, piece: Int = 0 }

// A board has too many cells to saw singly, so they go in blocks that no cut or piece divides.
fn blocks_of(layout: Layout) -> List<Block> {
  rects = [layout.board.rect()]
    + layout.sawing.pieces
    + layout.sawing.cuts.flat_map(cut => [cut.piece, cut.sawdust()])
  (xs, ys) = (edges_of(rects.map(it => it.along)), edges_of(rects.map(it => it.across)))
  var blocks = List<Block>()
  for i in 1..xs.size {
    for j in 1..ys.size {
      area = SquareMm.units((xs[i] - xs[i - 1]).units * (ys[j] - ys[j - 1]).units)
      blocks.push(Block { x: xs[i - 1], y: ys[j - 1], area })
    }
  }

  blocks
}

fn edges_of(spans: [Span]) -> List<Mm> {
  var edges = List<Mm>()
  for span in spans {
    for edge in [span.from, span.to] {
      if not edges.has(edge) { edges.push(edge) }
    }
  }

  edges.sorted()
}

fn Block.is_in(self, rect: Rect) -> Bool {
  rect.along.from <= @x < rect.along.to and rect.across.from <= @y < rect.across.to
}

// Returns the number of the piece that this rectangle is, and expects it to be all of one.
fn piece_at(blocks: [Block], rect: Rect) -> Int {
  number = blocks.first_where(it => it.is_in(rect))?.piece else panic("it's off the board")
  expect number >= 0 and blocks.all(it => (it.piece == number) == it.is_in(rect))
  number
}

// Saws the board block by block, with none of the rules' own code.
fn saw_blocks(layout: Layout) -> List<Block> {
  var blocks = blocks_of(layout)
  for number, cut in layout.sawing.cuts {
    in_hand = piece_at(blocks, cut.piece)
    for edit block in blocks {
      at = if cut.direction is :rip { block.y } else { block.x }
      if block.piece == in_hand and at >= cut.blade.from {
        block.piece = if at < cut.blade.to { -1 } else { number + 1 }
      }
    }
  }

  blocks
}

fn check_the_sawing(job: Job) {
  for plan in plans_for(job, effort: 2000) {
    missing = job.parts.filter(part => plan.cut_of(part) < part.quantity)
    for layout in plan.layouts {
      blocks = saw_blocks(layout)
      expect blocks.filter(it => it.piece == -1).sum(it => it.area) == layout.tally().sawdust
      for piece in layout.pieces {
        number = piece_at(blocks, piece.rect)
        expect blocks.filter(it => it.piece == number).sum(it => it.area) == piece.rect.area()
        if piece.use is :part(part, show_face) {
          expect finishes_as(layout.board, piece.rect, part, show_face, job.shop.allowances)
        } else {
          if piece.use is :leftover(_) and layout.is_opened() {
            expect is_far_from_splits(layout.board, piece.rect, job.shop.allowances.split)
          }

          expect not missing.any(
            part => Face.all.any(
              face => fits_anywhere(layout.board, piece.rect, part, face, job.shop.allowances)
            )
          )
        }
      }
    }
  }
}

test "any job's cuts free its parts, and no offcut could hold a part that's missing" (
  sketch: JobSketch,
) {
  check_the_sawing(job_of(sketch))
}

// A short search cuts as much from one of these boards as it did from both.
test "a board isn't spared while it could hold a part that's missing" {
  split = with_flaw(Board { id: 1, length: 100, width: 21 }, :underside, :split, 0, 10, length: 40)
  check_the_sawing(Job {
    boards: [split, Board { id: 2, length: 100, width: 20 }],
    parts: [part(1, 10, 10), part(2, 81, 11), part(3, 10, 12)],
    shop: Shop { kerf: 9.1, shortest_leftover: 30, narrowest_leftover: 12 },
  })
}

fn cuts_of(plan: Plan) -> List<(Direction, Mm)> {
  plan.layouts[0].sawing.cuts.map(cut => (cut.direction, cut.blade.from))
}

// The sizes of a plan's leftovers, with the longest first.
fn leftovers_of(plan: Plan) -> List<(Mm, Mm)> {
  pieces = plan.layouts.flat_map(layout => layout.pieces.filter(it => it.use is :leftover(_)))
  pieces.map(it => (it.rect.length(), it.rect.width())).sorted().reversed()
}

test "a split end is trimmed off what a part leaves" {
  plank = Board { id: 1, length: 1000, width: 60 }
  board = with_flaw(plank, each(Face.top, Face.underside), :split, 900, 0, length: 100, width: 60)
  for plan in plans_for(Job { boards: [board], parts: [part(1, 400, 60)] }) {
    expect leftovers_of(plan) == [(497, 60)]
  }
}

test "no usable leftover could be sawn out of any job's waste" (sketch: JobSketch) {
  job = job_of(sketch)
  least = Part {
    ..part(0, job.shop.shortest_leftover, job.shop.narrowest_leftover),
    seen: :neither,
  }

  for plan in plans_for(job, effort: 2000) {
    for layout in plan.layouts {
      for piece in layout.pieces {
        if piece.use is :waste {
          expect not fits_anywhere(layout.board, piece.rect, least, :top, Allowances {
            split: job.shop.allowances.split,
          })
        }
      }
    }
  }
}

// Whether each strip of the board's whole length is as narrow as a part or a leftover in it by the
// time that it's crosscut. For crosswise first, it's the same with length and width swapped.
fn goes_first(layout: Layout, first: Direction) -> Bool {
  layout.sawing.cuts.all(cut => {
    kept = layout.pieces.filter(it => it.use is not :waste and cut.piece.contains(it.rect))
    match (first, cut.direction) {
      (:rip, :crosscut) if cut.piece.length() == Mm(layout.board.length) =>
        kept.any(it => it.rect.across == cut.piece.across)
      (:crosscut, :rip) if cut.piece.width() == Mm(layout.board.width) =>
        kept.any(it => it.rect.along == cut.piece.along)
      else => true
    }
  })
}

test "any job's two plans go lengthwise first and crosswise first" (sketch: JobSketch) {
  [lengthwise, crosswise] = plans_for(job_of(sketch), effort: 2000) else panic("not two plans")
  expect lengthwise.first == :rip and lengthwise.layouts.all(it => goes_first(it, :rip))
  expect crosswise.first == :crosscut and crosswise.layouts.all(it => goes_first(it, :crosscut))
}

// The part takes the whole of one edge or one end, and the corner that's farthest from it is split.
test "a whole strip is ripped before its split is crosscut off, and a block the other way round" {
  var board = Board { id: 1, length: 1000, width: 200 }
  board = with_flaw(board, :top, :split, 990, 100, width: 100)
  board = with_flaw(board, :top, :split, 500, 190, length: 500)
  expect cuts_of(plans_for(Job { boards: [board], parts: [part(1, 1000, 97)] })[0])
    == [(:rip, 97), (:rip, 190), (:crosscut, 990)]
  expect cuts_of(plans_for(Job { boards: [board], parts: [part(1, 497, 200)] })[1])
    == [(:crosscut, 497), (:crosscut, 990), (:rip, 190)]
}

// Makes a job backward, so that all of its parts are known to fit. The boards are cut up at random.
// Most pieces become parts, a little smaller than they could be, and the others get a flaw.
fn planted_job(seed: Int) -> Job {
  var rng = random.new(seed), boards = List<Board>(), parts = List<Part>()
  for id in 1..=2 {
    var board = Board { id, length: rng.between(120, 240) * 10, width: rng.between(15, 26) * 10 }
    for rect in random_pieces(board.rect(), edit rng) {
      (x, y) =
        (whole(rect.along.from + rect.along.to) / 2, whole(rect.across.from + rect.across.to) / 2)
      seen = Seen.all[rng.below(3)]
      if rng.chance(0.25) {
        board = with_flaw(board, :top, :split, x, y)
      } else {
        if seen is not :both_faces {
          board = with_flaw(board, Face.all[rng.below(2)], :knot, x, y)
        }

        (length, width) =
          (whole(rect.length()) - rng.between(3, 40), whole(rect.width()) - rng.between(3, 8))
        parts.push(Part { ..part(parts.size, length, width), seen })
      }
    }

    boards.push(board)
  }

  Job { boards, parts }
}

fn whole(measure: Mm) -> Int { measure.to_int(:down) }

fn random_pieces(board: Rect, edit rng: random.Rng) -> List<Rect> {
  var pieces: List<Rect> = [board]
  for _ in 0..9 {
    pieces.sort_by(piece => piece.area())
    piece = pieces.pop() else break
    direction: Direction = if piece.width() >= 80 and rng.chance(0.5) { :rip } else { :crosscut }
    side = piece.divided_by(direction)
    at = side.from + Mm(whole(side.size()) * rng.between(35, 65) / 100)
    pieces.push(piece.band(direction, Span { from: side.from, to: at }))
    pieces.push(piece.band(direction, Span { from: at, to: side.to }))
  }

  pieces
}

// The search isn't exhaustive, so this is a measure of it. The seeds are fixed.
test "nine in ten tight jobs that can be cut in full are" {
  set_time_limit(120s)
  var solved = 0
  for seed in 0..50 {
    if plans_for(planted_job(seed)).any(plan => plan.parts_cut() == plan.parts_wanted()) {
      solved += 1
    }
  }

  expect solved >= 45
}

// This is a measure as well. When its limit was set, none of the 16 plans opened more.
test "a spare board seldom makes a tight job open more wood" {
  set_time_limit(120s)
  spare = Board { id: 3, length: 2500, width: 260 }
  var could = 0, did = 0
  for seed in 0..8 {
    job = planted_job(seed)
    with_spare = plans_for(Job { ..job, boards: job.boards + [spare] })
    for i, plan in plans_for(job) {
      if plan.parts_missing() > 0 { continue }
      expect with_spare[i].parts_missing() == 0
      could += 1
      if with_spare[i].layouts.sum(it => it.kept_whole) >= spare.rect().area() { did += 1 }
    }
  }

  expect could >= 14 and did >= could - 1
}

test "of two boards that hold as much wood, a hidden part opens the blemished one" {
  var boards = clean_boards([(1000, 100), (1000, 100)])
  knotted = each(0, 1)
  boards[knotted] = with_flaw(boards[knotted], :top, :knot, 100, 40)
  for plan in plans_for(Job { boards, parts: [Part { ..part(1, 400, 100), seen: :neither }] }) {
    expect opened(plan) == [boards[knotted].id]
  }
}

// Taking the longest first, each from the tightest place, would leave 300 mm and waste 94.
test "of the ways to cut every part, the one that saves most teak is found" {
  boards = clean_boards([(900, 50), (1003, 50)])
  parts = [part(1, 500, 50), part(2, 400, 50), part(3, 300, 50), part(4, 297, 50)]
  for plan in plans_for(Job { boards, parts }) {
    expect plan.parts_cut() == 4 and leftovers_of(plan) == [(397, 50)] and plan.tally().waste == 0
  }
}

test "a hidden part takes the sapwood, and the clear wood goes back on the rack" {
  plank = Board { id: 1, length: 1000, width: 50 }
  board = with_flaw(plank, :underside, :sapwood, each(0, 600), 0, length: 400)
  cleat = Part { ..part(1, 400, 50), seen: :neither }
  for plan in plans_for(Job { boards: [board], parts: [cleat] }) {
    expect leftovers_of(plan) == [(597, 50)]
    expect plan.layouts[0].pieces.any(piece => piece.use == :leftover(:clear))
  }
}

fn area_where(plan: Plan, is_counted: fn(Use) -> Bool) -> SquareMm {
  plan.layouts.sum(
    it => it.pieces.filter(piece => is_counted(piece.use)).sum(piece => piece.rect.area())
  )
}

// This is a measure too. With half of each job's parts dropped, the search has wood to spare. When
// the limits were set, its figures were 90%, 60%, 44%, 62% and 424 cuts.
test "most of the spare wood in roomy jobs is saved, in large and clear pieces and with few cuts" {
  set_time_limit(120s)
  var plans = List<Plan>()
  for seed in 0..12 {
    job = planted_job(seed)
    plans.append(plans_for(Job { ..job, parts: job.parts.filter(part => part.id % 2 == 0) }))
  }

  spare = plans.sum(plan => plan.tally().total() - plan.tally().parts)
  saved = plans.sum(plan => plan.tally().leftovers)
  kept_whole = plans.sum(plan => plan.layouts.sum(it => it.kept_whole))
  clear = plans.sum(plan => area_where(plan, use => use == :leftover(:clear)))
  in_largest =
    plans.sum(plan => leftovers_of(plan).map(size => area_of(size.0, size.1)).max() else 0)
  expect saved * 100 >= spare * 88
  expect kept_whole * 100 >= spare * 58

  // A board that's kept whole keeps its blemishes too, so it's left out of this share.
  expect clear * 100 >= (spare - kept_whole) * 41
  expect in_largest * 100 >= spare * 59
  expect plans.sum(plan => plan.cut_count()) <= 460
}

test "a job at all of the limits is planned" {
  set_time_limit(120s)
  boards = List.filled_by(
    12,
    id => with_flaw(Board { id, length: 6000, width: 600 }, :top, :split, 5990, 590),
  )
  parts = List.filled_by(40, id => part(id, 10 + id * 5, 10 + id, quantity: 99))

  // The parts have more wood than four boards do.
  for plan in plans_for(Job { boards, parts }) {
    expect plan.parts_cut() == 3960 and plan.boards_opened() == 5
  }
}

test "a job at all of the limits is planned in good time, with flaws all over its boards" {
  set_time_limit(30s)
  is_rough = each(false, true)
  var rng = random.new(1), boards = List<Board>()
  for id in 0..12 {
    var board = Board {
      id,
      length: 6000,
      width: 600,
      thickness: if is_rough { 20 + id } else { 25 },
    }

    for _ in 0..600 {
      (face, flaw) = (Face.all[rng.below(2)], Flaw.all[rng.below(3)])
      board = with_flaw(board, face, flaw, rng.below(600) * 10, rng.below(60) * 10)
    }

    boards.push(board)
  }

  parts = List.filled_by(40, id => Part {
    ..part(id, 10 + id * 5, 10 + id, quantity: 99),
    thickness: if is_rough { 10 + id % 12 } else { none },
    seen: Seen.all[id % 3],
  })

  allowances = if is_rough {
    Allowances { end: 10, edge: 2, face: 2, split: 50 }
  } else {
    Allowances {}
  }

  expect parts_cut(Job { boards, parts, shop: Shop { allowances } }) == [3960, 3960]
}
