// Helpers for any test. Those that need a page are in visiting.tests.
import ./board { Board, Face, Flaw, RunOn, Square, Thickness }
import ./geometry { Direction, Mm, Rect, Span, SquareMm }
import ./job { Allowances, Job, Part, Seen, Shop }
import ./plan { Plan, checked_plans }
import ./sawing { Cut, Kerf }
import ./search { schemes_for, usual_effort }

// Plans a job as the page does.
pub fn plans_for(job: Job, effort: Int = usual_effort) -> List<Plan> {
  checked_plans(job, schemes_for(job, effort: effort)) else panic("the search broke a rule")
}

// How many parts the lengthwise plan cuts, and then the crosswise one.
pub fn parts_cut(job: Job) -> List<Int> { plans_for(job).map(plan => plan.parts_cut()) }

// Both of its faces are seen.
pub fn part(id: Int, length: Int, width: Int, quantity: Int = 1) -> Part {
  Part { id, name: "Part {id}", length, width, quantity, seen: :both_faces }
}

// The sizes of a plan's leftovers, with the longest first.
pub fn leftovers_of(plan: Plan) -> List<(Mm, Mm)> {
  pieces = plan.layouts.flat_map(layout => layout.pieces.filter(it => it.use is :leftover(_)))
  pieces.map(it => (it.rect.length(), it.rect.width())).sorted().reversed()
}

// A cut with a 3 mm blade.
pub fn cut_at(piece: Rect, direction: Direction, at: Mm) -> Cut {
  Cut.through(piece, direction, at, 3) else panic("the blade misses the piece")
}

// Boards of these lengths and widths, numbered from 1.
pub fn clean_boards(sizes: [(Int, Int)], thickness: Int = 25) -> List<Board> {
  List.filled_by(sizes.size, i => Board {
    id: i + 1,
    length: sizes[i].0,
    width: sizes[i].1,
    thickness,
  })
}

// Returns a board with a block of squares painted. The block is given in millimetres.
pub fn with_flaw(
  board: Board,
  face: Face,
  flaw: Flaw,
  x: Int,
  y: Int,
  length: Int = 10,
  width: Int = 10,
) -> Board {
  var painted = board
  edit flaws = if face is :top { painted.top } else { painted.underside }
  for column in x / 10..(x + length) / 10 {
    for row in y / 10..(y + width) / 10 { flaws[Square { column, row }] = flaw }
  }

  painted
}

// A small board for generated tests, whose sides needn't be whole squares.
pub data Sketch { length: SketchLength, width: SketchWidth, thickness: Thickness, dabs: List<Dab> }
pub data Dab { face: Face, flaw: Flaw, column: u8, row: u8, is_long: Bool }
pub type SketchLength = Int where 100 <= it <= 160
pub type SketchWidth = Int where 20 <= it <= 65

pub fn board_of(sketch: Sketch, id: Int = 1) -> Board {
  var board = Board { id, length: sketch.length, width: sketch.width, thickness: sketch.thickness }
  for dab in sketch.dabs {
    (x, y) = (Int(dab.column) % 16 * 10, Int(dab.row) % 7 * 10)
    board = with_flaw(board, dab.face, dab.flaw, x, y, length: if dab.is_long { 40 } else { 10 })
  }

  board
}

// A small job for generated tests.
pub data JobSketch {
  boards: (Sketch, Sketch),
  needs: (Need, Need, Need),
  kerf: Kerf,
  trimming: Trimming,
}

pub type Trimming = nothing | slight(Allowances) | full(Allowances)
pub data Need { length: u8, width: u8, thickness: Thickness?, quantity: u8, seen: Seen }

pub fn job_of(sketch: JobSketch) -> Job {
  Job {
    boards: [board_of(sketch.boards.0, 1), board_of(sketch.boards.1, 2)],
    parts: [part_for(sketch.needs.0, 1), part_for(sketch.needs.1, 2), part_for(sketch.needs.2, 3)],
    shop: Shop {
      kerf: sketch.kerf,
      shortest_leftover: 30,
      narrowest_leftover: 12,
      allowances: allowances_of(sketch.trimming),
    },
  }
}

// The largest allowances leave little room on such small boards, so most are scaled down.
pub fn allowances_of(trimming: Trimming) -> Allowances {
  match trimming {
    :nothing => Allowances {}
    :slight(it) => Allowances { ..it, end: it.end % 13, edge: it.edge % 4, split: it.split % 30 }
    :full(it) => it
  }
}

fn part_for(need: Need, id: Int) -> Part {
  Part {
    id,
    name: "Part {id}",
    length: 10 + Int(need.length) % 80,
    width: 10 + Int(need.width) % 30,
    thickness: need.thickness,
    quantity: 1 + Int(need.quantity) % 4,
    seen: need.seen,
  }
}

// A slow and plain test of a place, which asks the board about each square under it.
pub fn is_good_wood(board: Board, rect: Rect, seen: Seen, show_face: Face) -> Bool {
  for column in rect.along.from.units / 100..=(rect.along.to.units - 1) / 100 {
    for row in rect.across.from.units / 100..=(rect.across.to.units - 1) / 100 {
      for face in Face.all {
        flaws = if face is :top { board.top } else { board.underside }
        flaw = flaws.get(Square { column, row }) else continue
        is_seen = seen is :both_faces or (seen is :one_face and face == show_face)
        if flaw is :split or is_seen { return false }
      }
    }
  }

  true
}

// Whether no split that's on the board is within `run_on` of this place, along the grain.
pub fn is_far_from_splits(board: Board, rect: Rect, run_on: RunOn) -> Bool {
  from = max(rect.along.from - Mm(run_on), 0)
  to = min(rect.along.to + Mm(run_on), Mm(board.length))
  is_good_wood(board, Rect { ..rect, along: Span { from, to } }, :neither, :top)
}

// Whether a board that's had the allowance planed off each face could still give this part.
pub fn can_be_planed_to(board: Board, part: Part, allowances: Allowances) -> Bool {
  board.thickness - allowances.face - allowances.face >= (part.thickness else return true)
}

// Whether this wood, once it's been trimmed and planed by the allowances, is the part.
pub fn finishes_as(
  board: Board,
  blank: Rect,
  part: Part,
  show_face: Face,
  allowances: Allowances,
) -> Bool {
  (end, edge) = (Mm(allowances.end), Mm(allowances.edge))
  (length, width) = (blank.length() - end - end, blank.width() - edge - edge)
  (length, width) == (Mm(part.length), Mm(part.width))
    and can_be_planed_to(board, part, allowances)
    and is_far_from_splits(board, blank, allowances.split)
    and is_good_wood(
      board,
      Rect.at(blank.along.from + end, blank.across.from + edge, length, width),
      part.seen,
      show_face,
    )
}

// Counts the wood that has no split, a square millimetre at a time.
pub fn count_split_free(board: Board, run_on: RunOn) -> SquareMm {
  var count = 0
  for x in 0..board.length {
    for y in 0..board.width {
      if is_far_from_splits(board, Rect.at(Mm(x), Mm(y), 1, 1), run_on) { count += 1 }
    }
  }

  SquareMm(count)
}

// Where a part could start on one side of a piece: at its edge, or at any whole millimetre. Flaws
// end on whole millimetres, so a part that's anywhere else could slide back to one of these.
fn starts_in(side: Span, size: Int) -> List<Mm> {
  var starts = List<Mm>(), at = Mm(side.from)
  while at + Mm(size) <= side.to {
    starts.push(at)
    at = Mm(at.to_int(:down) + 1)
  }

  starts
}

// Tries a part's blank at every millimetre of a piece.
pub fn fits_anywhere(
  board: Board,
  piece: Rect,
  part: Part,
  show_face: Face,
  allowances: Allowances,
) -> Bool {
  (length, width) = (part.length + allowances.end * 2, part.width + allowances.edge * 2)
  for x in starts_in(piece.along, length) {
    for y in starts_in(piece.across, width) {
      if finishes_as(board, Rect.at(x, y, Mm(length), Mm(width)), part, show_face, allowances) {
        return true
      }
    }
  }

  false
}
