// The pieces that a plan puts back on the rack, and the next job that's started from them.
import ./board { Board }
import ./geometry { Rect }
import ./job { Job, most_boards }
import ./layout { Grade, Layout, Piece }
import ./offcut { board_from, can_be_a_board, is_made_from, stays_clear }
import ./plan { Plan }

// `source` is the position of the layout that it's in.
pub data Leftover { source: Size, rect: Rect, grade: Grade }

spec fn is_left_by(layouts: [Layout], it: Leftover) -> Bool {
  it.source < layouts.size
    and layouts[it.source].pieces.has(Piece { rect: it.rect, use: :leftover(it.grade) })
}

spec fn has_leftovers_of(rack: [Leftover], source: Size, pieces: [Piece]) -> Bool {
  every piece in pieces {
    if piece.use is :leftover(grade) { rack.has(Leftover { source, rect: piece.rect, grade }) }
  }
}

spec fn share_no_wood(pieces: [Leftover]) -> Bool {
  every j in 0..pieces.size {
    every i in 0..pieces.size {
      i == j or pieces[i].source != pieces[j].source or not pieces[i].rect.overlaps(pieces[j].rect)
    }
  }
}

spec fn are_largest_first(pieces: [Leftover]) -> Bool {
  every j in 0..pieces.size {
    every i in 0..j { pieces[i].rect.area() >= pieces[j].rect.area() }
  }
}

// The largest come first. Those of one area stay in the order of their boards.
pub fn rack_of(layouts: [Layout]) -> List<Leftover> {
  claim every it in result { is_left_by(layouts, it) }
  claim every source, layout in layouts { has_leftovers_of(result, source, layout.pieces) }
  claim share_no_wood(result)
  claim are_largest_first(result)

  var rack = List<Leftover>()
  for source, layout in layouts {
    invariant every it in rack { it.source < source and is_left_by(layouts, it) }
    invariant every done in 0..source { has_leftovers_of(rack, done, layouts[done].pieces) }
    invariant share_no_wood(rack)

    for at, piece in layout.pieces {
      invariant every it in rack { it.source <= source and is_left_by(layouts, it) }
      invariant every it in rack {
        if it.source == source {
          any done in 0..at { layout.sawing.pieces[done] == it.rect }
        }
      }

      invariant every done in 0..source { has_leftovers_of(rack, done, layouts[done].pieces) }
      invariant has_leftovers_of(rack, source, layout.pieces[..at])
      invariant share_no_wood(rack)

      if piece.use is :leftover(grade) { rack.push(Leftover { source, rect: piece.rect, grade }) }
    }
  }

  rack.sorted_by(it => -it.rect.area())
}

// The pieces that become the next job's boards, in order.
pub fn taken_from(plan: Plan) -> List<Leftover> {
  // The least board and the most boards are bare numbers, so that a slip in the code's own
  // constants can't change the claim too.
  spec large = rack_of(plan.layouts).filter(it => it.rect.length() >= 100 and it.rect.width() >= 20)
  claim result == large[..min(large.size, 12)]
  claim every it in result { is_left_by(plan.layouts, it) }
  claim share_no_wood(result)

  var taken = rack_of(plan.layouts).filter(it => can_be_a_board(it.rect))
  taken.truncate(most_boards)
  taken
}

// Returns none if no piece would be taken.
pub fn next_job(plan: Plan) -> Job? {
  spec taken = taken_from(plan)
  claim (result is none) == taken.is_empty()
  claim if result is some(job) {
    job.parts.is_empty()
      and job.shop == plan.job.shop
      and job.boards.size == taken.size
      and every i, board in job.boards {
        board.id == i + 1
          and is_made_from(plan.layouts[taken[i].source].board, taken[i].rect, board)
      }
  }

  var boards = List<Board>()
  for i, leftover in taken_from(plan) {
    invariant boards.size == i and every done, board in boards {
      board.id == done + 1
        and is_made_from(plan.layouts[taken[done].source].board, taken[done].rect, board)
    }

    boards.push(board_from(plan.layouts[leftover.source].board, leftover.rect, i + 1))
  }

  if boards.is_empty() { none } else { Job { boards, shop: plan.job.shop } }
}

// `number` is the one that the piece has in the next job, or none if it isn't taken.
pub data Numbered { leftover: Leftover, number: Int? }

pub fn numbered_rack(plan: Plan) -> List<Numbered> {
  claim result.map(it => it.leftover) == rack_of(plan.layouts)
  claim every it in result { (it.number is none) == not taken_from(plan).has(it.leftover) }

  // The board that has a piece's number is that very wood, and every board's number is given.
  claim every it in result {
    if it.number is some(number) {
      next_job(plan) is some(job)
        and 1 <= number <= job.boards.size
        and job.boards[number - 1].id == number
        and is_made_from(
          plan.layouts[it.leftover.source].board,
          it.leftover.rect,
          job.boards[number - 1],
        )
    }
  }

  claim if next_job(plan) is some(job) {
    every board in job.boards {
      any it in result { it.number == some(board.id) }
    }
  }

  taken = taken_from(plan)
  rack_of(plan.layouts)
    .map(leftover => Numbered { leftover, number: taken.find(leftover).map(at => at + 1) })
}

// The rule about clear faces, in the rack's own words.
pub proof fn keeps_clear_faces(plan: Plan, leftover: Leftover, made: Board) {
  require is_left_by(plan.layouts, leftover)
  require is_made_from(plan.layouts[leftover.source].board, leftover.rect, made)

  spec top = made.is_clear(:top, made.rect())
  spec underside = made.is_clear(:underside, made.rect())
  claim if leftover.grade is :clear { top and underside }
  claim if leftover.grade is :one_clear_face { top or underside }

  board = plan.layouts[leftover.source].board
  if board.is_clear(:top, leftover.rect) { stays_clear(board, leftover.rect, made, :top) }
  if board.is_clear(:underside, leftover.rect) {
    stays_clear(board, leftover.rect, made, :underside)
  }
}
