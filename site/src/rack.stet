// The pieces that a plan puts back on the rack, and the next job that's started from them.
import ./board { Board }
import ./geometry { Rect }
import ./job { Job, most_boards }
import ./layout { Grade, Layout }
import ./offcut { board_from, can_be_a_board }
import ./plan { Plan }

// `source` is the position of the layout that it's in.
pub data Leftover { source: Size, rect: Rect, grade: Grade }

// The largest come first. Those of one area stay in the order of their boards.
pub fn rack_of(layouts: [Layout]) -> List<Leftover> {
  var rack = List<Leftover>()
  for source, layout in layouts {
    for piece in layout.pieces {
      if piece.use is :leftover(grade) { rack.push(Leftover { source, rect: piece.rect, grade }) }
    }
  }

  rack.sorted_by(it => -it.rect.area())
}

// The pieces that become the next job's boards, in order.
pub fn taken_from(plan: Plan) -> List<Leftover> {
  var taken = rack_of(plan.layouts).filter(it => can_be_a_board(it.rect))
  taken.truncate(most_boards)
  taken
}

// Returns none if no piece would be taken.
pub fn next_job(plan: Plan) -> Job? {
  var boards = List<Board>()
  for i, leftover in taken_from(plan) {
    boards.push(board_from(plan.layouts[leftover.source].board, leftover.rect, i + 1))
  }

  if boards.is_empty() { none } else { Job { boards, shop: plan.job.shop } }
}
