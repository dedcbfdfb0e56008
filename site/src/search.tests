import ./helpers { Sketch, board_of, fits_anywhere, is_good_wood, with_flaw }
import ./board { Board, Face }
import ./example
import ./job { Part, Seen, Shop }
import ./layout { Layout }
import ./sawing { Kerf }

fn parts_cut(job: Job) -> List<Int> { plans_for(job).map(plan => plan.parts_cut()) }

fn part(id: Int, length: Int, width: Int, quantity: Int = 1) -> Part {
  Part { id, name: "Part {id}", length, width, quantity, seen: :both_faces }
}

test "strips of different lengths come out only when the board is ripped first" {
  parts = [part(1, 700, 50), part(2, 297, 50), part(3, 550, 40), part(4, 447, 40)]
  expect parts_cut(Job { boards: [Board { id: 1, length: 1000, width: 93 }], parts }) == [4, 3]
}

test "blocks of different widths come out only when the board is crosscut first" {
  parts = [part(1, 600, 70), part(2, 600, 27), part(3, 397, 55), part(4, 397, 42)]
  expect parts_cut(Job { boards: [Board { id: 1, length: 1000, width: 100 }], parts }) == [3, 4]
}

test "a part is never turned across the grain" {
  boards: List<Board> = [Board { id: 1, length: 1000, width: 100 }]
  expect parts_cut(Job { boards, parts: [part(1, 90, 101)] }) == [0, 0]
}

test "the hidden part takes the knot, though it's larger and would be placed first" {
  board = with_flaw(Board { id: 1, length: 903, width: 50 }, :top, :knot, 450, 20)
  parts = [Part { ..part(1, 500, 50), seen: :neither }, part(2, 400, 50)]
  expect parts_cut(Job { boards: [board], parts }) == [2, 2]
}

test "a board that isn't needed is left whole" {
  boards = [1, 2].map(id => Board { id, length: 1000, width: 100 })
  for plan in plans_for(Job { boards, parts: [part(1, 450, 45, quantity: 4)] }) {
    expect plan.parts_cut() == 4
    expect plan.layouts.count(layout => layout.sawing.cuts.is_empty()) == 1
  }
}

test "a job with no parts has plans with no cuts" {
  job = Job { ..example.cockpit_table(), parts: [] }
  expect plans_for(job).map(plan => plan.cut_count()) == [0, 0]
}

test "the example can be cut in full, and always in the same way" {
  plans = plans_for(example.cockpit_table())
  expect plans.any(plan => plan.parts_cut() == 14)
  expect plans == plans_for(example.cockpit_table())
}

data Need { length: u8, width: u8, quantity: u8, seen: Seen }

fn part_for(need: Need, id: Int) -> Part {
  size = part(id, 10 + Int(need.length) % 80, 10 + Int(need.width) % 30, 1 + Int(need.quantity) % 4)
  Part { ..size, seen: need.seen }
}

// Saws the board cell by cell, with none of the rules' own code. Each cell holds the number of the
// piece that it's in, or -1 once it's sawdust.
fn saw_cells(layout: Layout) -> List<Int> {
  length = layout.board.length
  var cells = List.filled(length * layout.board.width, 0)
  for number, cut in layout.sawing.cuts {
    in_hand = cells[cut.piece.across.from * length + cut.piece.along.from]
    expect in_hand >= 0 and cells.count(it => it == in_hand) == cut.piece.cells()
    for y in cut.piece.across.from..cut.piece.across.to {
      for x in cut.piece.along.from..cut.piece.along.to {
        expect cells[y * length + x] == in_hand
        at = if cut.direction is :rip { y } else { x }
        if at >= cut.blade.from {
          cells[y * length + x] = if at < cut.blade.to { -1 } else { number + 1 }
        }
      }
    }
  }

  cells
}

test "any job's cuts free its parts, and no offcut could hold a part that's missing" (
  sketches: (Sketch, Sketch),
  needs: (Need, Need, Need),
  kerf: Kerf,
) {
  job = Job {
    boards: [board_of(sketches.0, 1), board_of(sketches.1, 2)],
    parts: [part_for(needs.0, 1), part_for(needs.1, 2), part_for(needs.2, 3)],
    shop: Shop { kerf, shortest_leftover: 30, narrowest_leftover: 12 },
  }

  for plan in plans_for(job, effort: 2000) {
    missing = job.parts.filter(part => plan.cut_of(part) < part.quantity)
    for layout in plan.layouts {
      cells = saw_cells(layout)
      expect cells.count(it => it == -1) == layout.tally().sawdust
      for piece in layout.pieces {
        number = cells[piece.rect.across.from * layout.board.length + piece.rect.along.from]
        expect cells.count(it => it == number) == piece.rect.cells()
        if piece.use is :part(part, show_face) {
          expect is_good_wood(layout.board, piece.rect, part.seen, show_face)
        } else {
          expect not missing.any(
            part => Face.all.any(face => fits_anywhere(layout.board, piece.rect, part, face))
          )
        }
      }
    }
  }
}
