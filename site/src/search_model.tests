// The plans of generated jobs, judged by a model saw and by trying parts at every millimetre.
import ./helpers {
  JobSketch, finishes_as, fits_anywhere, is_far_from_splits, job_of, part, plans_for, with_flaw,
}
import ./board { Board, Face }
import ./geometry { Direction, Mm, Rect, Span, SquareMm }
import ./job { Allowances, Job, Part, Shop }
import ./layout { Layout }

// `piece` is the number of the piece that this wood is in, or -1 once it's sawdust.
data Block { x: Mm, y: Mm, area: SquareMm, piece: Int = 0 }

// A board has too many cells to saw singly, so they go in blocks that no cut or piece divides.
fn blocks_of(layout: Layout) -> List<Block> {
  rects = [layout.board.rect()]
    + layout.sawing.pieces
    + layout.sawing.cuts.flat_map(cut => [cut.piece, cut.sawdust()])
  (xs, ys) = (edges_of(rects.map(it => it.along)), edges_of(rects.map(it => it.across)))
  var blocks = List<Block>()
  for i in 1..xs.size {
    for j in 1..ys.size {
      area = SquareMm.units((xs[i] - xs[i - 1]).units * (ys[j] - ys[j - 1]).units)
      blocks.push(Block { x: xs[i - 1], y: ys[j - 1], area })
    }
  }

  blocks
}

fn edges_of(spans: [Span]) -> List<Mm> {
  var edges = List<Mm>()
  for span in spans {
    for edge in [span.from, span.to] {
      if not edges.has(edge) { edges.push(edge) }
    }
  }

  edges.sorted()
}

fn Block.is_in(self, rect: Rect) -> Bool {
  rect.along.from <= @x < rect.along.to and rect.across.from <= @y < rect.across.to
}

// Returns the number of the piece that this rectangle is, and expects it to be all of one.
fn piece_at(blocks: [Block], rect: Rect) -> Int {
  number = blocks.first_where(it => it.is_in(rect))?.piece else panic("it's off the board")
  expect number >= 0 and blocks.all(it => (it.piece == number) == it.is_in(rect))
  number
}

// Saws the board block by block, with none of the rules' own code.
fn saw_blocks(layout: Layout) -> List<Block> {
  var blocks = blocks_of(layout)
  for number, cut in layout.sawing.cuts {
    in_hand = piece_at(blocks, cut.piece)
    for edit block in blocks {
      at = if cut.direction is :rip { block.y } else { block.x }
      if block.piece == in_hand and at >= cut.blade.from {
        block.piece = if at < cut.blade.to { -1 } else { number + 1 }
      }
    }
  }

  blocks
}

fn check_the_sawing(job: Job) {
  for plan in plans_for(job, effort: 2000) {
    missing = job.parts.filter(part => plan.cut_of(part) < part.quantity)
    for layout in plan.layouts {
      blocks = saw_blocks(layout)
      expect blocks.filter(it => it.piece == -1).sum(it => it.area) == layout.tally().sawdust
      for piece in layout.pieces {
        number = piece_at(blocks, piece.rect)
        expect blocks.filter(it => it.piece == number).sum(it => it.area) == piece.rect.area()
        if piece.use is :part(part, show_face) {
          expect finishes_as(layout.board, piece.rect, part, show_face, job.shop.allowances)
        } else {
          if piece.use is :leftover(_) and layout.is_opened() {
            expect is_far_from_splits(layout.board, piece.rect, job.shop.allowances.split)
          }

          expect not missing.any(
            part => Face.all.any(
              face => fits_anywhere(layout.board, piece.rect, part, face, job.shop.allowances)
            )
          )
        }
      }
    }
  }
}

test "any job's cuts free its parts, and no offcut could hold a part that's missing" (
  sketch: JobSketch,
) {
  check_the_sawing(job_of(sketch))
}

// A short search cuts as much from one of these boards as it did from both.
test "a board isn't spared while it could hold a part that's missing" {
  split = with_flaw(Board { id: 1, length: 100, width: 21 }, :underside, :split, 0, 10, length: 40)
  check_the_sawing(Job {
    boards: [split, Board { id: 2, length: 100, width: 20 }],
    parts: [part(1, 10, 10), part(2, 81, 11), part(3, 10, 12)],
    shop: Shop { kerf: 9.1, shortest_leftover: 30, narrowest_leftover: 12 },
  })
}

test "no usable leftover could be sawn out of any job's waste" (sketch: JobSketch) {
  job = job_of(sketch)
  least = Part {
    ..part(0, job.shop.shortest_leftover, job.shop.narrowest_leftover),
    seen: :neither,
  }

  for plan in plans_for(job, effort: 2000) {
    for layout in plan.layouts {
      for piece in layout.pieces {
        if piece.use is :waste {
          expect not fits_anywhere(layout.board, piece.rect, least, :top, Allowances {
            split: job.shop.allowances.split,
          })
        }
      }
    }
  }
}

// Whether each strip of the board's whole length is as narrow as a part or a leftover in it by the
// time that it's crosscut. For crosswise first, it's the same with length and width swapped.
fn goes_first(layout: Layout, first: Direction) -> Bool {
  layout.sawing.cuts.all(cut => {
    kept = layout.pieces.filter(it => it.use is not :waste and cut.piece.contains(it.rect))
    match (first, cut.direction) {
      (:rip, :crosscut) if cut.piece.length() == Mm(layout.board.length) =>
        kept.any(it => it.rect.across == cut.piece.across)
      (:crosscut, :rip) if cut.piece.width() == Mm(layout.board.width) =>
        kept.any(it => it.rect.along == cut.piece.along)
      else => true
    }
  })
}

test "any job's two plans go lengthwise first and crosswise first" (sketch: JobSketch) {
  [lengthwise, crosswise] = plans_for(job_of(sketch), effort: 2000) else panic("not two plans")
  expect lengthwise.first == :rip and lengthwise.layouts.all(it => goes_first(it, :rip))
  expect crosswise.first == :crosscut and crosswise.layouts.all(it => goes_first(it, :crosscut))
}
