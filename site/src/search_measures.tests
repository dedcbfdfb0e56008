// The search isn't exhaustive, so these are measures of how well it does. The seeds are fixed.
import random
import ./helpers { leftovers_of, part, plans_for, with_flaw }
import ./board { Board, Face }
import ./geometry { Direction, Mm, Rect, Span, SquareMm, area_of }
import ./job { Job, Part, Seen }
import ./layout { Use }
import ./plan { Plan }

// Makes a job backward, so that all of its parts are known to fit. The boards are cut up at random.
// Most pieces become parts, a little smaller than they could be, and the others get a flaw.
pub fn planted_job(seed: Int) -> Job {
  var rng = random.new(seed), boards = List<Board>(), parts = List<Part>()
  for id in 1..=2 {
    var board = Board { id, length: rng.between(120, 240) * 10, width: rng.between(15, 26) * 10 }
    for rect in random_pieces(board.rect(), edit rng) {
      (x, y) =
        (whole(rect.along.from + rect.along.to) / 2, whole(rect.across.from + rect.across.to) / 2)
      seen = Seen.all[rng.below(3)]
      if rng.chance(0.25) {
        board = with_flaw(board, :top, :split, x, y)
      } else {
        if seen is not :both_faces {
          board = with_flaw(board, Face.all[rng.below(2)], :knot, x, y)
        }

        (length, width) =
          (whole(rect.length()) - rng.between(3, 40), whole(rect.width()) - rng.between(3, 8))
        parts.push(Part { ..part(parts.size, length, width), seen })
      }
    }

    boards.push(board)
  }

  Job { boards, parts }
}

fn whole(measure: Mm) -> Int { measure.to_int(:down) }

fn random_pieces(board: Rect, edit rng: random.Rng) -> List<Rect> {
  var pieces: List<Rect> = [board]
  for _ in 0..9 {
    pieces.sort_by(piece => piece.area())
    piece = pieces.pop() else break
    direction: Direction = if piece.width() >= 80 and rng.chance(0.5) { :rip } else { :crosscut }
    side = piece.divided_by(direction)
    at = side.from + Mm(whole(side.size()) * rng.between(35, 65) / 100)
    pieces.push(piece.band(direction, Span { from: side.from, to: at }))
    pieces.push(piece.band(direction, Span { from: at, to: side.to }))
  }

  pieces
}

test "nine in ten tight jobs that can be cut in full are" {
  set_time_limit(120s)
  var solved = 0
  for seed in 0..50 {
    if plans_for(planted_job(seed)).any(plan => plan.parts_cut() == plan.parts_wanted()) {
      solved += 1
    }
  }

  expect solved >= 45
}

// When its limit was set, none of the 16 plans opened more.
test "a spare board seldom makes a tight job open more wood" {
  set_time_limit(120s)
  spare = Board { id: 3, length: 2500, width: 260 }
  var could = 0, did = 0
  for seed in 0..8 {
    job = planted_job(seed)
    with_spare = plans_for(Job { ..job, boards: job.boards + [spare] })
    for i, plan in plans_for(job) {
      if plan.parts_missing() > 0 { continue }
      expect with_spare[i].parts_missing() == 0
      could += 1
      if with_spare[i].layouts.sum(it => it.kept_whole) >= spare.rect().area() { did += 1 }
    }
  }

  expect could >= 14 and did >= could - 1
}

fn area_where(plan: Plan, is_counted: fn(Use) -> Bool) -> SquareMm {
  plan.layouts.sum(
    it => it.pieces.filter(piece => is_counted(piece.use)).sum(piece => piece.rect.area())
  )
}

// With half of each job's parts dropped, the search has wood to spare. When the limits were set,
// its figures were 90%, 60%, 44%, 62% and 424 cuts.
test "most of the spare wood in roomy jobs is saved, in large and clear pieces and with few cuts" {
  set_time_limit(120s)
  var plans = List<Plan>()
  for seed in 0..12 {
    job = planted_job(seed)
    plans.append(plans_for(Job { ..job, parts: job.parts.filter(part => part.id % 2 == 0) }))
  }

  spare = plans.sum(plan => plan.tally().total() - plan.tally().parts)
  saved = plans.sum(plan => plan.tally().leftovers)
  kept_whole = plans.sum(plan => plan.layouts.sum(it => it.kept_whole))
  clear = plans.sum(plan => area_where(plan, use => use == :leftover(:clear)))
  in_largest =
    plans.sum(plan => leftovers_of(plan).map(size => area_of(size.0, size.1)).max() else 0)
  expect saved * 100 >= spare * 88
  expect kept_whole * 100 >= spare * 58

  // A board that's kept whole keeps its blemishes too, so it's left out of this share.
  expect clear * 100 >= (spare - kept_whole) * 41
  expect in_largest * 100 >= spare * 59
  expect plans.sum(plan => plan.cut_count()) <= 460
}
