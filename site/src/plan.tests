import ./helpers { cut_at }
import ./geometry { Mm }
import ./layout { Placement }
import ./sawing { ImpossibleCut }

const plank = Board { id: 1, length: 1000, width: 100 }
const rail = Part { id: 2, name: "Rail", length: 400, width: 40, quantity: 2 }
const far_strip = Rect.at(0, 0, 1000, 40)

// Two rails from the left end, cut one after the other.
fn two_rails() -> Proposal {
  Proposal {
    cuts: [
      cut_at(plank.rect(), :rip, 40),
      cut_at(far_strip, :crosscut, 400),
      cut_at(Rect.at(0, 43, 1000, 57), :rip, 83),
      cut_at(Rect.at(0, 43, 1000, 40), :crosscut, 400),
    ],
    placements: [Mm(0), Mm(43)].map(y => Placement {
      rect: Rect.at(0, y, 400, 40),
      part: rail,
      show_face: :top,
    }),
  }
}

// One rail from a board's far left corner.
fn one_rail(board: Board, first: Direction = :rip) -> Proposal {
  cuts = if first is :rip {
    [cut_at(board.rect(), :rip, 40), cut_at(Rect.at(0, 0, Mm(board.length), 40), :crosscut, 400)]
  } else {
    [cut_at(board.rect(), :crosscut, 400), cut_at(Rect.at(0, 0, 400, 100), :rip, 40)]
  }

  Proposal { cuts, placements: two_rails().placements[..1] }
}

test "all the rips come before the crosscuts" {
  plan = Plan(Job { boards: [plank], parts: [rail] }, :rip, [two_rails()])
  expect plan.layouts[0].sawing.cuts.map(cut => (cut.direction, cut.piece.across.from))
    == [(:rip, 0), (:rip, 43), (:crosscut, 0), (:crosscut, 43)]
}

test "the figures cover every board" {
  spare = Board { id: 3, length: 500, width: 50 }
  plan = Plan(Job { boards: [spare, plank], parts: [rail] }, :rip, [Proposal {}, two_rails()])
  expect (plan.parts_cut(), plan.parts_wanted(), plan.cut_count()) == (2, 2, 4)
  expect plan.tally() == Tally { parts: 32_000, leftovers: 72_760, sawdust: 6240, waste: 14_000 }
}

test "a proposal is refused if it cuts too many of a part, or one that isn't listed" {
  parts: List<Part> = if each(true, false) { [Part { ..rail, quantity: 1 }] } else { [] }
  var proposal = two_rails()
  for edit placement in proposal.placements { placement.part = parts.first() else rail }
  expect Plan(Job { boards: [plank], parts }, :rip, [proposal]) fails UnwantedPart {}
}

test "a proposal is refused if it cuts a piece that's never in hand" {
  proposal = Proposal { cuts: [cut_at(far_strip, :crosscut, 400)] }
  expect Plan(Job { boards: [plank] }, :rip, [proposal]) fails ImpossibleCut { .. }
}

test "a proposal is refused if its cuts don't free one of its parts" {
  var proposal = two_rails()
  _ = proposal.cuts.pop()
  scheme = Scheme { first: :rip, proposals: [proposal] }
  expect checked_plans(Job { boards: [plank], parts: [rail] }, [scheme]) is none
}

test "more parts beat more leftovers" {
  job = Job { boards: [plank], parts: [rail] }
  (idle, busy) = (Plan(job, :rip, [Proposal {}]), Plan(job, :rip, [two_rails()]))
  expect busy.is_better_than(idle)
    and not idle.is_better_than(busy)
    and not busy.is_better_than(busy)
}

test "more wood in unopened boards beats more leftovers" {
  job = Job { boards: [plank, Board { id: 3, length: 400, width: 40 }], parts: [rail] }
  both = two_rails()
  one = Proposal { cuts: both.cuts[..2], placements: both.placements[..1] }
  uncut = Proposal { placements: both.placements[..1] }
  (sparing, opening) = (Plan(job, :rip, [both, Proposal {}]), Plan(job, :rip, [one, uncut]))
  expect (sparing.boards_opened(), opening.boards_opened()) == (1, 2)
  expect sparing.tally().leftovers < opening.tally().leftovers
  expect sparing.is_better_than(opening) and not opening.is_better_than(sparing)
}

test "an unopened board counts by its volume" {
  (thickness, is_worth_keeping) = each((50, true), (40, false))
  short = Board { id: 3, length: 600, width: 100, thickness }
  job = Job { boards: [plank, short], parts: [rail] }
  long_kept = Plan(job, :rip, [Proposal {}, one_rail(short)])
  short_kept = Plan(job, :rip, [one_rail(plank), Proposal {}])
  expect short_kept.is_better_than(long_kept) == is_worth_keeping
  expect long_kept.is_better_than(short_kept) != is_worth_keeping
}

// Crosscutting first saves 1,791 mm² of the plank, or 1,191 of the shorter board.
test "leftovers count by their volume" {
  (thickness, is_thicker_better) = each((25, false), (50, true))
  short = Board { id: 3, length: 800, width: 100, thickness }
  job = Job { boards: [plank, short], parts: [rail] }
  thick_saved = Plan(job, :rip, [one_rail(plank), one_rail(short, :crosscut)])
  thin_saved = Plan(job, :rip, [one_rail(plank, :crosscut), one_rail(short)])
  expect thin_saved.tally().leftovers - thick_saved.tally().leftovers == 600
  expect thick_saved.is_better_than(thin_saved) == is_thicker_better
  expect thin_saved.is_better_than(thick_saved) != is_thicker_better
}

test "of two plans that keep the same wood, the one with fewer cuts is better" {
  job = Job { boards: [plank], parts: [rail] }
  var fussy = two_rails()
  fussy.cuts.push(cut_at(Rect.at(0, 86, 1000, 14), :crosscut, 500))
  expect Plan(job, :rip, [two_rails()]).is_better_than(Plan(job, :rip, [fussy]))
}

test "one bad scheme is enough to refuse them all" {
  job = Job { boards: [plank], parts: [rail] }
  good = Scheme { first: :rip, proposals: [two_rails()] }
  bad = Scheme {
    first: :crosscut,
    proposals: [Proposal { cuts: [cut_at(far_strip, :crosscut, 400)] }],
  }

  expect checked_plans(job, [good])?.size == some(1)
  expect checked_plans(job, [good, bad]) is none and checked_plans(job, [bad, good]) is none
}
