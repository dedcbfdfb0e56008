// A plan for a whole job. It's made from the search's proposals, and refuses any that break a rule.
import ./bench { Proposal }
import ./board { Board }
import ./geometry { CubicMm, Direction, Rect, SquareMm, volume_of }
import ./job { Job, Part, Shop }
import ./layout { Layout, Piece, Tally }
import ./sawing { Cut, Sawing }

pub data UnwantedPart {}

pub type Plan {
  pub readonly job: Job,
  pub readonly first: Direction,
  pub readonly layouts: List<Layout>,
}
  // Each of the job's boards is laid out just as it was painted.
  claim @layouts.size == @job.boards.size
  claim every i, layout in @layouts { layout.board == @job.boards[i] and layout.shop == @job.shop }
  // No teak is cut into a part that wasn't asked for, or into more of one than are needed.
  claim every layout in @layouts {
    every piece in layout.pieces {
      if piece.use is :part(part, _) { @job.parts.has(part) }
    }
  }
  claim every part in @job.parts { copies_of(@layouts, part) <= part.quantity }

spec fn copies_of(layouts: [Layout], part: Part) -> Int {
  layouts.sum(
    layout => layout.pieces.count(
      piece => piece.use == :part(part, :top) or piece.use == :part(part, :underside)
    )
  )
}

fn count_cut(layouts: [Layout], part: Part) -> Int {
  claim result == copies_of(layouts, part)

  layouts.sum(layout => layout.pieces.count(piece => piece.use is :part(it, _) and it == part))
}

fn has_only(layout: Layout, parts: [Part]) -> Bool {
  layout.pieces.all(piece => if piece.use is :part(part, _) { parts.has(part) } else { true })
}

spec fn has_all_of(layout: Layout, proposal: Proposal) -> Bool {
  every it in proposal.placements {
    layout.pieces.has(Piece { rect: it.rect, use: :part(it.part, it.show_face) })
  }
}

// There's a proposal for each of the job's boards.
pub fn Plan.new(job: Job, first: Direction, proposals: [Proposal]) -> Plan {
  require proposals.size == job.boards.size
  claim if succeeds { result.job == job and result.first == first }
  claim if succeeds {
    every i, layout in result.layouts { has_all_of(layout, proposals[i]) }
  }

  var layouts = List<Layout>()
  for i, board in job.boards { layouts.push(lay_out(board, job.shop, first, proposals[i])) }
  if not layouts.all(layout => has_only(layout, job.parts)) { fail UnwantedPart {} }
  if job.parts.any(part => count_cut(layouts, part) > part.quantity) { fail UnwantedPart {} }
  Plan { job, first, layouts }
}

// What the search proposes for a whole job, before it's been checked.
pub data Scheme { first: Direction, proposals: List<Proposal> }

// Returns none if any scheme breaks a rule, since a search that did that can't be relied on.
pub fn checked_plans(job: Job, schemes: [Scheme]) -> List<Plan>? {
  claim if result is some(plans) {
    plans.size == schemes.size
      and every i, plan in plans { plan.job == job and plan.first == schemes[i].first }
  }

  var plans = List<Plan>()
  for scheme in schemes {
    if scheme.proposals.size != job.boards.size { return none }
    plans.push(Plan(job, scheme.first, scheme.proposals) catch _ { return none })
  }

  plans
}

fn lay_out(board: Board, shop: Shop, first: Direction, proposal: Proposal) -> Layout {
  claim if succeeds { result.board == board and result.shop == shop }
  claim if succeeds { has_all_of(result, proposal) }

  var sawing = Sawing(board.rect(), shop.kerf)
  for cut in in_working_order(proposal.cuts, first) { sawing.cut(cut) }
  Layout(board, shop, sawing, proposal.placements)
}

// Puts cuts in the order that changes least often between ripping and crosscutting. Within one
// stage they go from the far edge to the near one, and from left to right.
fn in_working_order(cuts: [Cut], first: Direction) -> List<Cut> {
  var stage_of = Map<Rect, Int>(), staged = List<(Int, Cut)>()
  for cut in cuts {
    // The even stages go in the first direction, and the odd ones in the other.
    ready = stage_of.get(cut.piece) else 0
    stage = if (ready % 2 == 0) == (cut.direction == first) { ready } else { ready + 1 }
    for half in cut.halves() { stage_of[half] = stage }
    staged.push((stage, cut))
  }

  // The sort is stable, and a half never starts before its piece, so it's still cut afterward.
  staged.sort_by(((stage, cut)) => (stage, cut.piece.across.from, cut.piece.along.from))
  staged.map(((_, cut)) => cut)
}

pub fn Plan.cut_of(self, part: Part) -> Int {
  claim result == copies_of(@layouts, part)

  count_cut(@layouts, part)
}

pub fn Plan.parts_cut(self) -> Int { @job.parts.sum(part => @cut_of(part)) }

pub fn Plan.parts_wanted(self) -> Int { @job.parts.sum(part => part.quantity) }

// The page says that every part fits when this is 0.
pub fn Plan.parts_missing(self) -> Int {
  claim result == @job.parts.sum(part => part.quantity - copies_of(@layouts, part))
  claim (result <= 0) == every part in @job.parts { copies_of(@layouts, part) == part.quantity }

  @job.parts.sum(part => part.quantity - @cut_of(part))
}

pub fn Plan.cut_count(self) -> Int { @layouts.sum(layout => layout.sawing.cuts.size) }

pub fn Plan.boards_opened(self) -> Int { @layouts.count(layout => layout.is_opened()) }

pub fn Plan.tally(self) -> Tally {
  claim result.total() == @job.boards.sum(board => SquareMm(board.length * board.width))
  claim result.parts == @layouts.sum(layout => layout.area_in_parts())
  claim result.leftovers.units == @layouts.sum(layout => layout.cells_left_over())
  claim result.sawdust == @layouts.sum(layout => layout.area_in_no_piece())

  var sum = Tally { parts: 0, leftovers: 0, sawdust: 0, waste: 0 }
  for layout in @layouts {
    tally = layout.tally()
    sum.parts += tally.parts
    sum.leftovers += tally.leftovers
    sum.sawdust += tally.sawdust
    sum.waste += tally.waste
  }

  sum
}

// The split-free wood in the boards that aren't opened.
fn Plan.kept_whole(self) -> CubicMm {
  claim result.units == @layouts.sum(it => if it.is_opened() {
    0
  } else {
    it.board.split_free_cells(it.board.rect(), it.shop.allowances.split) * it.board.thickness
  })

  @layouts.sum(layout => volume_of(layout.kept_whole, layout.board.thickness))
}

fn Plan.left_over(self) -> CubicMm {
  claim result.units == @layouts.sum(it => it.cells_left_over() * it.board.thickness)

  @layouts.sum(layout => volume_of(layout.tally().leftovers, layout.board.thickness))
}

// The better plan puts more wood into parts, or else keeps more split-free wood in unopened boards,
// or else leaves more over, or else has fewer cuts. Parts count by area, and the rest by volume.
pub fn Plan.is_better_than(self, other: Plan) -> Bool {
  claim result
    == if @tally().parts != other.tally().parts {
      @tally().parts > other.tally().parts
    } else if @kept_whole() != other.kept_whole() {
      @kept_whole() > other.kept_whole()
    } else if @left_over() != other.left_over() {
      @left_over() > other.left_over()
    } else {
      @layouts.sum(it => it.sawing.cuts.size) < other.layouts.sum(it => it.sawing.cuts.size)
    }

  @merit() > other.merit()
}

fn Plan.merit(self) -> (SquareMm, CubicMm, CubicMm, Int) {
  (@tally().parts, @kept_whole(), @left_over(), -@cut_count())
}
