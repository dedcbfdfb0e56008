// A marked board: the pieces that its cuts leave, and what each one is for.
import ./board { Board, Face, RunOn, counts_all_of_sound_wood }
import ./geometry { Mm, Rect, SquareMm }
import ./job { Allowances, Part, Shop }
import ./sawing { Sawing }

// What a leftover is good for.
pub table Grade  | label: Str {
  clear          | "Clear on both faces"
  one_clear_face | "Clear on one face"
  blemished      | "Blemished on both faces"
  split          | "Has a split"
}

pub type Use = part(part: Part, show_face: Face) | leftover(Grade) | waste

// A part's piece is its blank.
pub data Piece { rect: Rect, use: Use }

// A proposal to take a part's blank from this place on a board.
pub data Placement { rect: Rect, part: Part, show_face: Face }

pub data UnfitPlacement { placement: Placement }

pub data CutsWithoutParts {}

// The rules for a part's blank, cell by cell. The finished part is what's left once the allowance
// has been trimmed off each end and each edge.
spec fn keeps_the_rules(
  board: Board,
  allowances: Allowances,
  blank: Rect,
  part: Part,
  show_face: Face,
) -> Bool {
  (left, right) = (blank.along.from + Mm(allowances.end), blank.along.to - Mm(allowances.end))
  (far, near) = (blank.across.from + Mm(allowances.edge), blank.across.to - Mm(allowances.edge))
  planed = board.thickness - allowances.face - allowances.face
  has_no_split = every x in blank.along.from.units..blank.along.to.units {
    every y in blank.across.from.units..blank.across.to.units {
      not board.is_split_at(allowances.split, x, y)
    }
  }

  shows_no_blemish = every x in left.units..right.units {
    every y in far.units..near.units {
      match part.seen {
        :both_faces => board.flaw_at(:top, x, y) is none and board.flaw_at(:underside, x, y) is none
        :one_face => board.flaw_at(show_face, x, y) is none
        :neither => true
      }
    }
  }

  right - left == Mm(part.length)
    and near - far == Mm(part.width)
    and (if part.thickness is some(thickness) { planed >= thickness } else { true })
    and has_no_split
    and shows_no_blemish
}

fn Placement.suits(self, board: Board, allowances: Allowances) -> Bool {
  claim result == keeps_the_rules(board, allowances, @rect, @part, @show_face)

  if (@rect.length(), @rect.width()) != allowances.blank_of(@part) { return false }
  finished = allowances.trimmed(@rect)
  allowances.is_thick_enough(board.thickness, @part)
    and board.is_sound(@rect, allowances.split)
    and (not @part.seen.shows(@show_face, :top) or board.is_clear(:top, finished))
    and (not @part.seen.shows(@show_face, :underside) or board.is_clear(:underside, finished))
}

fn grade_of(board: Board, rect: Rect, run_on: RunOn) -> Grade {
  if not board.is_sound(rect, run_on) { return :split }
  match (board.is_clear(:top, rect), board.is_clear(:underside, rect)) {
    (true, true) => :clear
    (false, false) => :blemished
    else => :one_clear_face
  }
}

// A board that isn't cut goes back on the rack as it is, whatever its size and its flaws.
fn use_of_offcut(board: Board, shop: Shop, rect: Rect) -> Use {
  run_on = shop.allowances.split
  if rect == board.rect() or (shop.is_worth_keeping(rect) and board.is_sound(rect, run_on)) {
    :leftover(grade_of(board, rect, run_on))
  } else {
    :waste
  }
}

spec fn is_usable(board: Board, shop: Shop, rect: Rect) -> Bool {
  rect.length() >= Mm(shop.shortest_leftover)
    and rect.width() >= Mm(shop.narrowest_leftover)
    and board.is_sound(rect, shop.allowances.split)
}

spec fn is_graded(board: Board, shop: Shop, rect: Rect, grade: Grade) -> Bool {
  (top, underside) = (board.is_clear(:top, rect), board.is_clear(:underside, rect))
  is_sound = board.is_sound(rect, shop.allowances.split)
  match grade {
    :clear => is_sound and top and underside
    :one_clear_face => is_sound and top != underside
    :blemished => is_sound and not top and not underside
    :split => not is_sound
  }
}

spec fn is_rightly_used(board: Board, shop: Shop, piece: Piece) -> Bool {
  match piece.use {
    :part(part, show_face) => keeps_the_rules(board, shop.allowances, piece.rect, part, show_face)
    :leftover(grade) => (piece.rect == board.rect() or is_usable(board, shop, piece.rect))
      and is_graded(board, shop, piece.rect, grade)
    :waste => piece.rect != board.rect() and not is_usable(board, shop, piece.rect)
  }
}

pub type Layout {
  pub readonly board: Board,
  pub readonly shop: Shop,
  pub readonly sawing: Sawing,
  pub readonly pieces: List<Piece>,
  // The board's split-free wood if it isn't opened, and otherwise 0.
  pub readonly kept_whole: SquareMm,
}
  claim @sawing.whole == @board.rect() and @sawing.kerf == @shop.kerf
  claim @pieces.map(piece => piece.rect) == @sawing.pieces
  claim every piece in @pieces { is_rightly_used(@board, @shop, piece) }
  claim has_a_part(@pieces) or @sawing.cuts.is_empty()
  claim @kept_whole.units
    == if has_a_part(@pieces) {
      0
    } else {
      @board.split_free_cells(@board.rect(), @shop.allowances.split)
    }

spec fn has_a_part(pieces: [Piece]) -> Bool {
  any piece in pieces { piece.use is :part(_, _) }
}

// Marks the pieces that are placed as parts, and sorts the others into leftovers and waste.
pub fn Layout.new(board: Board, shop: Shop, sawing: Sawing, placements: [Placement]) -> Layout {
  require sawing.whole == board.rect() and sawing.kerf == shop.kerf
  claim if succeeds {
    result.board == board and result.shop == shop and result.sawing == sawing
  }

  spec are_fit = every it in placements {
    keeps_the_rules(board, shop.allowances, it.rect, it.part, it.show_face)
      and sawing.pieces.has(it.rect)
      and every other in placements { other.rect != it.rect or other == it }
  }

  claim if are_fit and (sawing.cuts.is_empty() or not placements.is_empty()) { succeeds }

  claim if succeeds {
    every piece in result.pieces {
      (piece.use is :part(_, _)) == placements.any(it => it.rect == piece.rect)
    }
  }

  // No part that was proposed goes missing, which would pass for a lack of room.
  claim if succeeds {
    every it in placements {
      result.pieces.has(Piece { rect: it.rect, use: :part(it.part, it.show_face) })
    }
  }

  if placements.is_empty() and not sawing.cuts.is_empty() { fail CutsWithoutParts {} }

  var pieces = List<Piece>()
  for at, rect in sawing.pieces {
    invariant if are_fit {
      every it in placements {
        if sawing.pieces[..at].has(it.rect) {
          pieces.has(Piece { rect: it.rect, use: :part(it.part, it.show_face) })
        }
      }
    }

    if placements.first_where(it => it.rect == rect) is some(placement) {
      if not placement.suits(board, shop.allowances) { fail UnfitPlacement { placement } }
      pieces.push(Piece { rect, use: :part(placement.part, placement.show_face) })
    } else {
      pieces.push(Piece { rect, use: use_of_offcut(board, shop, rect) })
    }
  }

  for placement in placements {
    piece = Piece { rect: placement.rect, use: :part(placement.part, placement.show_face) }
    if not pieces.has(piece) { fail UnfitPlacement { placement } }
  }

  kept_whole = if placements.is_empty() { board.split_free_area(shop.allowances.split) } else { 0 }
  Layout { board, shop, sawing, pieces, kept_whole }
}

// The rule about splits, seen from the split: follow one along the grain, and it meets no blank.
pub proof fn keeps_blanks_from_splits(layout: Layout, piece: Piece, face: Face, x: Int, y: Int) {
  require layout.pieces.has(piece) and piece.use is :part(_, _)
  require layout.board.rect().has(x, y) and layout.board.flaw_at(face, x, y) == some(:split)

  spec run_on = Mm(layout.shop.allowances.split).units
  claim every reached in x - run_on..=x + run_on { not piece.rect.has(reached, y) }

  prove every reached in x - run_on..=x + run_on {
    layout.board.is_split_at(layout.shop.allowances.split, reached, y)
  }
}

// A board is opened if any part comes from it, even one that needs no cut.
pub fn Layout.is_opened(self) -> Bool {
  claim result == has_a_part(@pieces)

  @pieces.any(piece => piece.use is :part(_, _))
}

// Where a board's cells went.
pub data Tally { parts: SquareMm, leftovers: SquareMm, sawdust: SquareMm, waste: SquareMm }

pub fn Tally.total(self) -> SquareMm { @parts + @leftovers + @sawdust + @waste }

pub spec fn Layout.area_in_parts(self) -> SquareMm {
  @pieces.sum(piece => if piece.use is :part(part, _) {
    SquareMm(part.length * part.width)
  } else {
    0
  })
}

// A cell with a split is never counted as left over, even in a board that's kept whole.
pub spec fn Layout.cells_left_over(self) -> Int {
  @pieces.sum(piece => if piece.use is :leftover(_) {
    @board.split_free_cells(piece.rect, @shop.allowances.split)
  } else {
    0
  })
}

pub spec fn Layout.area_in_no_piece(self) -> SquareMm {
  SquareMm(@board.length * @board.width) - @pieces.sum(piece => piece.rect.area())
}

// The claims fix three of the figures and the total, which leaves the waste no freedom.
pub fn Layout.tally(self) -> Tally {
  claim result.parts == @area_in_parts()
  claim result.leftovers.units == @cells_left_over()
  claim result.sawdust == @area_in_no_piece()
  claim result.parts + result.leftovers + result.sawdust + result.waste
    == SquareMm(@board.length * @board.width)

  if not @is_opened() {
    return Tally {
      parts: 0,
      leftovers: @kept_whole,
      sawdust: 0,
      waste: @board.rect().area() - @kept_whole,
    }
  }

  prove every piece in @pieces {
    if piece.use is :leftover(_) { piece.rect != @board.rect() }
  }

  prove every piece in @pieces {
    if piece.use is :leftover(_) {
      @board.split_free_cells(piece.rect, @shop.allowances.split) == piece.rect.area().units
    }
  } by {
    if piece.use is :leftover(_) {
      counts_all_of_sound_wood(@board, piece.rect, @shop.allowances.split)
    }
  }

  Tally {
    parts: @pieces.sum(piece => if piece.use is :part(part, _) { part.area() } else { 0 }),
    leftovers: @pieces.sum(piece => if piece.use is :leftover(_) { piece.rect.area() } else { 0 }),
    sawdust: @sawing.cuts.sum(cut => cut.sawdust().area()),
    waste: @pieces.sum(piece => match piece.use {
      :part(part, _) => piece.rect.area() - part.area()
      :leftover(_) => 0
      :waste => piece.rect.area()
    }),
  }
}
