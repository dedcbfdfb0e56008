// What a saw can do to a board. A Sawing changes only by `cut`, so its claims hold for any list of
// cuts, whoever thought of them.
import ./geometry { Direction, Mm, Rect, Span, area_of }

pub const narrowest_kerf: Mm = 1
pub const widest_kerf: Mm = 10

// The width of the wood that the blade turns into sawdust.
pub type Kerf = Mm where narrowest_kerf <= it <= widest_kerf

// One pass of the saw. `blade` is the part of the piece's side that it takes out.
pub data Cut { piece: Rect, direction: Direction, blade: Span }
  where piece.divided_by(direction).contains(blade)

// Returns the cut whose blade starts at `at`, or none if that would miss the piece. A blade that
// hangs over the edge only shaves the piece.
pub fn Cut.through(piece: Rect, direction: Direction, at: Mm, kerf: Kerf) -> Cut? {
  blade = try piece.divided_by(direction).between(at, at + kerf)
  Cut { piece, direction, blade }
}

// Where a cell lies on the side that the cut divides. A rip runs with the grain, so that's its y.
spec fn position_of(cut: Cut, x: Int, y: Int) -> Int {
  if cut.direction is :rip { y } else { x }
}

pub fn Cut.sawdust(self) -> Rect {
  claim every x: Int {
    every y: Int {
      result.has(x, y)
        == (@piece.has(x, y) and @blade.from.units <= position_of(self, x, y) < @blade.to.units)
    }
  }

  @piece.band(@direction, @blade)
}

// The wood to the left of a crosscut, or on the far side of a rip.
pub fn Cut.first_half(self) -> Rect? {
  claim every x: Int {
    every y: Int {
      (result is some(half) and half.has(x, y))
        == (@piece.has(x, y) and position_of(self, x, y) < @blade.from.units)
    }
  }

  side = @piece.divided_by(@direction)
  @piece.band(@direction, try side.between(side.from, @blade.from))
}

pub fn Cut.second_half(self) -> Rect? {
  claim every x: Int {
    every y: Int {
      (result is some(half) and half.has(x, y))
        == (@piece.has(x, y) and position_of(self, x, y) >= @blade.to.units)
    }
  }

  side = @piece.divided_by(@direction)
  @piece.band(@direction, try side.between(@blade.to, side.to))
}

pub fn Cut.halves(self) -> List<Rect> {
  var halves = List<Rect>()
  if @first_half() is some(half) { halves.push(half) }
  if @second_half() is some(half) { halves.push(half) }
  halves
}

proof fn loses_no_cells(cut: Cut) {
  claim cut.halves().sum(half => half.area()) + cut.sawdust().area() == cut.piece.area()

  // The three bands all run the same distance, and between them they span the piece's side.
  side = cut.piece.divided_by(cut.direction)
  run = cut.piece.divided_by(cut.direction.other()).size()
  prove (cut.first_half()?.area() else 0) == area_of(cut.blade.from - side.from, run)
  prove cut.sawdust().area() == area_of(cut.blade.to - cut.blade.from, run)
  prove (cut.second_half()?.area() else 0) == area_of(side.to - cut.blade.to, run)
}

// Whether a blade of this width, with its first side at `at`, takes out just what the cut does.
spec fn is_made_by_blade(cut: Cut, at: Mm, kerf: Kerf) -> Bool {
  side = if cut.direction is :rip { cut.piece.across } else { cut.piece.along }
  cut.blade.from == max(at, side.from) and cut.blade.to == min(at + kerf, side.to)
}

// The blade takes its whole width, unless some of it is off the piece.
pub fn Cut.suits(self, kerf: Kerf) -> Bool {
  claim result == any at: Mm { is_made_by_blade(self, at, kerf) }

  side = @piece.divided_by(@direction)
  is_at_edge = @blade.from == side.from or @blade.to == side.to
  is_right = @blade.size() == kerf or (@blade.size() < kerf and is_at_edge)

  // One side of the blade or the other lies in the wood.
  prove if is_right {
    is_made_by_blade(self, @blade.from, kerf) or is_made_by_blade(self, @blade.to - kerf, kerf)
  }

  is_right
}

// The sawdust goes from one edge of the piece to the opposite one.
spec fn runs_right_across(cut: Cut) -> Bool {
  dust = cut.sawdust()
  cut.piece.contains(dust) and (dust.along == cut.piece.along or dust.across == cut.piece.across)
}

// Whether this piece is lying on the bench once these cuts have been made.
spec fn is_in_hand(whole: Rect, cuts: [Cut], piece: Rect) -> Bool {
  last = cuts.last() else return piece == whole
  last.first_half() == some(piece)
    or last.second_half() == some(piece)
    or (piece != last.piece and is_in_hand(whole, cuts[..cuts.size - 1], piece))
}

pub spec fn are_apart(a: Rect, b: Rect, gap: Mm) -> Bool {
  a.along.to + gap <= b.along.from
    or b.along.to + gap <= a.along.from
    or a.across.to + gap <= b.across.from
    or b.across.to + gap <= a.across.from
}

pub type Sawing {
  pub readonly whole: Rect,
  pub readonly kerf: Kerf,
  pub readonly cuts: List<Cut>,
  pub readonly pieces: List<Rect>,
}
  // Every cut runs right across a piece that the cuts before it have left in hand.
  claim every i in 0..@cuts.size {
    is_in_hand(@whole, @cuts[..i], @cuts[i].piece) and runs_right_across(@cuts[i])
  }
  claim every piece in @pieces { is_in_hand(@whole, @cuts, piece) and @whole.contains(piece) }
  claim if @cuts.is_empty() { @pieces == [@whole] }
  // There's room for the blade between any two pieces.
  claim every cut in @cuts { cut.suits(@kerf) }
  claim every j in 0..@pieces.size {
    every i in 0..j { are_apart(@pieces[i], @pieces[j], @kerf) }
  }
  // Each of the board's cells is in just one piece or one cut's sawdust, so they add up.
  claim every x: Int {
    every y: Int {
      @pieces.count(piece => piece.has(x, y)) + @cuts.count(cut => cut.sawdust().has(x, y))
        == if @whole.has(x, y) { 1 } else { 0 }
    }
  }
  claim @pieces.sum(piece => piece.area()) + @cuts.sum(cut => cut.sawdust().area()) == @whole.area()

pub data ImpossibleCut { cut: Cut }

pub fn Sawing.new(whole: Rect, kerf: Kerf) -> Sawing {
  claim result.whole == whole and result.kerf == kerf and result.cuts.is_empty()

  Sawing { whole, kerf, cuts: [], pieces: [whole] }
}

pub fn Sawing.cut(edit self, cut: Cut) {
  claim succeeds == ((old @pieces).has(cut.piece) and cut.suits(@kerf))
  claim if fails { identical(self, old self) } else { @cuts == old @cuts + [cut] }
  claim @whole == old @whole and @kerf == old @kerf

  position = @pieces.find(cut.piece) else fail ImpossibleCut { cut }
  if not cut.suits(@kerf) { fail ImpossibleCut { cut } }
  proof loses_no_cells(cut)
  _ = @pieces.remove(position)
  @pieces.append(cut.halves())
  @cuts.push(cut)
}
