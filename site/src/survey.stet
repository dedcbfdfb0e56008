// An index of a board's good wood, which lets the search find places without looking at squares.
// Nothing here is trusted, since a Layout checks each place against the board itself.
import ./board { Board, Face, Square, Thickness, square_size }
import ./geometry { CubicMm, Mm, Rect, Span, SquareMm, area_of, volume_of }
import ./job { Allowances, Part, Seen }

const square_side = Mm(square_size)

// Where a board is free of some kinds of flaw.
pub type Clearance {
  // `stretches[first][n]` has the runs along the grain that are good in rows `first..=first + n`.
  stretches: List<List<List<Span>>>,
  // The distances from the far edge at which a flaw begins or ends.
  flaw_edges: List<Mm>,
}

// The squares in `splits` always count, and so does any flaw on one of `clear_faces`.
fn Clearance.of(board: Board, splits: [List<Bool>], clear_faces: [Face]) -> Clearance {
  rows = List.filled_by(splits.size, row => good_runs(board, row, splits[row], clear_faces))
  var stretches = List<List<List<Span>>>(), flaw_edges = List<Mm>()
  for first, runs in rows {
    var bands: List<List<Span>> = [runs]
    for next in rows[first + 1..] { bands.push(common_runs(bands[bands.size - 1], next)) }
    stretches.push(bands)
    if first > 0 and rows[first - 1] != runs { flaw_edges.push(square_side * first) }
  }

  Clearance { stretches, flaw_edges }
}

fn good_runs(board: Board, row: Int, splits: [Bool], clear_faces: [Face]) -> List<Span> {
  along = board.rect().along
  var runs = List<Span>(), start = Mm(0)
  for column, is_split in splits {
    square = Square { column, row }
    is_spoiled = is_split or clear_faces.any(face => board.flaws(face).has(square))
    if not is_spoiled { continue }
    if along.between(start, square_side * column) is some(run) { runs.push(run) }
    start = square_side * (column + 1)
  }

  if along.between(start, along.to) is some(run) { runs.push(run) }
  runs
}

// Both lists are in order, and so is the result.
fn common_runs(a: [Span], b: [Span]) -> List<Span> {
  var common = List<Span>(), i = 0, j = 0
  while i < a.size and j < b.size {
    if a[i].between(b[j].from, b[j].to) is some(run) { common.push(run) }
    if a[i].to < b[j].to { i += 1 } else { j += 1 }
  }

  common
}

// The runs along the grain that are good all the way across this span.
fn Clearance.runs(self, across: Span) -> read List<Span> {
  first = across.from.units / square_side.units
  @stretches[first][(across.to.units - 1) / square_side.units - first]
}

pub fn Clearance.covers(self, rect: Rect) -> Bool {
  @runs(rect.across).any(run => run.contains(rect.along))
}

// The edges of a span, and those of the flaws within it.
fn Clearance.edges(self, across: Span) -> List<Mm> {
  var edges: List<Mm> = [across.from]
  for edge in @flaw_edges {
    if across.from < edge < across.to { edges.push(edge) }
  }

  edges.push(across.to)
  edges
}

// Adds where a strip of this width could start, if it's to overlap an edge by just `margin`.
fn Clearance.add_tops(self, edit tops: List<Mm>, across: Span, width: Mm, margin: Mm) {
  for edge in @edges(across) {
    for top in [edge - margin, edge + margin - width] {
      if across.from <= top <= across.to - width and not tops.has(top) { tops.push(top) }
    }
  }
}

// Returns the largest good rectangle in a piece that's at least this long and this wide.
pub fn Clearance.largest(self, piece: Rect, length: Mm, width: Mm) -> Rect? {
  if piece.length() < length or piece.width() < width { return none }
  if @covers(piece) { return piece }

  edges = @edges(piece.across)
  var largest: Rect? = none, most_area = SquareMm(0)
  for i, top in edges {
    for bottom in edges[i + 1..] {
      if bottom - top < width or area_of(piece.length(), bottom - top) <= most_area { continue }
      across = Span { from: top, to: bottom }
      for run in @runs(across) {
        along = run.between(piece.along.from, piece.along.to) else continue
        if along.size() >= length and area_of(along.size(), across.size()) > most_area {
          largest = Rect { along, across }
          most_area = area_of(along.size(), across.size())
        }
      }
    }
  }

  largest
}

pub type Survey {
  pub readonly whole: Rect,
  pub readonly thickness: Thickness,
  allowances: Allowances,
  pub readonly split_free: SquareMm,
  pub readonly largest_clear: SquareMm,
  pub readonly sound: Clearance,
  pub readonly clear: Clearance,
  clear_on_top: Clearance,
  clear_underneath: Clearance,
}

pub fn Survey.of(board: Board, allowances: Allowances) -> Survey {
  splits = board.split_squares(allowances.split)
  clear = Clearance.of(board, splits, Face.all)
  Survey {
    whole: board.rect(),
    thickness: board.thickness,
    allowances,
    split_free: board.split_free_area(allowances.split),
    largest_clear: clear.largest(board.rect(), 1, 1)?.area() else 0,
    sound: Clearance.of(board, splits, []),
    clear,
    clear_on_top: Clearance.of(board, splits, [:top]),
    clear_underneath: Clearance.of(board, splits, [:underside]),
  }
}

pub fn Survey.split_free_volume(self) -> CubicMm { volume_of(@split_free, @thickness) }

// The wood that a finished part may lie in, if this face of the board is to go outward.
fn Survey.wood_for(self, seen: Seen, show_face: Face) -> read Clearance {
  match (seen, show_face) {
    (:neither, _) => @sound
    (:both_faces, _) => @clear
    (:one_face, :top) => @clear_on_top
    (:one_face, :underside) => @clear_underneath
  }
}

pub fn Survey.is_thick_enough(self, part: Part) -> Bool {
  @allowances.is_thick_enough(@thickness, part)
}

// Returns the places in a piece for a part's blank that are pushed up against edges or flaws. Any
// other place could slide into one of these, so there are none only if the blank doesn't fit.
pub fn Survey.places(self, piece: Rect, part: Part, show_face: Face) -> List<Rect> {
  (length, width) = @allowances.blank_of(part)
  (end, edge) = (Mm(@allowances.end), Mm(@allowances.edge))
  wood = @wood_for(part.seen, show_face)
  var places = List<Rect>()
  for top in @tops(wood, piece.across, width) {
    across = Span { from: top, to: top + width }
    for run in wood.runs(Span { from: top + edge, to: top + width - edge }) {
      // A blank's ends may reach past the good wood, but not into a split.
      reach = piece.along.between(run.from - end, run.to + end) else continue
      if reach.size() < length { continue }
      for sound in @sound.runs(across) {
        room = sound.between(reach.from, reach.to) else continue
        if room.size() >= length { places.push(Rect.at(room.from, top, length, width)) }
        if room.size() > length { places.push(Rect.at(room.to - length, top, length, width)) }
      }
    }
  }

  places
}

// Where a blank's far edge may go. Either the blank touches a split or the piece's side, or else
// its finished part touches a flaw. If nothing is trimmed, the second covers the first.
fn Survey.tops(self, wood: Clearance, across: Span, width: Mm) -> List<Mm> {
  var tops = List<Mm>()
  if @allowances.has_trim() { @sound.add_tops(edit tops, across, width, 0) }
  wood.add_tops(edit tops, across, width, Mm(@allowances.edge))
  tops
}

// Whether the part would fit, if it had the board to itself.
pub fn Survey.could_give(self, part: Part) -> Bool {
  @is_thick_enough(part) and Face.all.any(face => not @places(@whole, part, face).is_empty())
}
