// The wood in one trial of a job. Parts are taken from it one at a time, each from the place where
// it does least harm.
import ./board { Face, usual_thickness }
import ./geometry { CubicMm, Direction, Mm, Rect, SquareMm, area_of }
import ./job { Part, Shop }
import ./layout { Placement }
import ./sawing { Cut, Kerf }
import ./survey { Clearance, Survey }

// One more cut is worth making if it saves about this much wood.
const area_for_a_cut: SquareMm = 2500

// How many different whims there are. It's a prime, which scatters them well.
pub const whims = 1009

// Wood that no part has taken yet. `board` is a position in the job's list.
data FreePiece { board: Size, rect: Rect, last_offer: Offer? = none }

data Choice { place: Rect, show_face: Face, first: Direction, cost: F64 }

// A free piece's best place for a part, and the work that it took to find.
data Offer { part: Part, whim: Int, choice: Choice?, work: Int }

// What a trial has done to one board.
pub data Proposal { cuts: List<Cut> = [], placements: List<Placement> = [] }

pub type Bench {
  shop: Shop,
  first: Direction,
  free_pieces: List<FreePiece>,
  pub readonly proposals: List<Proposal>,
  // A count of the pieces and places that were weighed, by which the search limits its time.
  pub readonly work: Int = 0,
}

// The boards at the positions in `spared` are left on the rack.
pub fn Bench.new(surveys: [Survey], shop: Shop, first: Direction, spared: [Size] = []) -> Bench {
  boards = List.filled_by(surveys.size, board => FreePiece { board, rect: surveys[board].whole })
  Bench {
    shop,
    first,
    free_pieces: boards.filter(it => not spared.has(it.board)),
    proposals: List.filled(surveys.size, Proposal {}),
  }
}

// Puts boards that were spared on the bench after all.
pub fn Bench.fetch(edit self, surveys: [Survey], boards: [Size]) {
  for board in boards {
    @free_pieces.push(FreePiece { board, rect: surveys[board].whole })
  }
}

// Takes one part, or returns false if there's no room for it. A `whim` other than 0 upsets the
// costs a little, in a way that it always repeats, so that another place may win.
pub fn Bench.place(edit self, surveys: [Survey], part: Part, whim: Int) -> Bool {
  (index, choice) = @choose(surveys, part, whim) else return false
  board = @free_pieces[index].board
  @cut_out(index, choice.place, choice.first)
  @proposals[board].placements.push(Placement {
    rect: choice.place,
    part,
    show_face: choice.show_face,
  })

  true
}

// Returns the best place, and the position of its free piece.
fn Bench.choose(edit self, surveys: [Survey], part: Part, whim: Int) -> (Size, Choice)? {
  var best: (Size, Choice)? = none
  (length, width) = @shop.allowances.blank_of(part)
  @work += @free_pieces.size
  for index in 0..@free_pieces.size {
    rect = @free_pieces[index].rect
    if rect.length() < length or rect.width() < width { continue }
    if not surveys[@free_pieces[index].board].is_thick_enough(part) { continue }

    // Copies of a part come in runs, and each changes only one piece, so most offers still stand.
    is_standing = @free_pieces[index].last_offer is some(it) and it.whim == whim and it.part == part
    if not is_standing {
      @free_pieces[index].last_offer = @offer_of(surveys, @free_pieces[index], part, whim)
    }

    offer = @free_pieces[index].last_offer else panic("it has just been made")
    @work += offer.work
    choice = offer.choice else continue
    if best is some((_, other)) and other.cost <= choice.cost { continue }
    best = (index, choice)
  }

  best
}

fn Bench.offer_of(self, surveys: [Survey], piece: FreePiece, part: Part, whim: Int) -> Offer {
  var best: Choice? = none, work = 0
  survey = surveys[piece.board]
  for show_face in Face.all {
    if show_face is :underside and part.seen is not :one_face { continue }
    for place in survey.places(piece.rect, part, show_face) {
      for first in Direction.all {
        if first != @first and @is_in_first_stage(survey, piece.rect) { continue }
        work += 10
        harm = harm_of(survey, piece.rect, place, first)
        cost = harm * jitter(whim, piece.board, place, first)
        if best is some(other) and other.cost <= cost { continue }
        best = Choice { place, show_face, first, cost }
      }
    }
  }

  Offer { part, whim, choice: best, work }
}

// Lengthwise first means that a strip of the board's whole length is ripped before it's crosscut,
// and crosswise first is the opposite. A smaller piece can go either way.
fn Bench.is_in_first_stage(self, survey: Survey, piece: Rect) -> Bool {
  piece.divided_by(@first.other()) == survey.whole.divided_by(@first.other())
}

// Cuts a place out of a free piece, and keeps what falls away.
fn Bench.cut_out(edit self, index: Size, place: Rect, first: Direction) {
  piece = @free_pieces.swap_remove(index)
  for cut in cuts_to_free(piece.rect, place, first, @shop.kerf) {
    @proposals[piece.board].cuts.push(cut)
    for half in cut.halves() {
      if not half.contains(place) {
        @free_pieces.push(FreePiece { board: piece.board, rect: half })
      }
    }
  }
}

// There's one cut along each of the place's sides that isn't already an edge.
fn cuts_to_free(piece: Rect, place: Rect, first: Direction, kerf: Kerf) -> List<Cut> {
  var cuts = List<Cut>(), in_hand = piece
  for direction in [first, first.other()] {
    side = place.divided_by(direction)
    for at in [side.from - kerf, side.to] {
      cut = Cut.through(in_hand, direction, at, kerf) else continue
      cuts.push(cut)
      in_hand =
        cut.halves().first_where(half => half.contains(place)) else panic("the cut hit the part")
    }
  }

  cuts
}

// One large piece is worth more than two small ones of the same area.
fn worth(area: SquareMm) -> F64 { F64(area) * F64(area).sqrt().sqrt() }

// What a board's wood is worth, beside the same area of a board of the usual thickness.
fn heft(survey: Survey) -> F64 { F64(survey.thickness) / F64(usual_thickness) }

// How much less a piece is worth once a place has been cut from it.
fn harm_of(survey: Survey, piece: Rect, place: Rect, first: Direction) -> F64 {
  band = piece.band(first, place.divided_by(first))
  left = worth_beside(piece, place, first) + worth_beside(band, place, first.other())

  // A part that can hide a blemish should, which leaves the clear wood for those that can't.
  (worth(piece.area()) - left) * heft(survey) * if survey.clear.covers(place) { 1.0 } else { 0.8 }
}

// The worth of the wood on either side of a place's band, if the kerf is overlooked.
fn worth_beside(piece: Rect, place: Rect, direction: Direction) -> F64 {
  (side, taken) = (piece.divided_by(direction), place.divided_by(direction))
  run = piece.divided_by(direction.other()).size()
  worth(area_of(taken.from - side.from, run)) + worth(area_of(side.to - taken.to, run))
}

// A factor from 1 to 1.5 that looks random, but depends only on the arguments.
fn jitter(whim: Int, board: Int, place: Rect, first: Direction) -> F64 {
  (x, y) = (place.along.from.units / 10, place.across.from.units / 10)
  spot = (x * 613 + y * 37 + board * 101 + Int(first) * 503) % whims
  1.0 + F64((spot + whim) * (spot + 1) % whims * whim % whims) / F64(2 * whims)
}

// An uncut board goes back on the rack, so it isn't trimmed.
fn Bench.salvage_from(self, surveys: [Survey], piece: FreePiece) -> Rect? {
  survey = surveys[piece.board]
  if piece.rect == survey.whole { return none }
  @largest_leftover(survey.sound, piece.rect)
}

fn Bench.largest_leftover(self, wood: Clearance, piece: Rect) -> Rect? {
  wood.largest(piece, Mm(@shop.shortest_leftover), Mm(@shop.narrowest_leftover))
}

// The positions of the boards that have given no part.
fn Bench.unopened(self) -> List<Size> {
  var boards = List<Size>()
  for board, proposal in @proposals {
    if proposal.placements.is_empty() { boards.push(board) }
  }

  boards
}

pub fn Bench.kept_whole(self, surveys: [Survey]) -> CubicMm {
  @unopened().sum(board => surveys[board].split_free_volume())
}

// What the leftovers would be worth, less the trouble of the cuts. Wood that's clear on both faces
// counts twice.
pub fn Bench.worth_left(self, surveys: [Survey]) -> F64 {
  trouble = F64(@proposals.sum(proposal => proposal.cuts.size)) * worth(area_for_a_cut)
  on_the_rack = @unopened().sum(board => {
    survey = surveys[board]
    (worth(survey.split_free) + worth(survey.largest_clear)) * heft(survey)
  })

  on_the_rack - trouble + @free_pieces.sum(piece => {
    sound = @salvage_from(surveys, piece) else return 0.0
    clear = @largest_leftover(surveys[piece.board].clear, sound)
    (worth(sound.area()) + worth(clear?.area() else 0)) * heft(surveys[piece.board])
  })
}

// Cuts the splits off any free piece that has a usable leftover in it.
pub fn Bench.trim_splits(edit self, surveys: [Survey]) {
  var index: Size = 0
  while index < @free_pieces.size {
    piece = @free_pieces[index]
    if @salvage_from(surveys, piece) is some(sound) and sound != piece.rect {
      @cut_out(
        index,
        sound,
        if @is_in_first_stage(surveys[piece.board], piece.rect) { @first } else { :crosscut },
      )
    } else {
      index += 1
    }
  }
}
