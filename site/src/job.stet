// What the joiner has, what he needs, and how his shop works.
import fields
import json { Json }
import ./board { Board, BoardLength, BoardWidth, Face, RunOn, Thickness, widest_board }
import ./geometry { Mm, Rect, Span, SquareMm, longest_board }
import ./sawing { Kerf }

pub const most_boards = 12
pub const most_parts = 40
pub const most_of_one_part = 99
pub const smallest_part = 10
pub const most_at_an_end = 50
pub const most_on_an_edge = 10
pub const most_on_a_face = 10

pub type PartLength = Int where smallest_part <= it <= longest_board
pub type PartWidth = Int where smallest_part <= it <= widest_board
pub type Quantity = Int where 1 <= it <= most_of_one_part

// Which of a part's faces will be seen once it's fitted.
pub table Seen | label: Str {
  both_faces   | "Both faces"
  one_face     | "One face"
  neither      | "Neither"
}

// A part can be turned over, so `show_face` says which side of the board goes outward.
pub table Seen.shows(self, show_face: Face, face: Face) -> Bool {
  :both_faces | _          | _          => true
  :one_face   | :top       | :top       => true
  :one_face   | :underside | :underside => true
  _           | _          | _          => false
}

// The sizes are finished ones. The length goes with the grain, even if it's less than the width.
pub data Part {
  key id: Int,
  name: Text,
  length: PartLength,
  width: PartWidth,
  thickness: Thickness? = none,
  quantity: Quantity = 1,
  seen: Seen = :one_face,
}

pub Part is fields.Fields

pub fn Part.area(self) -> SquareMm { SquareMm(@length * @width) }

pub type EndAllowance = Int where 0 <= it <= most_at_an_end
pub type EdgeAllowance = Int where 0 <= it <= most_on_an_edge
pub type FaceAllowance = Int where 0 <= it <= most_on_a_face

// The extra wood, in millimetres, that a part is sawn with and that's given up past a split.
pub data Allowances {
  end: EndAllowance = 0,
  edge: EdgeAllowance = 0,
  face: FaceAllowance = 0,
  split: RunOn = 0,
}

pub Allowances is Json

// Whether a blank is any longer or wider than its part.
pub fn Allowances.has_trim(self) -> Bool { @end > 0 or @edge > 0 }

// The length and the width that a part is sawn at.
pub fn Allowances.blank_of(self, part: Part) -> (Mm, Mm) {
  (Mm(part.length + 2 * @end), Mm(part.width + 2 * @edge))
}

// Where the finished part lies in a blank.
pub fn Allowances.trimmed(self, blank: Rect) -> Rect {
  require blank.length() > Mm(2 * @end) and blank.width() > Mm(2 * @edge)
  claim result.along.from - blank.along.from == Mm(@end)
    and blank.along.to - result.along.to == Mm(@end)
  claim result.across.from - blank.across.from == Mm(@edge)
    and blank.across.to - result.across.to == Mm(@edge)

  Rect {
    along: Span { from: blank.along.from + Mm(@end), to: blank.along.to - Mm(@end) },
    across: Span { from: blank.across.from + Mm(@edge), to: blank.across.to - Mm(@edge) },
  }
}

// The thinnest board that a part may come from, or none if any will do.
pub fn Allowances.least_thickness(self, part: Part) -> Int? { (try part.thickness) + 2 * @face }

pub fn Allowances.is_thick_enough(self, thickness: Thickness, part: Part) -> Bool {
  if @least_thickness(part) is some(least) { thickness >= least } else { true }
}

pub data Shop {
  kerf: Kerf = 3,
  shortest_leftover: PartLength = 200,
  narrowest_leftover: PartWidth = 25,
  allowances: Allowances = Allowances {},
}

pub Shop is Json {
  version = 2

  fn upgrade(take old: ShopV1) -> Shop {
    Shop {
      kerf: Mm(old.kerf),
      shortest_leftover: old.shortest_leftover,
      narrowest_leftover: old.narrowest_leftover,
    }
  }
}

// A shop as it was saved while the kerf was whole millimetres.
data ShopV1 {
  kerf: WholeKerf = 3,
  shortest_leftover: PartLength = 200,
  narrowest_leftover: PartWidth = 25,
}

type WholeKerf = Int where 1 <= it <= 10

pub ShopV1 is Json

pub fn Shop.is_worth_keeping(self, rect: Rect) -> Bool {
  rect.length() >= Mm(@shortest_leftover) and rect.width() >= Mm(@narrowest_leftover)
}

pub data Job { boards: List<Board>, parts: List<Part> = [], shop: Shop = Shop {} }
  where 1 <= boards.size <= most_boards
    and parts.size <= most_parts
    and are_distinct(boards.map(board => board.id))
    and are_distinct(parts.map(part => part.id))

pub Job is Json { is_saved = true }

fn are_distinct(ids: [Int]) -> Bool { Set.of(ids).size == ids.size }

fn lowest_unused(ids: [Int]) -> Int {
  var id = 1
  while ids.has(id) { id += 1 }
  id
}

// A board's id is the number that's chalked on it, so it stays the same when others come and go.
// Returns the new board's id, or none if the job has no room for it.
pub fn Job.add_board(
  edit self,
  length: BoardLength,
  width: BoardWidth,
  thickness: Thickness,
) -> Int? {
  if @boards.size == most_boards { return none }
  id = lowest_unused(@boards.map(board => board.id))
  @boards.insert(@boards.count(board => board.id < id), Board { id, length, width, thickness })
  id
}

// The last board stays.
pub fn Job.remove_board(edit self, id: Int) {
  if @boards.size > 1 { @boards.retain(board => board.id != id) }
}

// Returns the new part's id, or none if the list is full.
pub fn Job.add_part(edit self) -> Int? {
  if @parts.size == most_parts { return none }
  id = lowest_unused(@parts.map(part => part.id))
  @parts.push(Part { id, name: "Part {id}", length: 300, width: 50 })
  id
}
