// The shapes in a picture of wood: the outlines of the flaws, and the grain that flows round them.
// They're SVG paths, in millimetres.
import ./board { Board, Flaw, Flaws, RunOn, Square, square_size }

// A corner of the grid of squares.
data Corner { column: Int, row: Int }

// The corners round one patch of paint, or round a hole in it.
pub type Outline { corners: List<Corner> }

pub fn outlines(flaws: Flaws, flaw: Flaw) -> List<Outline> {
  var exits = border_of(flaws, flaw), found = List<Outline>()
  for start in exits.keys() {
    var corners = List<Corner>(), at = start
    while exits.get_or_insert(at, []).pop() is some(next) {
      corners.push(at)
      at = next
    }

    if not corners.is_empty() { found.push(Outline { corners }) }
  }

  found
}

// The sides that have this flaw on only one hand, each as a clockwise step from a corner.
fn border_of(flaws: Flaws, flaw: Flaw) -> Map<Corner, List<Corner>> {
  var exits = Map<Corner, List<Corner>>()
  for square, painted in flaws {
    if painted != flaw { continue }
    (x, y) = (Int(square.column), Int(square.row))
    corners = [(x, y), (x + 1, y), (x + 1, y + 1), (x, y + 1)].map(((column, row)) => Corner {
      column,
      row,
    })

    for side, (column, row) in [(x, y - 1), (x + 1, y), (x, y + 1), (x - 1, y)] {
      if Square.at(column, row) is some(beside) and flaws.get(beside) == some(flaw) { continue }
      exits.get_or_insert(corners[side], []).push(corners[(side + 1) % 4])
    }
  }

  exits
}

// A corner is rounded for at most this many millimetres along each of its sides.
const most_rounding = 15

pub fn path_of(outlines: [Outline]) -> Text {
  var path = ""
  for outline in outlines {
    turns = outline.turns()
    for i, turn in turns {
      (before, after) = (turns[(i + turns.size - 1) % turns.size], turns[(i + 1) % turns.size])
      path.add("{if i == 0 { "M" } else { "L" }}{toward(turn, before)}")
      path.add("Q{toward(turn, turn)} {toward(turn, after)}")
    }
  }

  path
}

fn Outline.turns(self) -> List<Corner> {
  var turns = List<Corner>()
  for i, corner in @corners {
    (before, after) =
      (@corners[(i + @corners.size - 1) % @corners.size], @corners[(i + 1) % @corners.size])
    if before.column != after.column and before.row != after.row { turns.push(corner) }
  }

  turns
}

// The point where the rounding of one corner ends, on the way to another.
fn toward(from: Corner, to: Corner) -> Text {
  "{part_way(from.column, to.column)} {part_way(from.row, to.row)}"
}

fn part_way(from: Int, to: Int) -> Int {
  from * square_size + ((to - from) * square_size / 2).clamp(-most_rounding, most_rounding)
}

// The wood that splits run on into, where none is painted. Each stretch of a row is one rectangle.
pub fn run_on_path(board: Board, run_on: RunOn) -> Text {
  var path = ""
  if run_on == 0 { return path }
  for row, splits in board.split_squares(run_on) {
    var start = 0
    for column in 0..=splits.size {
      if column < splits.size
          and splits[column]
          and not board.is_painted_split(Square { column, row }) {
        continue
      }

      if column > start {
        (left, right, top) = (start * square_size, column * square_size, row * square_size)
        path.add("M{left} {top}H{right}v{square_size}H{left}z")
      }

      start = column + 1
    }
  }

  path
}

// An ellipse, by its middle and its radii.
pub data Eye { x: F64, y: F64, half_length: F64, half_width: F64 }

// Returns the ellipse that a patch resembles, or none if it's straggly or is a hole.
pub fn Outline.eye(self) -> Eye? {
  (columns, rows) = (@corners.map(corner => corner.column), @corners.map(corner => corner.row))
  (left, right, top, bottom) =
    (try columns.min(), try columns.max(), try rows.min(), try rows.max())
  var squares = 0
  for i, column in columns { squares += column * (rows[(i + 1) % rows.size] - rows[i]) }
  if squares * 10 < (right - left) * (bottom - top) * 6 { return none }

  half = F64(square_size) / 2.0
  Eye {
    x: F64(left + right) * half,
    y: F64(top + bottom) * half,
    half_length: F64(right - left) * half,
    half_width: F64(bottom - top) * half,
  }
}

pub data GrainLine { path: Text, thickness: F64, opacity: F64 }

// Each seed gives a board a figure of its own.
pub fn grain(length: Int, width: Int, seed: Int, knots: [Eye]) -> List<GrainLine> {
  count = min(width / 5, 50)
  step = max(length / 130, 8)
  List.filled_by(count, line => {
    luck = noise(F64(line * 7 + seed % 1000 * 131))
    level = (F64(line) + luck) * F64(width) / F64(count)
    var path = ""
    for x in 0..length + step by step {
      y = level + wander(F64(x), level, F64(seed % 1000))
      path.add("{if x == 0 { "M" } else { "L" }}{x} {(y + swerve(F64(x), y, knots)).to_fixed(1)}")
    }

    // A few lines are broad and faint, like teak's dark streaks.
    if line % 5 == 2 {
      GrainLine { path, thickness: 6.0 + 12.0 * luck, opacity: 0.09 }
    } else {
      GrainLine { path, thickness: 0.5 + luck, opacity: 0.14 + 0.22 * noise(luck) }
    }
  })
}

// A number from 0 to 1 that looks unrelated to its argument.
fn noise(n: F64) -> F64 {
  scrambled = (n * 12.9898).sin() * 43758.5453
  scrambled - scrambled.floor()
}

fn wander(x: F64, y: F64, seed: F64) -> F64 {
  4.0 * (x / 270.0 + y / 60.0 + seed * 2.0).sin() + 1.5 * (x / 83.0 - y / 21.0 + seed).sin()
}

// How far the knots push a line aside.
fn swerve(x: F64, y: F64, knots: [Eye]) -> F64 {
  knots.sum(knot => {
    (along, across) =
      ((x - knot.x) / (knot.half_length * 1.6 + 20.0), (y - knot.y) / knot.half_width)
    if along.abs() > 3.0 { return 0.0 }
    push = knot.half_width * (-along * along - across.abs() * 0.7).exp()
    if across < 0.0 { -push } else { push }
  })
}
