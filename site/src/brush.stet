// Which squares a stroke of the brush covers, and what that does to a board.
import ./board { Board, Face, Flaw, Flaws, Square, paint, square_size }

pub table Tool | label: Str | hint: Str {
  knot         | "Knot"     | "A knot may go on a face that won't be seen."
  sapwood      | "Sapwood"  | "Sapwood may go on a face that won't be seen."
  split        | "Split"    | "A split on either face is kept out of every part."
  eraser       | "Eraser"   | "The eraser rubs out paint on one face at a time."
  hand         | "Hand"     | "The hand lets a finger scroll. Pick a brush to paint."
}

// `reach` is how many squares the brush spreads on each side of the middle one.
pub table Tip | reach: Int {
  fine        | 0
  medium      | 1
  broad       | 2
}

pub fn Tip.millimetres(self) -> Int { (@reach * 2 + 1) * square_size }

// A position in squares, which may be off the board.
pub data Spot { column: Int, row: Int }

// `along` and `down` go from 0 to 1 over a face as it's drawn, so they're mirrored on the
// underside.
pub fn spot_at(board: Board, face: Face, along: F64, down: F64) -> Spot {
  across = if face is :top { down } else { 1.0 - down }
  Spot { column: square_of(along * F64(board.length)), row: square_of(across * F64(board.width)) }
}

fn square_of(millimetres: F64) -> Int {
  (millimetres / F64(square_size)).floor().to_int_clamped(-1000, 2000)
}

pub fn Spot.nearest_on(self, board: Board) -> Spot {
  Spot {
    column: @column.clamp(0, (board.length - 1) / square_size),
    row: @row.clamp(0, (board.width - 1) / square_size),
  }
}

pub type Stroke {
  pub readonly face: Face,
  pub readonly tool: Tool,
  pub readonly squares: Set<Square> = Set(),
  tip: Tip,
  last: Spot,
}

pub fn Stroke.new(board: Board, face: Face, tool: Tool, tip: Tip, start: Spot) -> Stroke {
  var stroke = Stroke { face, tool, tip, last: start }
  stroke.dab(board, start)
  stroke
}

// A quick hand skips squares, so this covers the whole line from the last spot.
pub fn Stroke.move_to(edit self, board: Board, spot: Spot) {
  from = replace(edit @last, spot)
  (columns, rows) = (spot.column - from.column, spot.row - from.row)
  steps = max(columns.abs(), rows.abs())
  for step in 1..=steps {
    column = from.column + (columns * step * 2 + steps).floor_div(steps * 2)
    row = from.row + (rows * step * 2 + steps).floor_div(steps * 2)
    @dab(board, Spot { column, row })
  }
}

fn Stroke.dab(edit self, board: Board, middle: Spot) {
  reach = @tip.reach
  for x in -reach..=reach {
    for y in -reach..=reach {
      if x * x + y * y > reach * (reach + 1) { continue }
      square = Square.at(middle.column + x, middle.row + y) else continue
      if square.rect().overlaps(board.rect()) { @squares.add(square) }
    }
  }
}

spec fn paint_on(board: Board, face: Face, square: Square) -> Flaw? {
  if face is :top { board.top.get(square) } else { board.underside.get(square) }
}

// What a square holds once a tool has passed over it.
spec fn after_tool(tool: Tool, before: Flaw?) -> Flaw? {
  match tool {
    :split => :split
    :knot => if before == some(:split) { :split } else { :knot }
    :sapwood => before else :sapwood
    :eraser => none
    :hand => before
  }
}

// The rules for a part are only as good as the paint, so all of it has to reach the board.
pub fn Stroke.apply(self, edit board: Board) {
  claim identical(board, Board { ..old board, top: board.top, underside: board.underside })
  claim every face: Face {
    every square: Square {
      before = paint_on(old board, face, square)
      paint_on(board, face, square)
        == if face == @face and @squares.has(square) { after_tool(@tool, before) } else { before }
    }
  }

  // Only the eraser can take a split away.
  claim if @tool is not :eraser {
    every face: Face {
      every square: Square {
        if paint_on(old board, face, square) == some(:split) {
          paint_on(board, face, square) == some(:split)
        }
      }
    }
  }

  if @face is :top { @pass_over(edit board.top) } else { @pass_over(edit board.underside) }
}

fn Stroke.pass_over(self, edit flaws: Flaws) {
  spec dry = flaws
  for square in @squares {
    invariant every it: Square {
      is_done = @squares.has(it) and not _rest.has(it)
      flaws.get(it) == if is_done { after_tool(@tool, dry.get(it)) } else { dry.get(it) }
    }

    match @tool {
      :knot => paint(edit flaws, square, Flaw.knot)
      :sapwood => paint(edit flaws, square, Flaw.sapwood)
      :split => paint(edit flaws, square, Flaw.split)
      :eraser => _ = flaws.swap_remove(square)
      :hand => {}
    }
  }
}
