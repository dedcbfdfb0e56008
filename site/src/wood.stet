// A picture of one face of a board. Its colors are in wood.css.
import ./board { Board, Face, RunOn }
import ./figure { grain, outlines, path_of, run_on_path }

// More knots than this would make the grain slow to draw, and no prettier.
const most_eyes = 30

pub view Wood(board: Board, face: Face, run_on: RunOn) {
  <FaceDrawing board={board} face={face} class="wood">
    <Timber board={board} face={face} run_on={run_on}/>
  </FaceDrawing>
}

// An <svg> of one face, whose children are placed in millimetres from the board's far left corner.
// The underside is drawn as it's seen when the board has been rolled over toward you, so it's
// mirrored from edge to edge.
pub view FaceDrawing(board: Board, face: Face, children: view(), ...svg) {
  live mirror = "translate(0 {board.width}) scale(1 -1)"

  <svg viewBox="0 0 {board.length} {board.width}" preserveAspectRatio="none" aria-hidden="true" ...>
    <g transform={if face is :underside { @mirror }}>
      children()
    </g>
  </svg>
}

// The wood and its flaws, to put in an <svg> that's measured in millimetres.
pub view Timber(board: Board, face: Face, run_on: RunOn) {
  live knots = outlines(board.flaws(face), :knot)
  live eyes = @knots.filter_map(outline => outline.eye())
  live seed = board.id % 100 * 2 + Int(face)
  live lines = grain(board.length, board.width, @seed, @eyes[..min(@eyes.size, most_eyes)])

  <rect class="heartwood" width={board.length} height={board.width}/>
  <path class="sapwood" d={path_of(outlines(board.flaws(face), :sapwood))}/>
  for i, line in @lines key i {
    <path class="grain" d={line.path} stroke-width={line.thickness} opacity={line.opacity}/>
  }
  <path class="knot" d={path_of(@knots)}/>
  for i, eye in @eyes key i {
    for size in [0.68, 0.42, 0.16] key "{size}" {
      <ellipse
        class="ring"
        cx={eye.x}
        cy={eye.y}
        rx={eye.half_length * size}
        ry={eye.half_width * size}
      />
    }
  }
  <path class="run-on" d={run_on_path(board, run_on)}/>
  <path class="split from-behind" d={path_of(outlines(board.flaws(face.other()), :split))}/>
  <path class="split" d={path_of(outlines(board.flaws(face), :split))}/>
}
