// Painting flaws, with a mouse, a finger or the keys.
import icons { Icon }
import ./aim
import ./board { Board, Face, square_size }
import ./brush { Spot, Stroke, Tip, Tool, spot_at }
import ./icon_button { IconButton }
import ./wood { FaceDrawing }
import ./workshop

const most_zoom = 8

// On a touch screen the first swipe is more likely meant to scroll than to paint.
pub var tool: Tool = if Window.matches_media("(pointer: coarse)") { :hand } else { :knot }
pub var zoom = if Window.matches_media("(max-width: 700px)") { 2 } else { 1 }

// Each tool remembers its own tip.
var tips = Map.of(Tool.all, it => (it, if it is :split { Tip.fine } else { Tip.medium }))
live tip = @tips.get(@tool) else Tip.medium

// A stroke changes the board only once it's finished, so one that's interrupted leaves no paint.
data Gesture { pointer: Int, stroke: Stroke }
var gesture: Gesture? = none
pub live is_painting = @gesture is not none

data Cursor { face: Face, spot: Spot, follows_pointer: Bool }
var cursor: Cursor? = none

task leave_the_last_board {
  restart on workshop.board.id

  (@gesture, @cursor) = (none, none)
}

pub fn pick(chosen: Tool) { @tool = chosen }

pub fn cancel_stroke() { @gesture = none }

pub view Toolbar() {
  <div class="toolbar">
    <div class="segmented" role="group" aria-label="Tool">
      for choice in Tool.all {
        <button aria-pressed={choice == @tool} aria-label={choice.label} on.click={pick(choice)}>
          match choice {
            :eraser => <Icon name={icons.eraser}/>
            :hand => <Icon name={icons.hand}/>
            else => <span class="swatch {choice.name}"></span>
          }
          <span class.wide-only={choice is :eraser | :hand}>{choice.label}</span>
        </button>
      }
    </div>
    <div class="segmented" role="group" aria-label="Brush size">
      for choice in Tip.all {
        label = "{choice.millimetres()} mm brush"
        <button
          aria-label={label}
          data-tip={label}
          aria-pressed={choice == @tip}
          disabled={@tool is :hand}
          on.click={@tips[@tool] = choice}
        >
          <span class="tip" style.--reach={choice.reach}></span>
        </button>
      }
    </div>
    <div class="zoom">
      <IconButton
        label="Zoom out"
        icon={icons.zoom_out}
        disabled={@zoom == 1}
        on.click={@zoom /= 2}
      />
      <IconButton
        label="Zoom in"
        icon={icons.zoom_in}
        disabled={@zoom == most_zoom}
        on.click={@zoom *= 2}
      />
    </div>
  </div>
}

// Says where the brush is, so that a flaw can be copied from the real board with a tape.
pub view Hint() {
  <p class="hint">
    if @cursor is some(Cursor { face, spot, .. }) {
      // Rolling the board over brings its far edge nearest.
      edge = if face is :top { "far" } else { "near" }
      "{face.label}: {spot.column * square_size} mm from the left end, {spot.row * square_size} mm from the {edge} edge."
    } else if @tool is :hand {
      {@tool.hint}
    } else {
      "Drag on either face to paint. {@tool.hint}"
    }
  </p>
}

// A clear sheet over one face, which hears the pointer and shows the paint that's still wet.
pub view Canvas(board: Board, face: Face) {
  fn spot_of(event: PointerEvent) -> Spot {
    spot_at(board, face, event.x / event.width, event.y / event.height)
  }

  fn press(event: PointerEvent) {
    if event.button != 0 or @tool is :hand { return }
    aim.note_press_on_the_board(event)
    if not aim.is_at_the_board { return }

    // Two fingers are a pinch, and not paint.
    if @gesture is some(it) and it.pointer != event.id { return cancel_stroke() }
    stroke = Stroke(board, face, @tool, @tip, spot_of(event))
    @gesture = Gesture { pointer: event.id, stroke }
  }

  fn follow(event: PointerEvent) {
    spot = spot_of(event)
    @cursor = Cursor { face, spot: spot.nearest_on(board), follows_pointer: true }
    if edit @gesture is some(it) and it.pointer == event.id { it.stroke.move_to(board, spot) }
  }

  fn release(event: PointerEvent) {
    if @gesture is some(it) and it.pointer == event.id {
      workshop.paint(it.stroke)
      @gesture = none
    }
  }

  // The keys can scroll a face out from under a mouse that's lying still.
  fn leave() {
    if @cursor is some(it) and it.follows_pointer { @cursor = none }
  }

  <div
    class="canvas"
    data-tool={@tool}
    tabindex="0"
    role="application"
    aria-label={face.label}
    aria-description="The arrow keys move the brush, and Space paints."
    on.pointerdown={press(event)}
    on.pointermove={follow(event)}
    on.pointerup={release(event)}
    on.pointercancel={cancel_stroke()}
    on.pointerleave={leave()}
    on.blur={@cursor = none}
    on.keydown={if steer(board, face, event) { event.prevent_default() }}
  >
    <WetPaint board={board} face={face}/>
  </div>
}

// Returns whether the key was one of the brush's.
fn steer(board: Board, face: Face, key: KeyEvent) -> Bool {
  if key.ctrl or key.meta or key.alt or @tool is :hand { return false }
  var spot = copy @cursor?.spot else Spot { column: 0, row: 0 }
  step = if key.shift { 10 } else { 1 }
  down = if face is :top { step } else { -step }
  match key.key {
    "ArrowLeft" => spot.column -= step
    "ArrowRight" => spot.column += step
    "ArrowUp" => spot.row -= down
    "ArrowDown" => spot.row += down
    // Without a cursor there, Space is more likely meant to scroll the page.
    " " | "Enter" if @cursor?.face == some(face) =>
      workshop.paint(Stroke(board, face, @tool, @tip, spot))
    else => return false
  }

  @cursor = Cursor { face, spot: spot.nearest_on(board), follows_pointer: false }
  Window.scroll_into_view("brush-{face.name}")
  true
}

view WetPaint(board: Board, face: Face) {
  <FaceDrawing board={board} face={face} class="wet-paint">
    if @gesture is some(it) and it.stroke.face == face {
      <path class="wet {it.stroke.tool.name}" d={path_of(it.stroke)}/>
    }
    // The cursor shows on both faces, to help in lining up a knot that goes right through.
    if @tool is not :hand and @cursor is some(Cursor { face: pointed_face, spot, .. }) {
      <circle
        id="brush-{face.name}"
        class="cursor"
        class.from-behind={pointed_face != face}
        cx={spot.column * square_size + square_size / 2}
        cy={spot.row * square_size + square_size / 2}
        r={@tip.millimetres() / 2}
      />
    }
  </FaceDrawing>
}

fn path_of(stroke: Stroke) -> Text {
  var path = ""
  for square in stroke.squares {
    rect = square.rect()
    path.add(
      "M{rect.along.from} {rect.across.from}H{rect.along.to}V{rect.across.to}H{rect.along.from}z"
    )
  }

  path
}
