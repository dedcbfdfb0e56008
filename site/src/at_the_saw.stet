// Walks through a board's cuts one at a time, with the pieces drifting apart as they're freed.
import icons { Icon }
import extra/zoomable { Zoomable }
import widgets/dialog
import ./board { Board }
import ./geometry { Rect, Span }
import ./icon_button { CloseButton }
import ./job { Part }
import ./layout { Layout }
import ./marks { Area, PieceMark }
import ./planning
import ./sawing { Cut }
import ./steps { PieceNames, Step, loose_after, parts_to_turn, steps_of }
import ./wood { Timber }
import ./words { mm }

const time_for_a_cut = 1200ms

// This is a copy, so that a change in another tab can't alter a board that's half cut.
var cutting: (Layout, List<Part>)? = none

pub live can_begin =
  not planning.is_stale and planning.layout is some(it) and not it.sawing.cuts.is_empty()

pub fn begin() {
  if @can_begin and planning.plan is some(plan) and planning.layout is some(layout) {
    @cutting = (layout, plan.job.parts)
  }
}

pub view AtTheSaw() {
  if @cutting is some((layout, parts)) {
    <Walkthrough layout={layout} parts={parts} on.close={@cutting = none}/>
  }
}

view Walkthrough(layout: Layout, parts: List<Part>, on.close) {
  var cuts_made = 0
  var is_playing = false
  var zoom = zoomable.Zoom.new()
  var magnified = 1.0
  live steps = steps_of(layout, parts)
  live to_turn = parts_to_turn(layout, parts)
  live is_done = @cuts_made == @steps.size
  live is_outdated = planning.is_stale or not planning.plans.any(plan => plan.layouts.has(layout))

  task play {
    run while @is_playing

    while not @is_done {
      await sleep(time_for_a_cut)
      @cuts_made += 1
    }

    @is_playing = false
  }

  // Laying out thousands of labels takes too long to do all through a pinch.
  task fit_labels {
    restart on @zoom.scale

    await sleep(100ms)
    @magnified = @zoom.scale
  }

  fn go_to(count: Int) {
    @is_playing = false
    @cuts_made = count.clamp(0, @steps.size)
  }

  fn play_or_pause() {
    if @is_done { @cuts_made = 0 }
    @is_playing = not @is_playing
  }

  <dialog.Dialog class="saw dark" aria-label="At the saw" on.close={on.close()}>
    <header>
      <h2>"Board {layout.board.id} at the saw"</h2>
      <CloseButton on.close={on.close()}/>
    </header>
    if @is_outdated {
      <p class="alert warning" role="alert">
        "The job has changed since you began, so these cuts may be out of date."
      </p>
    }
    <Zoomable label="The pieces on the bench" zoom={edit @zoom} style.--magnified={@magnified}>
      <LoosePieces layout={layout} parts={parts} cuts_made={@cuts_made}/>
    </Zoomable>
    <Instruction step={@steps.get(@cuts_made)} count={@steps.size} to_turn={@to_turn}/>
    <div
      class="controls"
      on.keydown.left.prevent={go_to(@cuts_made - 1)}
      on.keydown.right.prevent={go_to(@cuts_made + 1)}
    >
      <button class="ghost" on.click={play_or_pause()}>
        if @is_playing {
          <Icon name={icons.pause}/>"Pause"
        } else {
          <Icon name={icons.play}/>"Play"
        }
      </button>
      <input
        type="range"
        aria-label="Cuts made"
        min="0"
        max={@steps.size}
        value={@cuts_made}
        on.input={go_to(value)}
      />
      <button aria-disabled={@cuts_made == 0} on.click={go_to(@cuts_made - 1)}>"Back"</button>
      <button class="primary" autofocus aria-disabled={@is_done} on.click={go_to(@cuts_made + 1)}>
        "Next cut"
      </button>
    </div>
  </dialog.Dialog>
}

view Instruction(step: Step?, count: Int, to_turn: List<Text>) {
  <div class="instruction" role="status">
    if step is some(next) {
      <p>"Cut {next.number} of {count}. Take {next.in_hand}."</p>
      <p class="order">{next.instruction}</p>
      <p>"You get {next.gives}."</p>
    } else {
      <p>"That was the last cut."</p>
      <p class="order">"This board is done"</p>
      <p class="turning">
        if to_turn.is_empty() {
          "No part needs turning over."
        } else {
          "Turn over these parts: {to_turn.join("; ")}."
        }
      </p>
      <p>
        "A part with an eye shows this face, but a small one may have no eye. Chalk each part before you move it."
      </p>
    }
  </div>
}

view LoosePieces(layout: Layout, parts: List<Part>, cuts_made: Size) {
  live board = layout.board
  live names = PieceNames(layout, parts)
  live finished = Map.of(layout.pieces, piece => (piece.rect, piece))
  live next = layout.sawing.cuts.get(cuts_made)

  <div class="loose-pieces" class.busy={@next is not none}>
    <svg class="pattern" aria-hidden="true">
      <defs>
        <g id="timber">
          <Timber board={@board} face={:top} run_on={layout.shop.allowances.split}/>
        </g>
      </defs>
    </svg>
    <div class="spread" style.--length={@board.length} style.--width={@board.width}>
      for loose in loose_after(layout, cuts_made) {
        rect = loose.rect
        <Drifting
          board={@board}
          rect={rect}
          parent={loose.parent}
          is_in_hand={@next?.piece == rect}
        >
          <Area board={@board} face={:top} rect={rect} class="cutout">
            <svg
              viewBox="{mm(rect.along.from)} {mm(rect.across.from)} {mm(rect.length())} {mm(rect.width())}"
              preserveAspectRatio="none"
              aria-hidden="true"
            >
              <use href="#timber"/>
            </svg>
            if not @finished.has(rect) {
              <div class="room"><span class="chalk">{@names.of(rect)}</span></div>
            }
          </Area>
          if @finished.get(rect) is some(piece) {
            <PieceMark
              board={@board}
              allowances={layout.shop.allowances}
              face={:top}
              piece={piece}
            />
          }
          if @next is some(cut) and cut.piece == rect { <Blade board={@board} cut={cut}/> }
        </Drifting>
      }
    </div>
  </div>
}

// Each piece moves out from the middle by a share of its distance, so no two can collide.
view Drifting(board: Board, rect: Rect, parent: Rect, is_in_hand: Bool, children: view()) {
  <div
    class="drifting"
    class.in-hand={is_in_hand}
    style.--x={offset(rect.along, board.length)}
    style.--y={offset(rect.across, board.width)}
    style.--from-x={offset(parent.along, board.length)}
    style.--from-y={offset(parent.across, board.width)}
  >
    children()
  </div>
}

// How far a span's middle is from the board's, from -1 to 1.
fn offset(span: Span, whole: Int) -> F64 { (F64(span.from + span.to) - F64(whole)) / F64(whole) }

view Blade(board: Board, cut: Cut) {
  if cut.first_half() is some(measured) {
    <Area board={board} face={:top} rect={measured} class="measure {cut.direction.name}">
      <span>"{mm(measured.divided_by(cut.direction).size())}"</span>
    </Area>
  }
  <Area board={board} face={:top} rect={cut.sawdust()} class="blade {cut.direction.name}"/>
}
