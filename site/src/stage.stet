// The rack of boards, and both faces of the one that's chosen.
import widgets/tabs
import ./board { Board, Face }
import ./easel
import ./marks { Marks }
import ./planning
import ./wood { Wood }
import ./workshop

pub view Stage() {
  <section class="stage dark" aria-label="Boards">
    <Rack/>
    <tabs.Panel id="boards" class="stage-panel">
      <easel.Toolbar/>
      <Faces board={workshop.board} key={workshop.board.id}/>
      <easel.Hint/>
    </tabs.Panel>
  </section>
}

view Rack() {
  <div class="rack">
    <tabs.Tabs
      id="boards"
      aria-label="Boards"
      items={workshop.job.boards.map(board => board.id)}
      selected={workshop.board.id}
      on.select={workshop.choose_board(value)}
    >
      view label(id) {
        index = workshop.job.boards.find_where(board => board.id == id) else return
        "Board {index + 1}"
      }
    </tabs.Tabs>
  </div>
}

view Faces(board: Board) {
  <div class="viewport">
    <div
      class="faces"
      style.--length={board.length}
      style.--width={board.width}
      style.--zoom={easel.zoom}
    >
      <Ruler length={board.length}/>
      <PaintedFace board={board} face={:top}/>
      <p class="hinge">
        <span>"↑ Top face"</span>
        <span>"↓ Underside, rolled over toward you"</span>
      </p>
      <PaintedFace board={board} face={:underside}/>
    </div>
  </div>
}

view PaintedFace(board: Board, face: Face) {
  <div class="face" data-face={face}>
    <Wood board={board} face={face}/>
    if planning.layout is some(layout) {
      <div class="overlay" class.stale={planning.is_stale or easel.is_painting}>
        <Marks layout={layout} face={face}/>
      </div>
    }
    <easel.Canvas board={board} face={face}/>
  </div>
}

view Ruler(length: Int) {
  live step = if length > 3000 {
    500
  } else if length > 1200 {
    200
  } else if length > 400 {
    100
  } else {
    20
  }

  <div class="ruler" aria-hidden="true">
    for at in 0..length - @step / 3 by @step {
      <span style.left="{F64(at) * 100.0 / F64(length)}%">
        if at == 0 { "0 mm" } else { "{at}" }
      </span>
    }
  </div>
}
