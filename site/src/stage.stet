// A tab for each of the job's boards, and both faces of the one that's shown.
import icons { Icon }
import widgets/tabs
import ./aim
import ./board { Board, Face, narrowest_board, shortest_board, thickest, thinnest, widest_board }
import ./easel
import ./geometry { longest_board }
import ./icon_button { IconButton }
import ./job { most_boards }
import ./marks { Legend, Marks }
import ./number_field { NumberField }
import ./planning
import ./wood { Wood }
import ./workshop

pub view Stage() {
  <section class="stage dark" aria-label="Boards">
    <BoardTabs/>
    <tabs.Panel id="boards" class="stage-panel">
      <easel.Toolbar/>
      <Faces board={workshop.board} key={workshop.board.id}/>
      <div class="footnotes">
        <easel.Hint/><ToFetch/><Legend allowances={workshop.job.shop.allowances}/>
      </div>
    </tabs.Panel>
  </section>
}

view BoardTabs() {
  <div class="board-tabs">
    <tabs.Tabs
      id="boards"
      aria-label="Boards"
      aria-describedby="to-fetch"
      items={workshop.job.boards.map(board => board.id)}
      selected={workshop.board.id}
      on.select={workshop.show_board(value)}
    >
      view label(id) {
        "Board {id}"
        if planning.opened.has(id) { <OpenedMark/> }
      }
    </tabs.Tabs>
    <button
      class="ghost small"
      disabled={workshop.job.boards.size == most_boards}
      on.click={workshop.add_board()}
    >
      <Icon name={icons.plus}/>"Add a board"
    </button>
    <BoardSize board={workshop.board} key={workshop.board.id}/>
  </div>
}

view OpenedMark() {
  <span
    class="opened"
    class.stale={planning.is_stale}
    title="The plan opens this board"
    aria-hidden="true"
  ></span>
}

// Says in words what the marks on the tabs do.
view ToFetch() {
  <p id="to-fetch" class="to-fetch" class.stale={planning.is_stale}>
    if not planning.opened.is_empty() {
      noun = if planning.opened.size == 1 { "board" } else { "boards" }
      <OpenedMark/>"Fetch {noun} {planning.opened.map(id => "{id}").join(", ")}"
    }
  </p>
}

view BoardSize(board: Board) {
  <div class="board-size">
    <NumberField
      label="Board length"
      number={board.length}
      least={shortest_board}
      most={longest_board}
      on.enter={workshop.set_board_length(value)}
    />
    "×"
    <NumberField
      label="Board width"
      number={board.width}
      least={narrowest_board}
      most={widest_board}
      on.enter={workshop.set_board_width(value)}
    />
    "×"
    <NumberField
      label="Board thickness"
      number={board.thickness}
      least={thinnest}
      most={thickest}
      on.enter={workshop.set_board_thickness(value)}
    />
    "mm"
    <IconButton
      label="Remove this board"
      icon={icons.trash_2}
      disabled={workshop.job.boards.size == 1}
      on.click={workshop.remove_board()}
    />
  </div>
}

view Faces(board: Board) {
  <aim.BoardArea class="viewport">
    <div
      class="faces"
      style.--length={board.length}
      style.--width={board.width}
      style.--zoom={easel.zoom}
    >
      <Ruler length={board.length}/>
      <PaintedFace board={board} face={:top}/>
      <p class="hinge">
        <span>"↑ Top face"</span>
        <span>"↓ Underside, rolled over toward you"</span>
      </p>
      <PaintedFace board={board} face={:underside}/>
    </div>
  </aim.BoardArea>
}

view PaintedFace(board: Board, face: Face) {
  <div class="face" data-face={face}>
    <Wood board={board} face={face} run_on={workshop.job.shop.allowances.split}/>
    if planning.layout is some(layout) {
      <div class="overlay" class.stale={planning.is_stale or easel.is_painting}>
        <Marks layout={layout} face={face}/>
      </div>
    }
    <easel.Canvas board={board} face={face}/>
  </div>
}

view Ruler(length: Int) {
  live step = if length > 3000 {
    500
  } else if length > 1200 {
    200
  } else if length > 400 {
    100
  } else {
    20
  }

  <div class="ruler" aria-hidden="true">
    for at in 0..length - @step / 3 by @step {
      <span style.left="{F64(at) * 100.0 / F64(length)}%">
        if at == 0 { "0 mm" } else { "{at}" }
      </span>
    }
  </div>
}
