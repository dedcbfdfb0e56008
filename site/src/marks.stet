// The chalk marks on one face of a board, which show its parts, leftovers, waste and cuts.
import icons { Icon }
import ./board { Board, Face }
import ./geometry { Mm, Rect }
import ./job { Allowances, Part }
import ./layout { Layout, Piece }
import ./sawing { Cut }
import ./words { finished_size_of, size_of }

// With more cuts than this, their numbers would hide the board.
const most_numbered_cuts = 60

const hues = [95, 200, 150, 325, 55, 265, 180, 5]

pub fn hue_of(part: Part) -> Int { hues[part.id.floor_mod(hues.size)] }

pub view Marks(layout: Layout, face: Face) {
  live is_numbered = face is :top and layout.sawing.cuts.size <= most_numbered_cuts

  <div class="marks">
    for piece in layout.pieces key piece.rect {
      <PieceMark
        board={layout.board}
        allowances={layout.shop.allowances}
        face={face}
        piece={piece}
      />
    }
    for i, cut in layout.sawing.cuts key i {
      <CutMark
        board={layout.board}
        face={face}
        cut={cut}
        number={if @is_numbered { i + 1 } else { none }}
      />
    }
  </div>
}

pub view PieceMark(board: Board, allowances: Allowances, face: Face, piece: Piece) {
  match piece.use {
    :part(part, show_face) => {
      is_seen = part.seen.shows(show_face, face)
      finished = allowances.trimmed(piece.rect)
      if allowances.has_trim() {
        <Area
          board={board}
          face={face}
          rect={piece.rect}
          class="blank"
          style.--hue={hue_of(part)}
          style.--end={F64(allowances.end) / F64(piece.rect.length())}
          style.--edge={F64(allowances.edge) / F64(piece.rect.width())}
        />
      }
      <Area
        board={board}
        face={face}
        rect={finished}
        class="part"
        class.seen={is_seen}
        style.--hue={hue_of(part)}
      >
        <div class="room">
          <span class="label" title="{part.name}, {finished_size_of(part)} mm">
            if is_seen { <Icon name={icons.eye}/> }
            <b>{part.name}</b>
            <span class="size">" {finished_size_of(part)}"</span>
          </span>
        </div>
      </Area>
    }
    :leftover(_) => <Area board={board} face={face} rect={piece.rect} class="leftover">
      <div class="room">
        <span class="label">
          <b>"Leftover"</b><span class="size">" {size_of(piece.rect)}"</span>
        </span>
      </div>
    </Area>
    :waste => <Area board={board} face={face} rect={piece.rect} class="waste"/>
  }
}

view CutMark(board: Board, face: Face, cut: Cut, number: Int?) {
  <Area board={board} face={face} rect={cut.sawdust()} class="kerf {cut.direction.name}">
    if number is some(shown) {
      <span class="cut-number" style.--lane={shown % 4}>"{shown}"</span>
    }
  </Area>
}

pub view Legend(allowances: Allowances) {
  <ul class="legend" aria-label="What the marks mean">
    <li><Icon name={icons.eye}/>"This face shows"</li>
    if allowances.has_trim() {
      <li><span class="sample trim"></span>"Trimmed off the blank"</li>
    }
    if allowances.split > 0 {
      <li><span class="sample runs-on"></span>"A split runs on"</li>
    }
    <li><span class="sample kept"></span>"Leftover"</li>
    <li><span class="sample lost"></span>"Waste"</li>
    <li><span class="sample numbered">"1"</span>"Order of cuts"</li>
  </ul>
}

// A box that covers a rectangle of the board. The underside has the far edge at the bottom.
pub view Area(board: Board, face: Face, rect: Rect, children: view(), ...div) {
  live top = if face is :top { rect.across.from } else { Mm(board.width) - rect.across.to }

  <div
    data-area
    style.left="{share(rect.along.from, board.length)}%"
    style.top="{share(@top, board.width)}%"
    style.width="{share(rect.length(), board.length)}%"
    style.height="{share(rect.width(), board.width)}%"
    ...
  >
    children()
  </div>
}

fn share(part: Mm, whole: Int) -> F64 { F64(part.units * 100_000 / Mm(whole).units) / 1000.0 }
