// Tells a press that's meant for the board from one that only lands on it, as it closes a menu or
// after the first half of a double click has uncovered the board.
//
// A press is heard on the window, since that's the only way to hear it before an open menu does.
// But its time, and a release's, have to come from a view's handler. In a page test only those
// follow the test's clock, and the window's events have the real time. So app.stet passes on each
// release, and easel.stet each press on the board.
import browser

// The second half of a double click begins this soon after the first ends, and this near it.
const longest_gap_ms = 500.0
const farthest_pixels = 40.0

// What the latest press is for. A second half ends a double click that began elsewhere.
type Aim = board | elsewhere | second_half
var aim = Aim.board
pub live is_at_the_board = @aim is :board

// Where and when a click ended. The page isn't told where one in the browser's own menus was.
data Click { place: (F64, F64)?, time: F64 }
var click_elsewhere: Click? = none

// A second finger goes with the first.
task watch_presses {
  window.on_pointerdown(press => if press.is_primary { @aim = aim_of(press) }, capture: true)
}

// The board and its margins. A dab that just misses the board's edge is still in here, so it
// doesn't count as a click elsewhere and cost the next one.
pub view BoardArea(children: view(), ...div) {<div data-board-area ...>children()</div>}

fn aim_of(press: browser.PointerEvent) -> Aim {
  closes_a_menu = document.query_selector("[aria-haspopup][aria-expanded=true]") is not none
  is_by_the_board = press.target?.as<Element>()?.closest("[data-board-area]") is not none
  if is_by_the_board and not closes_a_menu { :board } else { :elsewhere }
}

pub fn note_release(release: PointerEvent) {
  if @aim is not :elsewhere { return }
  @click_elsewhere = Click { place: (release.client_x, release.client_y), time: release.time_stamp }
}

// For a click in one of the browser's own lists or dialogs, which the page never hears.
pub fn note_unseen_click() {
  @click_elsewhere = Click { place: none, time: window.performance.now() }
}

// A select's list gives no sign of closing, and has gone before the page hears the press that
// closed it. So it's watched for as long as a select has the focus.
task watch_lists {
  loop {
    await Window.wait_for(["focusin"])
    while document.active_element?.as<HTMLSelectElement>() is some(select) {
      // A browser that doesn't know `:open` would throw without `:is`.
      if select.matches(":is(:open)") { note_unseen_click() }
      await sleep(50ms)
    }
  }
}

// Call this before asking `is_at_the_board`. A second half is remembered until the next press, so
// that a finger which joins it is turned away too.
pub fn note_press_on_the_board(press: PointerEvent) {
  if @aim is :board and @click_elsewhere is some(first) and first.is_doubled_by(press) {
    @aim = :second_half
  }
}

// The times are the events' own, since a busy page may hear the second half late.
fn Click.is_doubled_by(self, press: PointerEvent) -> Bool {
  if press.time_stamp - @time > longest_gap_ms { return false }
  (x, y) = @place else return true
  (press.client_x - x).hypot(press.client_y - y) <= farthest_pixels
}
