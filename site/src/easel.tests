import test_tabs { BrowserTab, css, open_tab, wait }
import ./board { Flaw, Flaws }
import ./job { Job, Part }
import ./visiting { open_job, saved_job, wait_for_plan }

with test_tabs

pub const plank = Board { id: 1, length: 1000, width: 100 }
pub const panel = Part { id: 1, name: "Panel", length: 900, width: 100, seen: :both_faces }

pub fn open_plank() -> BrowserTab {
  open_job(Job { boards: [plank, Board { ..plank, id: 2, length: 500 }], parts: [panel] })
}

// The point is in millimetres from the top left of the face as it's drawn.
fn point_at(tab: BrowserTab, face: Str, x: F64, y: F64) {
  box = tab.bounding_box(face)
  tab.point_at(face, x / 1000.0 * box.width, y / 100.0 * box.height)
}

pub fn dab(tab: BrowserTab, face: Str, x: F64, y: F64) {
  point_at(tab, face, x, y)
  tab.pointer_down()
  tab.pointer_up()
}

pub fn listed(flaws: Flaws) -> List<(Int, Int, Flaw)> {
  flaws.map((square, flaw) => (Int(square.column), Int(square.row), flaw))
}

test "a split is painted where it's dragged, and the underside is mirrored" {
  tab = open_plank()
  tab.click("Split")
  point_at(tab, "Underside", 205.0, 15.0)
  expect tab.texts(css(".hint"))
    == ["Underside: 200 mm from the left end, 80 mm from the near edge."]
  tab.pointer_down()
  point_at(tab, "Underside", 225.0, 15.0)
  tab.pointer_up()
  board = saved_job(tab).boards[0]
  expect listed(board.underside) == [(20, 8, :split), (21, 8, :split), (22, 8, :split)]
  expect board.top.is_empty()
  expect tab.attribute(css("[data-face=top] .split.from-behind"), "d") != ""
}

test "wet paint is drawn under the pointer, on either face" {
  face = each("Top face", "Underside")
  tab = open_plank()
  tab.click("10 mm brush")
  point_at(tab, face, 205.0, 15.0)
  tab.pointer_down()
  (wood, wet) = (tab.bounding_box(face), tab.bounding_box(css(".wet")))
  expect ((wet.x - wood.x) / wood.width * 1000.0).round() == 200.0
  expect ((wet.y - wood.y) / wood.height * 100.0).round() == 10.0
}

// Each face is drawn as it lies in front of the joiner, so its far edge is at the top.
test "a tape that's laid as the hint says ends under the brush, on either face" {
  tab = open_plank()
  for face in ["Top face", "Underside"] {
    for (x, y) in [(5.0, 5.0), (335.0, 25.0), (615.0, 65.0), (995.0, 95.0)] {
      point_at(tab, face, x, y)
      hint = tab.texts(css(".hint"))[0]
      [along, "mm", "from", "the", "left", "end,", across, "mm", "from", "the", edge, "edge."] =
        hint[face.size + 1..].words().list() else panic("the joiner doesn't understand {hint}")
      tape = across.to_float() else panic("no distance")
      from_top = match edge {
        "far" => tape
        "near" => 100.0 - tape
        else => panic("there's no {edge} edge")
      }

      expect ((along.to_float() else panic("no distance")) - x).abs() == 5.0
      expect (from_top - y).abs() == 5.0
    }
  }
}

test "the plan follows the paint, and Undo and Redo take whole strokes" {
  tab = open_plank()
  expect tab.count(css(".part")) == 2
  dab(tab, "Top face", 505.0, 55.0)
  wait_for_plan()
  expect tab.count(css(".part")) == 0
  tab.click("Undo")
  wait_for_plan()
  expect tab.count(css(".part")) == 2 and tab.is_disabled("Undo")
  tab.click("Redo")
  tab.reload()
  wait_for_plan()
  expect saved_job(tab).boards[0].top.size == 9 and tab.count(css(".part")) == 0
}

test "the eraser takes off what's under its own tip" {
  tab = open_plank()
  tab.click("50 mm brush")
  dab(tab, "Top face", 505.0, 55.0)
  tab.click("Eraser")
  dab(tab, "Top face", 505.0, 55.0)
  expect saved_job(tab).boards[0].top.size == 21 - 9
}

test "an interrupted stroke leaves no paint, and nor does the hand" {
  tab = open_plank()
  tab.finger_down("Top face", 100.0, 20.0)
  tab.finger_move("Top face", 200.0, 20.0)
  expect tab.count(css(".wet")) == 1
  tab.cancel_touch()
  tab.click("Hand")
  dab(tab, "Top face", 505.0, 55.0)
  expect tab.count(css(".wet")) == 0 and tab.is_disabled("Undo")
}

test "the keys move the brush and paint" {
  tab = open_plank()
  tab.click("Sapwood")
  tab.click("10 mm brush")
  for key in ["shift+right", "right", "down", "down", "up", "space"] {
    tab.press_in("Top face", key)
  }

  expect listed(saved_job(tab).boards[0].top) == [(11, 1, :sapwood)]
}

test "Undo goes back to the board that it changes" {
  tab = open_plank()
  dab(tab, "Top face", 505.0, 55.0)
  tab.click("Board 2")
  tab.click("Undo")
  expect tab.attribute("Board 1", "aria-selected") == "true"
}

test "two tabs keep each other's paint, and Undo can't erase the other's" {
  tab = open_plank()
  other = open_tab("/")
  dab(tab, "Top face", 105.0, 55.0)
  dab(other, "Top face", 505.0, 55.0)
  wait_for_plan()
  expect saved_job(tab).boards[0].top.size == 18 and tab.is_disabled("Undo")
}

test "Space paints nothing once the cursor has left the face" {
  tab = open_plank()
  dab(tab, "Top face", 505.0, 55.0)
  tab.hover(css("h1"))
  tab.press("space")
  expect saved_job(tab).boards[0].top.size == 9
}

test "two fingers paint nothing" {
  tab = open_plank()
  tab.finger_down("Top face", 100.0, 20.0)
  tab.finger_down("Top face", 300.0, 20.0, finger: 2)
  tab.finger_up(finger: 2)
  tab.finger_up()
  expect tab.is_disabled("Undo")
}

test "paint lands under the pointer when the board is zoomed in" {
  tab = open_plank()
  width = tab.bounding_box("Top face").width
  tab.click("Zoom in")
  expect (tab.bounding_box("Top face").width - 2.0 * width).abs() < 1.0
  tab.click("10 mm brush")
  dab(tab, "Top face", 305.0, 25.0)
  expect listed(saved_job(tab).boards[0].top) == [(30, 2, :knot)]
}

fn is_brush_in_sight(tab: BrowserTab) -> Bool {
  (brush, frame) =
    (tab.bounding_box(css(".cursor:not(.from-behind)")), tab.bounding_box(css(".viewport")))
  (x, y) = (brush.x + brush.width / 2.0, brush.y + brush.height / 2.0)
  frame.x <= x <= frame.x + frame.width and 0.0 <= y <= 800.0
}

test "a board that's zoomed in scrolls to follow the keys" {
  tab = open_plank()
  tab.click("Zoom in")
  for _ in 0..7 { tab.press_in("Top face", "shift+right") }
  expect is_brush_in_sight(tab)
}

test "the brush stays in sight all the way round either face, at any zoom" {
  set_time_limit(120s)
  (face, zooms) = (each("Top face", "Underside"), each(0, 3))
  tab = open_job(Job { boards: [Board { id: 1, length: 300, width: 100 }] })
  for _ in 0..zooms { tab.click("Zoom in") }
  for key in ["right", "down", "right", "right", "up", "left", "left", "down", "left"] {
    tab.press_in(face, "shift+{key}")
    expect is_brush_in_sight(tab)
  }
}
