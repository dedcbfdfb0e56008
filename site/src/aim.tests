import json
import random
import test_tabs { BrowserTab, css, open_tab, wait }
import ./helpers { with_flaw }
import ./board { Board, Flaw }
import ./easel { dab, listed, open_plank, panel, plank }
import ./job { Job, Part }
import ./visiting { blank_job, open_job, pick, saved_job }

with test_tabs

fn open_in_a_window(job: Job) -> BrowserTab {
  tab = open_job(job)
  tab.resize(1440, 900)
  tab
}

fn click_twice(tab: BrowserTab, target: Str, gap: Duration) {
  tab.hover(target)
  for pause in [gap, 1s] {
    tab.pointer_down()
    tab.pointer_up()
    wait(pause)
  }
}

test "a double click on Keep it doesn't rub out the split behind it" {
  set_time_limit(120s)
  board = with_flaw(Board { ..plank, width: 150 }, :underside, :split, 530, 100, length: 30)
  job = Job { boards: [board], parts: [Part { ..panel, length: 1000, width: 150 }] }
  tab = open_in_a_window(job)
  tab.click("Eraser")
  pick(tab, "New job")
  click_twice(tab, "Keep it", each(0ms, 200ms))
  expect saved_job(tab) == job
  expect tab.texts(css(".shortages b")) == ["Panel: 1 of 1 left out."]
}

fn wide_job() -> Job {
  Job { boards: [Board { ..plank, width: 150 }], parts: [Part { ..panel, length: 400, width: 60 }] }
}

test "neither a double click in the Job menu nor a click that closes it adds a knot" {
  set_time_limit(120s)
  tab = open_in_a_window(wide_job())
  tab.click("Job")
  if each(true, false) { click_twice(tab, "Save to a file", 80ms) } else { tab.click("Underside") }
  expect not tab.is_visible("Save to a file") and saved_job(tab) == wide_job()
}

test "a double click on Replace it leaves the leftovers clear, and is one step for Undo" {
  set_time_limit(120s)
  tab = open_in_a_window(wide_job())
  pick(tab, "New job from the leftovers")
  click_twice(tab, "Replace it", 80ms)
  expect saved_job(tab).boards
    == [Board { id: 1, length: 597, width: 150 }, Board { id: 2, length: 400, width: 87 }]
  tab.click("Undo")
  expect saved_job(tab) == wide_job()
}

test "a second click paints only once half a second has passed" {
  set_time_limit(120s)
  (gap, squares) = each((450ms, 0), (550ms, 9))
  tab = open_in_a_window(wide_job())
  pick(tab, "New job")
  click_twice(tab, "Keep it", gap)
  board = saved_job(tab).boards[0]
  expect board.top.values() + board.underside.values() == List.filled(squares, Flaw.knot)
}

test "quick dabs all paint, however close they are" {
  tab = open_plank()
  tab.click("10 mm brush")
  for x in [105.0, 605.0, 615.0] { dab(tab, "Top face", x, 5.0) }
  expect listed(saved_job(tab).boards[0].top) == [(10, 0, :knot), (60, 0, :knot), (61, 0, :knot)]
}

// A point in the window.
type Point = (F64, F64)
type Pointer = mouse | finger

fn just_inside(tab: BrowserTab, target: Str) -> Point {
  box = tab.bounding_box(target)
  (box.x + 3.0, box.y + box.height / 2.0)
}

// Presses whatever is there. An open dialog takes the presses that are beside it too.
fn click_at(tab: BrowserTab, pointer: Pointer, point: Point) {
  front = if tab.count(css("dialog")) > 0 { css("dialog") } else { css("html") }
  box = tab.bounding_box(front)
  (x, y) = (point.0 - box.x, point.1 - box.y)
  if pointer is :mouse {
    tab.point_at(front, x, y)
    tab.pointer_down()
    tab.pointer_up()
  } else {
    tab.finger_down(front, x, y)
    tab.finger_up()
  }
}

// What opens each thing that can cover the board, and what closes it, where none is a click beside
// it. The saw is opened by its key, so that the page isn't scrolled.
const covers: List<(List<Text>, Text?)> = [
  (["Job"], none),
  (["Job"], "Save to a file"),
  (["Job", "New job"], "Keep it"),
  (["How it works"], none),
  (["How it works"], "Close"),
  (["c"], none),
  (["c"], "Close"),
  (["Cutting sheet"], none),
  (["Cutting sheet"], "Close"),
  (["Job", "New job", "Replace it", "Undo"], "Dismiss"),
  (["Job", "New job"], "Replace it"),
]

test "whatever is closed over the board, only a later click paints" {
  set_time_limit(240s)
  pointer = each(Pointer.mouse, Pointer.finger)
  var rng = random.new(Int(pointer))
  tab = open_job(wide_job())

  // The board then lies behind every dialog.
  tab.resize(1200, 2400)
  for _ in 0..3 { tab.click("Zoom in") }
  for (openers, closer) in covers {
    for opener in openers {
      if opener == "c" { tab.press(opener) } else { tab.click(opener) }
    }

    wait(1s)
    (x, y) = if closer is some(it) { just_inside(tab, it) } else { (60.0, 600.0) }
    click_at(tab, pointer, (x, y))
    wait(Duration.from_ms(rng.below(400)))
    click_at(tab, pointer, (x - rng.float() * 10.0, y - rng.float() * 10.0))
    wait(1s)
    job = saved_job(tab)
    expect job == if closer == some("Replace it") { blank_job() } else { wide_job() }

    click_at(tab, pointer, (x, y))
    expect saved_job(tab) != job
    tab.click("Undo")
    wait(5s)
  }
}

test "a click that closes a list of choices doesn't paint" {
  tab = open_plank()
  tab.click("Faces seen of Panel")
  wait(1s)
  dab(tab, "Underside", 505.0, 55.0)
  expect tab.is_disabled("Undo")
  wait(1s)
  dab(tab, "Underside", 505.0, 55.0)
  expect tab.is_enabled("Undo")
}

test "a pinch that closes the menu doesn't paint" {
  tab = open_plank()
  tab.tap("Job")
  tab.finger_down("Top face", 100.0, 20.0)
  tab.finger_down("Top face", 300.0, 20.0, finger: 2)
  tab.finger_up(finger: 2)
  tab.finger_up()
  expect tab.is_disabled("Undo")
}

// The browser's own dialog takes the first half.
test "the second half of a double click that opens a file doesn't paint" {
  set_time_limit(120s)
  tab = open_tab("/")
  tab.add_file("job.json", "application/json", json.encode(wide_job()).bytes)
  tab.click("Job")
  tab.type(css("input[type=file]"), "job.json")
  wait(200ms)
  tab.click("Underside")
  expect saved_job(tab) == wide_job()
}

test "a dab paints at once if it's away from the last click, or if that just missed the board" {
  tab = open_plank()
  tab.click("10 mm brush")
  pick(tab, "New job")
  tab.click("Keep it")
  dab(tab, "Top face", 105.0, 5.0)
  top = tab.bounding_box("Top face")
  click_at(tab, :mouse, (top.x + top.width * 0.205, top.y - 3.0))
  dab(tab, "Top face", 205.0, 5.0)
  expect listed(saved_job(tab).boards[0].top) == [(10, 0, :knot), (20, 0, :knot)]
}
