import test_tabs { css, role }
import ./helpers { with_flaw }
import ./board { Flaw }
import ./job { Job, Part }
import ./visiting { enter, enter_without_waiting, open_job, saved_job, small_job }

with test_tabs

test "boards keep their numbers as others are added and removed" {
  tab = open_job(small_job())
  expect tab.is_disabled("Remove this board")
  tab.click("Add a board")
  tab.click("Add a board")
  expect tab.attribute("Board 3", "aria-selected") == "true"
  expect (tab.value("Board length"), tab.value("Board width")) == ("1000", "100")
  tab.click("Board 2")
  tab.click("Remove this board")
  expect tab.texts(css(".board-tabs [role=tab]")) == ["Board 1", "Board 3"]
  tab.click("Add a board")
  expect saved_job(tab).boards.map(board => board.id) == [1, 2, 3]
}

test "a job holds twelve boards" {
  tab = open_job(small_job())
  for _ in 0..11 { tab.click("Add a board") }
  expect tab.is_disabled("Add a board")
}

test "a removed board comes back with its paint" {
  tab = open_job(small_job())
  tab.click("Add a board")
  tab.click("Board 1")
  tab.click("Remove this board")
  tab.click("Undo")
  expect saved_job(tab).boards[0] == small_job().boards[0]
}

test "a board that's shortened by mistake loses no paint" {
  tab = open_job(small_job())
  enter(tab, "Board length", "100")
  expect tab.count(css(".part")) == 0
  enter(tab, "Board length", "1000")
  expect saved_job(tab) == small_job()
}

test "an impossible size is refused, with the reason" {
  tab = open_job(small_job())
  tab.type("Board width", each("601", "19", "", "12.5"))
  tab.press("tab")
  expect tab.has_text(css("body"), "Board width has to be a whole number from 20 to 600.")
  expect tab.value("Board width") == "100" and saved_job(tab) == small_job()
}

test "a board is 25 thick until that's changed, and an added one is as thick as the one showing" {
  tab = open_job(small_job())
  expect tab.value("Board thickness") == "25"
  tab.click("Add a board")
  enter(tab, "Board thickness", "150")
  tab.click("Add a board")
  enter(tab, "Board thickness", "3")
  tab.click("Board 2")
  tab.click("Add a board")
  expect saved_job(tab).boards.map(board => board.thickness) == [25, 150, 3, 150]
}

test "an impossible thickness is refused, with the reason" {
  tab = open_job(small_job())
  enter(tab, "Board thickness", each("2", "151", "", "12.5"))
  expect tab.is_visible("Board thickness has to be a whole number from 3 to 150.")
  expect tab.value("Board thickness") == "25" and saved_job(tab) == small_job()
}

test "a size that's typed goes to its own board, though another is clicked next" {
  tab = open_job(small_job())
  tab.click("Add a board")
  tab.type("Board width", "250")
  tab.click(role(:tab, "Board 1"))
  expect saved_job(tab).boards.map(board => board.width) == [100, 250]
}

test "a flaw is drawn on its own face, at its place by the ruler" {
  (flaw, selector) = each(
    (Flaw.knot, "path.knot"),
    (Flaw.sapwood, "path.sapwood"),
    (Flaw.split, ".split:not(.from-behind)"),
  )
  (face, top) = each((Face.top, 20.0), (Face.underside, 70.0))
  plank = Board { id: 1, length: 1000, width: 100 }
  tab = open_job(Job { boards: [with_flaw(plank, face, flaw, 300, 20)] })

  wood = tab.bounding_box(css("[data-face={face.name}]"))
  spot = tab.bounding_box(css("[data-face={face.name}] {selector}"))
  expect (
    ((spot.x - wood.x) / wood.width * 1000.0).round(),
    ((spot.y - wood.y) / wood.height * 100.0).round(),
  ) == (300.0, top)
  expect (tab.bounding_box(css(".ruler span", text: "300")).x - spot.x).abs() < 1.0
  expect tab.attribute(css("[data-face={face.other().name}] {selector}"), "d") == ""
}

test "a split's run-on is drawn on both faces, on the sheet and at the saw, and changes no paint" {
  set_time_limit(120s)
  board = with_flaw(Board { id: 1, length: 1000, width: 50 }, :top, :split, 490, 20, length: 20)
  job = Job {
    boards: [board],
    parts: [Part { id: 1, name: "Rail", length: 460, width: 50, quantity: 2 }],
  }

  tab = open_job(job)
  paint = tab.attribute(css("[data-face=top] .split:not(.from-behind)"), "d")
  enter(tab, "Allowance past a split", "30")
  run_on = "M460 20H490v10H460zM510 20H540v10H510z"
  for face in Face.all {
    expect tab.attribute(css("[data-face={face.name}] .run-on"), "d") == run_on
  }

  expect tab.attribute(css("[data-face=top] .split:not(.from-behind)"), "d") == paint
  expect tab.is_visible("A split runs on") and tab.is_visible("Every part fits")
  for (button, place) in [
    ("Cutting sheet", ".sheet figure:last-of-type"),
    ("Step through", ".saw"),
  ] {
    tab.click(button)
    expect tab.attribute(css("{place} .run-on"), "d") == run_on
    tab.click("Close")
  }

  enter(tab, "Allowance past a split", "0")
  expect tab.attribute(css("[data-face=top] .run-on"), "d") == "" and saved_job(tab) == job
}

// In strips, these parts need the small board too.
test "the tabs that are marked are those of the boards that the shown plan opens" {
  sizes = [(390, 70), (290, 50), (190, 40), (190, 60)]
  parts =
    List.filled_by(4, id => Part { id, name: "Slat", length: sizes[id].0, width: sizes[id].1 })
  boards = [
    Board { id: 1, length: 100, width: 20 },
    Board { id: 3, length: 1000, width: 100 },
    Board { id: 7, length: 600, width: 60 },
  ]
  tab = open_job(Job { boards, parts })
  marked = css("[role=tab]:has(.opened)")
  expect tab.texts(marked) == ["Board 3"] and tab.is_visible("Fetch board 3")
  tab.click(css(".way.rip"))
  expect tab.texts(marked) == ["Board 3", "Board 7"] and tab.is_visible("Fetch boards 3, 7")
  enter_without_waiting(tab, "Board length", "101")
  expect tab.count(css("[role=tab] .opened.stale")) == 2
}
