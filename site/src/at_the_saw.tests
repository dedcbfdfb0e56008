import random
import test_tabs { BrowserTab, css, open_tab, wait }
import ./helpers { with_flaw }
import ./board { Face }
import ./job { Job, Part, Shop }
import ./visiting { open_job, small_job, wait_for_plan }

with test_tabs

fn open_saw() -> BrowserTab {
  tab = open_job(small_job())
  tab.click("Step through")
  tab
}

fn instruction(tab: BrowserTab) -> List<Text> { tab.texts(css(".instruction p")) }

test "each step shows the piece in hand, the distance and what falls off" {
  tab = open_saw()
  expect instruction(tab) == [
    "Cut 1 of 2. Take Board 1, 1000 × 100.",
    "Crosscut 400 mm from the left end",
    "You get Piece A + Leftover.",
  ]
  expect tab.texts(css(".measure.crosscut")) == ["400"] and tab.count(css(".drifting")) == 1

  tab.click("Next cut")
  expect instruction(tab)[1] == "Rip 60 mm from the far edge"
  expect tab.texts(css(".in-hand :is(.chalk, .measure.rip)")) == ["Piece A", "60"]
  expect tab.attribute(css(".in-hand svg"), "viewBox") == "0 0 400 100"

  tab.click("Next cut")
  expect instruction(tab)[1] == "This board is done" and tab.count(css(".blade")) == 0
  expect tab.texts(css(".drifting b")).sorted() == ["Leftover", "Leftover", "Rail"]
}

test "the keys stop at the first cut and after the last" {
  tab = open_saw()
  for key in ["left", "right", "right", "right", "left"] { tab.press(key) }
  expect tab.value("Cuts made") == "1"
}

test "Play runs to the end, and a step by hand stops it" {
  tab = open_saw()
  tab.click("Play")
  wait(10s)
  expect tab.value("Cuts made") == "2"
  tab.click("Play")
  expect tab.value("Cuts made") == "0"
  tab.click("Next cut")
  wait(10s)
  expect tab.value("Cuts made") == "1" and tab.is_visible("Play")
}

test "a change in another tab doesn't alter a board that's half cut" {
  tab = open_saw()
  tab.click("Next cut")
  open_tab("/").click("Remove Rail")
  wait_for_plan()
  expect instruction(tab)[1] == "Rip 60 mm from the far edge"
  tab.click("Close")
  expect tab.is_disabled("Step through")
}

test "the dimension is measured on the piece, and not on the board" {
  cleat = Part { id: 1, name: "Cleat", length: 300, width: 50, quantity: 2 }
  tab = open_job(Job { boards: [Board { id: 1, length: 1000, width: 50 }], parts: [cleat] })
  tab.click("Step through")
  tab.click("Next cut")
  expect instruction(tab)[0] == "Cut 2 of 2. Take Piece A, 697 × 50."
  expect tab.texts(css(".measure")) == ["300"]
}

test "a piece's size and a distance show their tenths" {
  board = with_flaw(
    Board { id: 1, length: 1000, width: 60 },
    :top,
    :split,
    900,
    0,
    length: 100,
    width: 60,
  )
  rail = Part { id: 1, name: "Rail", length: 400, width: 60 }
  tab = open_job(Job { boards: [board], parts: [rail], shop: Shop { kerf: 3.2 } })
  tab.click("Step through")
  tab.click("Next cut")
  expect instruction(tab)[..2]
    == ["Cut 2 of 2. Take Piece A, 596.8 × 60.", "Crosscut 496.8 mm from the left end"]
  expect tab.texts(css(".measure")) == ["496.8"]
  expect tab.attribute(css(".in-hand svg"), "viewBox") == "403.2 0 596.8 60"
}

test "a finished part has an eye only if the face that's up is the one that shows" {
  knotted = each(Face.top, Face.underside)
  board = with_flaw(Board { id: 1, length: 400, width: 100 }, knotted, :knot, 200, 0, width: 100)
  tab = open_job(Job {
    boards: [board],
    parts: [Part { id: 1, name: "Rail", length: 400, width: 60 }],
  })

  tab.click("Step through")
  tab.click("Next cut")
  expect tab.count(css(".drifting .part")) == 1
  expect tab.count(css(".drifting .part.seen svg")) == if knotted is :underside { 1 } else { 0 }
}

fn fiddle_job(sappy: Face) -> Job {
  board = Board { id: 1, length: 3000, width: 200 }
  Job {
    boards: [with_flaw(board, sappy, :sapwood, 0, 0, length: 3000, width: 200)],
    parts: [
      Part { id: 1, name: "Fiddle", length: 900, width: 25 },
      Part { id: 2, name: "Panel", length: 800, width: 100 },
    ],
  }
}

fn saw_it_all(tab: BrowserTab) {
  tab.click("Step through")
  tab.press_in("Cuts made", "end")
}

fn zoom_in(tab: BrowserTab) {
  tab.click(css(".saw [aria-label='Zoom in']"))
  wait(1s)
}

test "the steps say which face of a narrow part shows, on the page, on the sheet and at the saw" {
  set_time_limit(120s)
  (sappy, shows) = each((Face.underside, "(top shows)"), (Face.top, "(underside shows)"))
  tab = open_job(fiddle_job(sappy))
  on_page = tab.texts(css(".cuts tbody td:last-child"))
  for name in ["Panel", "Fiddle"] {
    expect on_page.count(it => it.contains("{name} {shows}")) == 1
  }

  tab.click("Cutting sheet")
  expect tab.texts(css(".marked-board tbody td:last-child")) == on_page
  tab.click("Close")
  tab.click("Step through")
  for gives in on_page {
    expect instruction(tab)[2] == "You get {gives}."
    tab.click("Next cut")
  }
}

test "a narrow part gets its name and eye on zooming in, and the last words say what to turn over" {
  set_time_limit(120s)
  (sappy, words, eyes) = each(
    (Face.underside, "No part needs turning over.", 2),
    (Face.top, "Turn over these parts: Panel; Fiddle.", 0),
  )
  tab = open_job(fiddle_job(sappy))
  tab.resize(1440, 900)
  saw_it_all(tab)
  expect tab.texts(css(".saw .part b")) == ["Panel"]
  zoom_in(tab)
  expect tab.texts(css(".saw .part b")).sorted() == ["Fiddle", "Panel"]
  expect tab.texts(css(".saw .part svg")).size == eyes
  expect instruction(tab)[2] == words
}

test "parts of one name that all have to be turned over are counted in the last words" {
  board = with_flaw(
    Board { id: 1, length: 1300, width: 60 },
    :top,
    :sapwood,
    0,
    0,
    length: 1300,
    width: 60,
  )
  apron = Part { id: 1, name: "Apron", length: 400, width: 60, quantity: 3 }
  tab = open_job(Job { boards: [board], parts: [apron] })
  saw_it_all(tab)
  expect instruction(tab)[2] == "Turn over these parts: Apron (all 3)."
}

test "at any zoom, whatever has room on the screen has its label, and its eye if it shows" {
  set_time_limit(120s)
  window_width = each(390, 800, 1440)
  var rng = random.new(window_width)
  parts = List.filled_by(8, id => Part {
    id,
    name: "Part {id}",
    length: 10 + rng.below(500),
    width: 10 + rng.below(60),
  })

  tab = open_job(Job { ..fiddle_job(:underside), parts })
  tab.resize(window_width, 900)
  saw_it_all(tab)
  for zooms in 0..=3 {
    if zooms > 0 { zoom_in(tab) }
    for (mark, label) in [
      (".part", ".part b"), (".part", ".part svg"), (".leftover", ".leftover b"),
    ] {
      boxes = tab.bounding_boxes(css(".saw {mark}"))
      expect tab.texts(css(".saw {label}")).size
        == boxes.count(it => it.width >= 30.0 and it.height >= 11.0)
    }
  }
}
