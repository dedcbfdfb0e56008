import test_tabs { css }
import ./helpers { with_flaw }
import ./board { Board }
import ./job { Job, Part, Seen, Shop }
import ./visiting { open_job, small_job }

with test_tabs

test "the cuts and the leftovers are those of the way that's chosen" {
  tab = open_job(small_job())
  expect tab.texts(css(".cuts tbody tr")) == [
    "1 Board 1, 1000 × 100 Crosscut 400 mm from the left end Piece A + Leftover",
    "2 Piece A, 400 × 100 Rip 60 mm from the far edge Rail (underside shows) + Leftover",
  ]
  tab.click(css(".way.rip"))
  expect tab.texts(css(".cuts tbody tr")) == [
    "1 Board 1, 1000 × 100 Rip 60 mm from the far edge Piece A + Leftover",
    "2 Piece A, 1000 × 60 Crosscut 400 mm from the left end Rail (underside shows) + Leftover",
  ]
  expect tab.texts(css(".leftovers tbody tr"))
    == ["1 1000 37 25 Blemished on both faces 1", "1 597 60 25 Blemished on both faces 2"]
}

test "a very long list of cuts goes on to a second page" {
  parts = [1, 2, 3].map(id => Part { id, name: "Plug", length: 10, width: 20, quantity: 70 })
  tab = open_job(Job { boards: [Board { id: 1, length: 3000, width: 20 }], parts })
  expect tab.count(css(".cuts tbody tr")) == 200
  tab.click("Next page")
  expect tab.count(css(".cuts tbody tr")) == 10
}

test "two parts of one name and size are told apart in the list, at the saw and on the sheet" {
  board = with_flaw(Board { id: 1, length: 803, width: 60 }, :underside, :sapwood, 100, 0)
  rail = Part { id: 1, name: "Rail", length: 400, width: 60, seen: :both_faces }
  tab = open_job(Job { boards: [board], parts: [rail, Part { ..rail, id: 9, seen: :neither }] })
  gives = "Rail, 400 × 60, neither seen + Rail, 400 × 60, both faces seen"
  expect tab.has_text(css(".cuts tbody"), gives)
  tab.click("Step through")
  expect tab.has_text(css(".instruction"), gives)
  tab.click("Close")
  tab.click("Cutting sheet")
  expect tab.has_text(css(".marked-board tbody"), gives)
}

test "a step says which face of a part shows, though its mark is too small for a label" {
  set_time_limit(120s)
  (seen, called) =
    each((Seen.one_face, "Plug (top shows)"), (Seen.both_faces, "Plug"), (Seen.neither, "Plug"))
  var board = Board { id: 1, length: 6000, width: 600 }
  if seen is not :both_faces {
    board = with_flaw(board, :underside, :sapwood, 0, 0, length: 6000, width: 600)
  }

  plug = Part { id: 1, name: "Plug", length: 10, width: 10, seen }
  tab = open_job(Job { boards: [board], parts: [plug] })
  given = tab.texts(css(".cuts tbody td:last-child")).flat_map(it => it.split_text(" + ").list())
  expect given.filter(it => it.starts_with("Plug")) == [called]
  expect tab.texts(css(".part .label")).is_empty()
}
