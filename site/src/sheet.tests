import test_tabs { css }
import ./board { Board }
import ./job { Allowances, Job, Part, Shop }
import ./visiting { open_job, rough_job, small_job }

with test_tabs

test "the sheet has each board that's used, what's left out and all the leftovers" {
  job = small_job()
  boards = job.boards + [
    Board { id: 2, length: 200, width: 200, thickness: 32 },
    Board { id: 3, length: 300, width: 30, thickness: 12 },
  ]
  lid = Part { id: 3, name: "Lid", length: 200, width: 200, quantity: 2 }
  tab = open_job(Job { boards, parts: job.parts + [lid] })
  tab.click("Cutting sheet")

  expect tab.texts(css(".drawings h3"))
    == ["Board 1, 1000 × 100 mm, 25 thick", "Board 2, 200 × 200 mm, 32 thick"]
  expect tab.has_text(css(".sheet > header"), "Crosswise first, with a 3 mm kerf.")
  expect tab.texts(css(".sheet .shortages b")) == ["Lid: 1 of 2 left out."]
  expect tab.texts(css(".sheet .part.seen b")) == ["Rail", "Lid"]
  expect tab.is_visible(
    "The whole board is one part, so there's nothing to cut. You get Lid (top shows)."
  )
  expect tab.texts(css(".rack-list tbody tr")) == [
    "1 597 100 25 Blemished on both faces 1",
    "1 400 37 25 Blemished on both faces 2",
    "3 300 30 12 Clear on both faces 3",
  ]
}

test "the sheet gives the allowances, and each part's blank beside its finished size" {
  job = rough_job()
  leg = Part { id: 2, name: "Leg", length: 300, width: 30, thickness: 20, quantity: 2 }
  shop = Shop { allowances: Allowances { end: 10, edge: 2, face: 3, split: 40 } }
  tab = open_job(Job { ..job, parts: job.parts + [leg], shop })
  tab.click("Cutting sheet")
  expect tab.texts(css(".blanks p")) == [
    "The allowances are 10 mm at each end, 2 mm on each edge, 3 mm on each face and 40 mm past a split. Trim both ends of a blank equally, and both edges, since the finished part lies exactly in its middle.",
  ]
  expect tab.texts(css(".blanks tbody tr"))
    == ["Rail 1 of 1 400 × 60 420 × 64 Any", "Leg 0 of 2 300 × 30 × 20 320 × 34 26 or more"]
}

test "a board that's one whole blank is on the sheet, with its trimmings as waste" {
  tab = open_job(Job { ..rough_job(), boards: [Board { id: 1, length: 420, width: 64 }] })
  tab.click("Cutting sheet")
  expect tab.has_text(
    css(".marked-board"),
    "The whole board is one part's blank, so there's nothing to cut. You get Rail.",
  )
  expect tab.texts(css(".sheet .account dd")) == ["24,000 89.3%", "0 0.0%", "0 0.0%", "2,880 10.7%"]
}

test "a printout has every cut, however many there are, and no buttons" {
  parts = [1, 2, 3].map(id => Part { id, name: "Plug", length: 10, width: 20, quantity: 70 })
  tab = open_job(Job { boards: [Board { id: 1, length: 3000, width: 20 }], parts })
  tab.click("Cutting sheet")
  expect tab.is_visible("Print")
  tab.set_printing(true)
  expect tab.count(css(".marked-board tbody tr")) == 210 and not tab.is_visible("Print")
  expect not tab.is_visible(css(".panel"))
}

test "the sheet gives the job's own kerf, and draws each face with its own flaws" {
  (shop, words) = each((Shop { kerf: 5 }, "5 mm"), (Shop { kerf: 3.2 }, "3.2 mm"))
  tab = open_job(Job { ..small_job(), shop })
  tab.click("Cutting sheet")
  expect tab.has_text(css(".sheet > header"), "with a {words} kerf.")
  for (figure, face) in [("first", "top"), ("last", "underside")] {
    expect tab.attribute(css(".sheet figure:{figure}-of-type path.knot"), "d")
      == tab.attribute(css("[data-face={face}] path.knot"), "d")
  }
}
