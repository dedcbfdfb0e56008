import test_tabs { css, wait }
import ./helpers { with_flaw }
import ./board { Board }
import ./job { Job, Part }
import ./visiting { enter, enter_without_waiting, open_job, rail_job, shown_plan, small_job }

with test_tabs

test "both ways are compared, and the better one is shown" {
  tab = open_job(small_job())
  expect tab.texts(css(".way.rip .figures"))
    == ["1 of 1 part in 2 cuts", "72.8% left over, 3.2% lost"]
  expect tab.texts(css(".way.crosscut .figures"))
    == ["1 of 1 part in 2 cuts", "74.5% left over, 1.5% lost"]
  expect shown_plan(tab) == ["Crosswise first", "Better"]
  expect tab.texts(css(".opens")) == ["Opens 1 of 1 board", "Opens 1 of 1 board"]
  expect tab.count(css(".badge")) == 1 and tab.is_visible("Every part fits")
}

test "the account adds up to the board's cells" {
  tab = open_job(small_job())
  enter(tab, "Narrowest leftover", "40")
  expect tab.texts(css(".account dt")) == ["Parts", "Leftovers", "Sawdust", "Waste"]
  expect tab.texts(css(".account dd"))
    == ["24,000 24.0%", "59,700 59.7%", "1,500 1.5%", "14,800 14.8%"]
  bar = tab.bounding_box(css(".account .bar")).width
  shares =
    tab.bounding_boxes(css(".account .bar span")).map(box => (box.width / bar * 1000.0).round())
  expect shares == [240.0, 597.0, 15.0, 148.0]
  expect tab.is_visible("That makes 100,000 cells of 1 mm², which is all of its 1000 × 100.")
}

test "the figures and the leftovers allow for the blade's tenths, and nothing is rounded" {
  tab = open_job(rail_job())
  expect shown_plan(tab) == ["Crosswise first", "Better"]
  expect tab.texts(css(".account dd")) == ["24,000 24.0%", "74,400 74.4%", "1,600 1.6%", "0 0.0%"]
  expect tab.texts(css(".leftovers tbody tr"))
    == ["1 596.8 100 25 Clear on both faces 1", "1 400 36.8 25 Clear on both faces 2"]

  tab.click(css(".way.rip"))
  expect tab.texts(css(".account dd")) == ["24,000 24.0%", "72,608 72.6%", "3,392 3.4%", "0 0.0%"]
  expect tab.texts(css("[data-face=top] .leftover")).sorted()
    == ["Leftover 1000 × 36.8", "Leftover 596.8 × 60"]

  enter(tab, "Width of Rail", "61")
  expect tab.texts(css(".account dd"))
    == ["24,400 24.4%", "72,204.8 72.2%", "3,395.2 3.4%", "0 0.0%"]
}

// A clean board, and one of the same size whose left four fifths are split.
fn clean_and_split() -> List<Board> {
  plank = Board { id: 1, length: 1000, width: 100 }
  [plank, with_flaw(Board { ..plank, id: 2 }, :top, :split, 0, 0, length: 800, width: 100)]
}

test "a split board goes back on the rack whole, but its splits count as waste" {
  tab = open_job(Job { boards: clean_and_split() })
  tab.click("Board 2")
  expect tab.is_visible("No part comes from this board, so it stays whole.")
  expect tab.texts(css(".leftovers tbody tr"))
    == ["1 1000 100 25 Clear on both faces 1", "2 1000 100 25 Has a split 2"]
  expect tab.texts(css(".account dd")) == ["0 0.0%", "20,000 20.0%", "0 0.0%", "80,000 80.0%"]
  expect tab.texts(css(".way small.figures")) == List.filled(2, "60.0% left over, 40.0% lost")
  expect tab.texts(css(".opens")) == List.filled(2, "Opens 0 of 2 boards")
}

test "the other way can be chosen, and it's still chosen after a reload" {
  tab = open_job(small_job())
  tab.click(css(".way.rip"))
  tab.reload()
  expect shown_plan(tab) == ["Lengthwise first"]
  expect tab.texts(css("[data-face=top] .leftover")).sorted()
    == ["Leftover 1000 × 37", "Leftover 597 × 60"]
}

test "parts that are left out are listed, each with its reason" {
  parts = [
    Part { id: 1, name: "Rail", length: 400, width: 60, quantity: 3 },
    Part { id: 2, name: "Door", length: 300, width: 101 },
  ]
  tab = open_job(Job { ..small_job(), parts })
  expect tab.texts(css(".outcome")) == ["3 parts left out"]
  expect tab.texts(css(".way.rip .figures"))[0] == "1 of 4 parts in 2 cuts"
  expect tab.texts(css(".shortages li")) == [
    "Rail: 2 of 3 left out. The search found no room left. Another board would help.",
    "Door: 1 of 1 left out. No board is both long enough and wide enough.",
  ]
}

fn job_for(width: Int, sizes: [(Int, Int)]) -> Job {
  parts =
    sizes.map(size => Part { id: size.0 + size.1, name: "Slat", length: size.0, width: size.1 })
  Job { boards: [Board { id: 1, length: 1000, width }], parts }
}

// Each of these fits its board in only one way.
const blocks = job_for(100, [(600, 70), (600, 27), (397, 55), (397, 42)])
const strips = job_for(93, [(700, 50), (297, 50), (550, 40), (447, 40)])

test "the joiner isn't sent for another board when the other plan needs none" {
  tab = open_job(blocks)
  tab.click(css(".way.rip"))
  expect tab.texts(css(".shortages li")) == ["Slat: 1 of 1 left out. Crosswise first has room."]
}

test "a part that fits a split board's good end opens only that board" {
  cleat = Part { id: 1, name: "Cleat", length: 150, width: 100, seen: :both_faces }
  tab = open_job(Job { boards: clean_and_split(), parts: [cleat] })
  expect tab.texts(css(".opens")) == List.filled(2, "Opens 1 of 2 boards")
  expect tab.texts(css(".way small.figures")) == List.filled(2, "50.0% left over, 42.5% lost")
  expect tab.texts(css(".leftovers tbody tr")) == ["1 1000 100 25 Clear on both faces 1"]
}

// In strips, these parts need the small board too.
test "the plan that keeps a board whole is marked Better, though the other leaves more over" {
  job = job_for(100, [(390, 70), (290, 50), (190, 40), (190, 60)])
  tab = open_job(Job { ..job, boards: job.boards + [Board { id: 2, length: 600, width: 60 }] })
  expect tab.texts(css(".opens")) == ["Opens 2 of 2 boards", "Opens 1 of 2 boards"]
  expect tab.texts(css(".way small.figures"))
    == ["45.5% left over, 9.8% lost", "34.2% left over, 21.1% lost"]
  expect shown_plan(tab) == ["Crosswise first", "Better"]
}

test "either plan's sheet asks for another board just when both run out of room" {
  set_time_limit(120s)
  job = each(blocks, strips)

  // No board could hold the door, but the panel only lacks room.
  (extra, is_crowded) = each(
    (Part { id: 1, name: "Door", length: 2000, width: 500 }, false),
    (Part { id: 1, name: "Panel", length: 500, width: 90 }, true),
  )
  tab = open_job(Job { ..job, parts: job.parts + [extra] })
  for way in ["rip", "crosscut"] {
    tab.click(css(".way.{way}"))
    tab.click("Cutting sheet")
    expect tab.has_text(css(".sheet .shortages"), "Another board") == is_crowded
    tab.click("Close")
  }
}

test "a plan that's out of date doesn't say that every part fits" {
  tab = open_job(small_job())
  enter_without_waiting(tab, "Length of Rail", "401")
  expect tab.texts(css(".outcome")) == ["Trying it both ways…"]
    and tab.count(css(".overlay.stale")) == 2
  wait(1s)
  expect tab.texts(css(".outcome")) == ["1 part left out"] and tab.count(css(".stale")) == 0
}
