import test_tabs { css }
import ./board { Board }
import ./job { Job, Shop }
import ./visiting { open_job, rail_job, small_job }

with test_tabs

test "a board that isn't needed has no cuts, and goes back on the rack" {
  job = small_job()
  tab = open_job(Job { ..job, boards: job.boards + [Board { id: 5, length: 900, width: 50 }] })
  tab.click("Board 5")
  expect tab.is_visible("Cuts for board 5")
    and tab.is_visible("No part comes from this board, so it stays whole.")
  expect tab.texts(css(".leftovers tbody tr")) == [
    "1 597 100 25 Blemished on both faces 1",
    "5 900 50 25 Clear on both faces 2",
    "1 400 37 25 Blemished on both faces 3",
  ]
}

test "leftovers are sorted by their sizes, and not by their digits" {
  tab = open_job(rail_job())
  tab.click(css(".way.rip"))
  tab.click(css(".leftovers th button", text: "Length"))
  expect tab.texts(css(".leftovers tbody td:nth-child(2)")) == ["596.8", "1000"]
}

test "a board may leave nothing to keep" {
  tab = open_job(Job { ..small_job(), shop: Shop { shortest_leftover: 2000 } })
  expect tab.is_visible("Nothing that's left is worth keeping.")
}
