// Helpers for the page's tests.
import json
import test_tabs { BrowserTab, open_blank_tab, wait }
import ./helpers { with_flaw }
import ./board { Board }
import ./job { Job, Part }

// The rail can only go in the far left corner, with its underside showing. Ripping first leaves
// 1000 × 37 and 597 × 60. Crosscutting first is better, and leaves 597 × 100 and 400 × 37.
pub fn small_job() -> Job {
  var board = Board { id: 1, length: 1000, width: 100 }
  board = with_flaw(board, :top, :knot, 100, 20)
  board = with_flaw(board, :top, :knot, 400, 0, length: 600, width: 60)
  board = with_flaw(board, :underside, :knot, 400, 0, length: 600, width: 60)
  board = with_flaw(board, :top, :sapwood, 0, 60, length: 1000)
  board = with_flaw(board, :underside, :sapwood, 0, 60, length: 1000)
  Job { boards: [board], parts: [Part { id: 2, name: "Rail", length: 400, width: 60 }] }
}

pub fn open_job(job: Job) -> BrowserTab {
  tab = open_blank_tab()

  // `:unsent` can't be written before the visit, so the older place spares planning the example.
  tab.store(:local, "job", json.encode(job))
  tab.visit("/")
  tab.store(:unsent, "job", json.encode(job))
  wait_for_plan()
  tab
}

pub fn wait_for_plan() { wait(1s) }

pub fn saved_job(tab: BrowserTab) -> Job {
  json.decode<Job>(tab.stored(:unsent, "job") else "") catch e { panic("no job is saved: {e}") }
}
