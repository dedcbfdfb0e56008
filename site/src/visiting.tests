// Helpers for the page's tests.
import json
import test_tabs { BrowserTab, css, open_blank_tab, wait }
import ./helpers { with_flaw }
import ./board { Board }
import ./job { Allowances, Job, Part, Shop }

// The rail can only go in the far left corner, with its underside showing. Ripping first leaves
// 1000 × 37 and 597 × 60. Crosscutting first is better, and leaves 597 × 100 and 400 × 37.
pub fn small_job() -> Job {
  var board = Board { id: 1, length: 1000, width: 100 }
  board = with_flaw(board, :top, :knot, 100, 20)
  board = with_flaw(board, :top, :knot, 400, 0, length: 600, width: 60)
  board = with_flaw(board, :underside, :knot, 400, 0, length: 600, width: 60)
  board = with_flaw(board, :top, :sapwood, 0, 60, length: 1000)
  board = with_flaw(board, :underside, :sapwood, 0, 60, length: 1000)
  Job { boards: [board], parts: [Part { id: 2, name: "Rail", length: 400, width: 60 }] }
}

// One rail from a clean board, with a blade that isn't a whole number of millimetres. Crosscutting
// first is better.
pub fn rail_job() -> Job {
  Job {
    boards: [Board { id: 1, length: 1000, width: 100 }],
    parts: [Part { id: 1, name: "Rail", length: 400, width: 60, seen: :both_faces }],
    shop: Shop { kerf: 3.2 },
  }
}

// The same rail, with the settings that a first visit has.
pub fn plain_rail_job() -> Job { Job { ..rail_job(), shop: Shop {} } }

// The rail job, with another name for its part.
pub fn job_named(name: Str) -> Job {
  rail = rail_job()
  Job { ..rail, parts: [Part { ..rail.parts[0], name }] }
}

// The same rail, sawn with a 3 mm blade as a blank of 420 × 64.
pub fn rough_job() -> Job {
  Job { ..rail_job(), shop: Shop { allowances: Allowances { end: 10, edge: 2 } } }
}

// Each field for a thickness or an allowance, what it has in the rail job, and another value for
// it.
pub const rough_fields = [
  ("Board thickness", "25", "32"),
  ("Thickness of Rail", "", "18"),
  ("Allowance at each end", "0", "50"),
  ("Allowance on each edge", "0", "10"),
  ("Allowance on each face", "0", "3"),
  ("Allowance past a split", "0", "200"),
]

// What "New job" gives, with the usual settings.
pub fn blank_job() -> Job { Job { boards: [Board { id: 1, length: 1800, width: 200 }] } }

pub fn open_job(job: Job) -> BrowserTab {
  tab = open_blank_tab()

  // `:unsent` can't be written before the visit, so the older place spares planning the example.
  tab.store(:local, "job", json.encode(job))
  tab.visit("/")
  tab.store(:unsent, "job", json.encode(job))
  wait_for_plan()
  tab
}

pub fn wait_for_plan() { wait(1s) }

pub fn saved_job(tab: BrowserTab) -> Job {
  json.decode<Job>(tab.stored(:unsent, "job") else "") catch e { panic("no job is saved: {e}") }
}

// The name on the card of the plan that's shown, and then "Better" if it has that mark.
pub fn shown_plan(tab: BrowserTab) -> List<Text> {
  wait_for_plan()
  tab.texts(css(".way[aria-pressed=true] :is(b, .badge)"))
}

pub fn change_in_another_tab(tab: BrowserTab, job: Job) {
  tab.store(:unsent, "job", json.encode(job))
}

// The words of each toast, without its button.
pub fn messages(tab: BrowserTab) -> List<Text> {
  tab.texts(css(".toast")).map(it => Text(it.strip_suffix(" ×") else it))
}

// The plan is out of date after this, until the test waits.
pub fn enter_without_waiting(tab: BrowserTab, field: Str, text: Str) {
  tab.type(field, text)
  tab.press("enter")
}

pub fn enter(tab: BrowserTab, field: Str, text: Str) {
  enter_without_waiting(tab, field, text)
  wait_for_plan()
}

// Picks an item from the Job menu.
pub fn pick(tab: BrowserTab, item: Str) {
  tab.click("Job")
  tab.click(item)
  wait_for_plan()
}

pub fn open_file(tab: BrowserTab, text: Str) {
  tab.add_file("job.json", "application/json", text.bytes)
  tab.click("Job")
  tab.type(css("input[type=file]"), "job.json")
  wait_for_plan()
}
