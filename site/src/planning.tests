import test_tabs { BrowserTab, css, open_tab, role }
import ./helpers { with_flaw }
import ./visiting {
  change_in_another_tab, enter_without_waiting, open_job, small_job, wait_for_plan,
}

with test_tabs

// The small job, with a split in the only place where its rail can go.
fn split_job() -> Job {
  job = small_job()
  Job { ..job, boards: [with_flaw(job.boards[0], :top, :split, 0, 0)] }
}

// Paints the square at the far left corner, which is under the rail.
fn paint_split(tab: BrowserTab) {
  tab.click("Split")
  tab.press_in("Top face", "left")
  tab.press("space")
}

test "a plan can't be taken to the saw once a split has been painted under its part" {
  tab = open_job(small_job())
  expect tab.is_enabled("Cutting sheet") and tab.is_enabled("Step through")
  paint_split(tab)
  expect tab.is_disabled("Cutting sheet") and tab.is_disabled("Step through")
  tab.press("c")
  expect not tab.is_visible(css(".saw"))

  wait_for_plan()
  tab.click("Cutting sheet")
  expect tab.count(css(".sheet .part")) == 0
  expect tab.texts(css(".sheet .shortages b")) == ["Rail: 1 of 1 left out."]
}

test "a change to a board, a part or the shop puts the plan out of date" {
  tab = open_job(small_job())
  (field, size) = each(("Board width", "99"), ("Width of Rail", "59"), ("Saw kerf", "4"))
  enter_without_waiting(tab, field, size)
  expect tab.is_disabled("Cutting sheet")
  wait_for_plan()
  expect tab.is_enabled("Cutting sheet")
}

test "a sheet that's open when the job changes is blank until it has the new plan" {
  tab = open_job(small_job())
  tab.click("Cutting sheet")
  expect tab.count(css(".sheet .part")) == 2 and tab.is_enabled("Print")
  change_in_another_tab(tab, split_job())
  expect tab.count(css(".sheet :is(.part, table)")) == 0 and tab.is_disabled("Print")
  expect tab.is_visible("The job has changed, and there's no plan for it yet.")

  wait_for_plan()
  expect tab.texts(css(".sheet .shortages b")) == ["Rail: 1 of 1 left out."]
  expect tab.count(css(".sheet .part")) == 0 and tab.is_enabled("Print")
}

test "the browser's own Print leaves out marks and cuts that are out of date" {
  tab = open_job(small_job())
  tab.set_printing(true)
  expect tab.is_visible(css(".part")) and tab.is_visible(css(".cuts table"))
  change_in_another_tab(tab, split_job())
  expect not tab.is_visible(css(".part")) and not tab.is_visible(css(".cuts table"))
}

test "a joiner at the saw is warned if his cuts are no longer the plan's" {
  warning = "The job has changed since you began, so these cuts may be out of date."
  tab = open_job(small_job())
  tab.click("Step through")
  expect not tab.is_visible(warning)
  change_in_another_tab(tab, split_job())
  expect tab.is_visible(warning)
  wait_for_plan()
  expect tab.is_visible(warning)
  change_in_another_tab(tab, small_job())
  wait_for_plan()
  expect not tab.is_visible(warning)
}

test "when two tabs change the job faster than it's planned, both end with the last job's plan" {
  (tab, other) = (open_job(small_job()), open_tab("/"))
  for (typist, field, size) in [
    (tab, "Length of Rail", "300"),
    (other, "Width of Rail", "50"),
    (tab, "Length of Rail", "350"),
  ] {
    enter_without_waiting(typist, field, size)
    expect tab.is_disabled("Cutting sheet") and other.is_disabled("Cutting sheet")
  }

  wait_for_plan()
  for it in [tab, other] {
    expect it.texts(css("[data-face=top] .part")) == ["Rail 350 × 50"]
    expect it.is_enabled("Cutting sheet")
  }
}

// It never looks at the job that it's given, and always proposes the small job's cuts.
data BlindSearch {}

BlindSearch is Search {
  fn propose(self, _job: Job) -> Search.propose { :proposed(schemes_for(small_job())) }
}

test "a proposal that breaks a rule gives an error and no plan, until the job changes again"
    with Search = BlindSearch {} {
  set_time_limit(120s)
  tab = open_job(small_job())
  plan_parts = css(":is(.part, .kerf, .way, .account, .cuts, .leftovers)")
  expect tab.count(plan_parts) > 0 and not tab.is_visible(role(:alert))

  match each("a split", "a wider blade", "another board", "no such part") {
    "a split" => paint_split(tab)
    "a wider blade" => enter_without_waiting(tab, "Saw kerf", "4")
    "another board" => tab.click("Add a board")
    else => tab.click("Remove Rail")
  }

  wait_for_plan()
  expect tab.texts(role(:alert)) == [
    "The search failed or broke a rule, so no plan is shown. That's a fault in this page. Undo, or any other change, tries again.",
  ]
  expect tab.texts(css(".outcome")) == ["No plan"]
  expect tab.count(plan_parts) == 0 and tab.is_disabled("Cutting sheet")

  tab.click("Undo")
  expect not tab.is_visible(role(:alert))
  wait_for_plan()
  expect tab.texts(css(".outcome")) == ["Every part fits"] and tab.is_enabled("Cutting sheet")
}

data BrokenSearch {}

BrokenSearch is Search {
  fn propose(self, job: Job) -> Search.propose {
    if job == small_job() { :proposed(schemes_for(job)) } else { :malformed }
  }
}

test "a search that breaks down gives an error and no plan" with Search = BrokenSearch {} {
  tab = open_job(small_job())
  paint_split(tab)
  wait_for_plan()
  expect tab.texts(css(".outcome")) == ["No plan"] and tab.count(css(".part")) == 0
  expect tab.has_text(role(:alert), "That's a fault in this page.")
  tab.click("Job")
  expect tab.is_disabled("New job from the leftovers")
  tab.press("escape")
  tab.click("Undo")
  wait_for_plan()
  expect tab.texts(css(".outcome")) == ["Every part fits"]
}

test "a search that's cut short by the next change isn't taken for one that broke down" {
  tab = open_job(small_job())
  paint_split(tab)
  tab.click("Add a part")
  tab.click("Undo")
  expect tab.texts(css(".outcome")) == ["Trying it both ways…"]
  expect tab.count(css(".overlay.stale")) == 2
}
