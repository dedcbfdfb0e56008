import json
import random
import test_tabs { BrowserTab, css, open_blank_tab, open_tab }
import ./example
import ./visiting {
  enter, job_named, open_file, open_job, pick, plain_rail_job, rail_job, saved_job, shown_plan,
  wait_for_plan,
}

with test_tabs

test "the worse plan stays chosen in its own job, and comes back with it, but goes to no other" {
  set_time_limit(120s)
  tab = open_job(rail_job())
  tab.click(css(".way.rip"))
  enter(tab, "Name of Rail", "Slat")
  expect shown_plan(tab) == ["Lengthwise first"]
  tab.reload()
  expect shown_plan(tab) == ["Lengthwise first"]

  match each("the example", "a file", "a new job") {
    "the example" => pick(tab, "The cockpit table example")
    "a file" => open_file(tab, json.encode(job_named("Batten")))
    else => pick(tab, "New job")
  }

  tab.click("Replace it")
  if saved_job(tab).parts.is_empty() { tab.click("Add a part") }
  expect shown_plan(tab) == ["Crosswise first", "Better"]
  while tab.is_enabled("Undo") { tab.click("Undo") }
  expect saved_job(tab) == job_named("Slat") and shown_plan(tab) == ["Lengthwise first"]
}

// Lengthwise first is the better plan for this size.
fn make_the_rail_slender(tab: BrowserTab) {
  enter(tab, "Length of Rail", "900")
  enter(tab, "Width of Rail", "20")
}

test "choosing the better plan goes back to following whichever is better" {
  tab = open_job(plain_rail_job())
  expect shown_plan(tab) == ["Crosswise first", "Better"]
  tab.click(css(".way.rip"))
  tab.click(css(".way.crosscut"))
  make_the_rail_slender(tab)
  expect shown_plan(tab) == ["Lengthwise first", "Better"]
}

test "a choice of the worse plan outlasts a time when it's the better" {
  tab = open_job(plain_rail_job())
  tab.click(css(".way.rip"))
  make_the_rail_slender(tab)
  expect shown_plan(tab) == ["Lengthwise first", "Better"]
  for _ in 0..2 { tab.click("Undo") }
  expect saved_job(tab) == plain_rail_job() and shown_plan(tab) == ["Lengthwise first"]
}

test "Undo and Redo of an edit keep a choice that was made since" {
  tab = open_job(rail_job())
  enter(tab, "Name of Rail", "Slat")
  tab.click(css(".way.rip"))
  tab.click("Undo")
  expect shown_plan(tab) == ["Lengthwise first"]
  tab.click(css(".way.crosscut"))
  tab.click("Redo")
  expect shown_plan(tab) == ["Crosswise first", "Better"]
}

test "Redo brings back the job that replaced another, with its own choice" {
  tab = open_job(rail_job())
  open_file(tab, json.encode(job_named("Batten")))
  tab.click("Replace it")
  wait_for_plan()
  tab.click(css(".way.rip"))
  tab.click("Undo")
  expect shown_plan(tab) == ["Crosswise first", "Better"]
  tab.click("Redo")
  expect shown_plan(tab) == ["Lengthwise first"]
}

type Move =
  | choose_worse
  | choose_better
  | rename
  | open_another
  | open_the_same
  | undo
  | redo
  | reload

// `job` counts the jobs that have been opened, and `name` is that of its part.
data Edition { job: Int, name: Text }

test "whatever is done, the worse plan is shown just in the jobs that it was chosen in" {
  set_time_limit(120s)
  var rng = random.new(each(1, 2, 3)), jobs_opened = 0, chose_worse = Set<Int>()
  var now = Edition { job: 0, name: "Rail" }, past = List<Edition>(), future = List<Edition>()
  moves = Move.all.map(it => it) + [Move.choose_worse, :undo, :undo, :redo]
  tab = open_job(rail_job())
  for turn in 0..30 {
    before = now
    move = moves[rng.below(moves.size)]
    match move {
      :choose_worse => {
        tab.click(css(".way.rip"))
        chose_worse.add(now.job)
      }
      :choose_better => {
        tab.click(css(".way.crosscut"))
        _ = chose_worse.swap_remove(now.job)
      }
      :rename => {
        now.name = "Rail {turn}"
        enter(tab, "Name of {before.name}", now.name)
        (past, future) = (past + [before], [])
      }
      :open_another | :open_the_same => {
        name = if move is :open_another { "Rail {turn}" } else { before.name }
        open_file(tab, json.encode(job_named(name)))
        tab.click("Replace it")
        jobs_opened += 1
        now = Edition { job: jobs_opened, name }
        (past, future) = (past + [before], [])
      }
      :undo => if past.pop() is some(earlier) {
        tab.click("Undo")
        future.push(replace(edit now, earlier))
      }
      :redo => if future.pop() is some(later) {
        tab.click("Redo")
        past.push(replace(edit now, later))
      }
      :reload => {
        tab.reload()
        (past, future) = ([], [])
      }
    }

    is_worse = chose_worse.has(now.job)
    expect shown_plan(tab)[0] == if is_worse { "Lengthwise first" } else { "Crosswise first" }
    expect saved_job(tab) == job_named(now.name)
    expect (tab.is_disabled("Undo"), tab.is_disabled("Redo"))
      == (past.is_empty(), future.is_empty())
  }
}

test "two tabs share a choice and lose it together, and choosing doesn't cost the other its Undo" {
  (tab, other) = (open_job(rail_job()), open_tab("/"))
  enter(tab, "Name of Rail", "Slat")
  other.click(css(".way.rip"))
  expect shown_plan(tab) == ["Lengthwise first"]
  tab.click("Undo")
  expect saved_job(tab) == rail_job() and shown_plan(other) == ["Lengthwise first"]
  open_file(other, json.encode(job_named("Batten")))
  other.click("Replace it")
  expect shown_plan(tab) == ["Crosswise first", "Better"] and tab.is_disabled("Redo")
}

test "opening a file that holds just this job is a step of its own for Undo" {
  set_time_limit(120s)
  tab = open_job(rail_job())
  enter(tab, "Board length", "1200")
  pick(tab, "Save to a file")
  open_file(tab, tab.downloads()[0].text())
  tab.click("Replace it")
  for length in ["1200", "1000"] {
    tab.click("Undo")
    expect tab.value("Board length") == length
  }
}

test "opening the example on a first visit can be undone" {
  set_time_limit(120s)
  tab = open_tab("/")
  pick(tab, "The cockpit table example")
  expect tab.is_enabled("Undo")
  tab.click("Undo")
  expect saved_job(tab) == example.cockpit_table() and tab.is_disabled("Undo")
}

test "each way of replacing a job with its like is one step, and Undo keeps 100" {
  set_time_limit(240s)
  tab = open_job(rail_job())
  pick(tab, "New job")
  tab.click("Replace it")
  blank = saved_job(tab)
  for turn in 0..100 {
    match turn % 10 {
      0 => pick(tab, "New job from the leftovers")
      1 => open_file(tab, json.encode(blank))
      else => pick(tab, "New job")
    }
  }

  for _ in 0..100 {
    expect tab.is_enabled("Undo") and saved_job(tab) == blank
    tab.click("Undo")
  }

  expect tab.is_disabled("Undo") and saved_job(tab) == blank
}
