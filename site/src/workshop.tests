import json
import test_tabs { BrowserTab, css, open_blank_tab }
import ./visiting {
  enter, open_file, open_job, pick, rail_job, saved_job, small_job, wait_for_plan,
}

with test_tabs

// A test can't kill its browser, but `:unsent` is the area that Stet brings back after that.
test "a change is saved where it outlasts a browser that's killed" {
  tab = open_job(small_job())
  tab.click("Remove Rail")
  expect tab.stored(:unsent, "job") == some(json.encode(Job { ..small_job(), parts: [] }))
}

test "a job that an earlier version of the page saved is carried on" {
  tab = open_blank_tab()
  tab.store(:local, "job", json.encode(small_job()))
  tab.visit("/")
  tab.click("Remove Rail")
  tab.reload()
  expect saved_job(tab) == Job { ..small_job(), parts: [] }
  expect tab.is_visible("No parts yet. Add one, and it's marked on a board at once.")
}

test "while the job isn't saved, the page says so, and the browser asks before leaving" {
  warning =
    "This browser couldn't save the job. Save it to a file, from the Job menu, before you leave."
  tab = open_job(small_job())
  tab.set_storage_full(true)
  tab.click("Add a board")
  tab.click("Dismiss")
  is_full = each(true, false)
  tab.set_storage_full(is_full)
  tab.click("Remove Rail")
  expect tab.is_visible(warning) == is_full
  tab.reload()
  expect tab.browser_messages().has("Leave site?") == is_full
  expect saved_job(tab).boards.size == if is_full { 1 } else { 2 }
}

fn shown_plan(tab: BrowserTab) -> List<Text> {
  wait_for_plan()
  tab.texts(css(".way[aria-pressed=true] :is(b, .badge)"))
}

fn job_named(name: Str) -> Job {
  rail = rail_job()
  Job { ..rail, parts: [Part { ..rail.parts[0], name }] }
}

test "the worse plan stays chosen in its own job, and comes back with it, but goes to no other" {
  set_time_limit(120s)
  tab = open_job(rail_job())
  tab.click(css(".way.rip"))
  enter(tab, "Name of Rail", "Slat")
  expect shown_plan(tab) == ["Lengthwise first"]
  tab.reload()
  expect shown_plan(tab) == ["Lengthwise first"]

  match each("the example", "a file", "a new job") {
    "the example" => pick(tab, "The cockpit table example")
    "a file" => open_file(tab, json.encode(job_named("Batten")))
    else => pick(tab, "New job")
  }

  tab.click("Replace it")
  if saved_job(tab).parts.is_empty() { tab.click("Add a part") }
  expect shown_plan(tab) == ["Crosswise first", "Better"]
  while tab.is_enabled("Undo") { tab.click("Undo") }
  expect saved_job(tab) == job_named("Slat") and shown_plan(tab) == ["Lengthwise first"]
}
