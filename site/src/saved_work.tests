import json
import test_tabs { TabStorageArea, css, open_tab }
import ./visiting {
  enter, job_named, open_file, open_job, rail_job, saved_job, shown_plan, small_job,
}

with test_tabs

// A test can't kill its browser, but `:unsent` is the area that Stet brings back after that.
test "a change is saved where it outlasts a browser that's killed" {
  tab = open_job(small_job())
  tab.click("Remove Rail")
  expect tab.stored(:unsent, "job") == some(json.encode(Job { ..small_job(), parts: [] }))
}

test "while the job isn't saved, the page says so, and the browser asks before leaving" {
  warning =
    "This browser couldn't save the job. Save it to a file, from the Job menu, before you leave."
  tab = open_job(small_job())
  tab.set_storage_full(true)
  tab.click("Add a board")
  tab.click("Dismiss")
  is_full = each(true, false)
  tab.set_storage_full(is_full)
  tab.click("Remove Rail")
  expect tab.is_visible(warning) == is_full
  tab.reload()
  expect tab.browser_messages().has("Leave site?") == is_full
  expect saved_job(tab).boards.size == if is_full { 1 } else { 2 }
}

test "a saved job that can't be read isn't passed over in silence" {
  tab = open_tab("/")
  tab.store(each(TabStorageArea.unsent, TabStorageArea.local), "job", `{"boards": 7}`)
  tab.reload()
  expect tab.is_visible(
    "The job that was saved in this browser can't be read, so this is the example."
  )
}

test "a choice of plan is saved under the name that the page has always used" {
  tab = open_job(rail_job())
  tab.click(css(".way.rip"))
  expect tab.stored(:unsent, "job")?.ends_with(`,"preference":{"first":"rip"}}`) == some(true)
}

test "a job and its choice are saved together or not at all" {
  tab = open_job(rail_job())
  tab.click(css(".way.rip"))
  tab.set_storage_full(true)
  open_file(tab, json.encode(job_named("Batten")))
  tab.click("Replace it")
  tab.set_storage_full(false)
  is_saved_later = each(true, false)
  if is_saved_later { enter(tab, "Name of Batten", "Slat") }
  tab.reload()
  expect saved_job(tab) == job_named(if is_saved_later { "Slat" } else { "Rail" })
  expect shown_plan(tab)[0] == if is_saved_later { "Crosswise first" } else { "Lengthwise first" }
}
