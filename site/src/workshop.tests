import json
import test_tabs { open_blank_tab }
import ./visiting { open_job, saved_job, small_job }

with test_tabs

// A test can't kill its browser, but `:unsent` is the area that Stet brings back after that.
test "a change is saved where it outlasts a browser that's killed" {
  tab = open_job(small_job())
  tab.click("Remove Rail")
  expect tab.stored(:unsent, "job") == some(json.encode(Job { ..small_job(), parts: [] }))
}

test "a job that an earlier version of the page saved is carried on" {
  tab = open_blank_tab()
  tab.store(:local, "job", json.encode(small_job()))
  tab.visit("/")
  tab.click("Remove Rail")
  tab.reload()
  expect saved_job(tab) == Job { ..small_job(), parts: [] }
  expect tab.is_visible("No parts yet. Add one, and it's marked on a board at once.")
}

test "while the job isn't saved, the page says so, and the browser asks before leaving" {
  warning =
    "This browser couldn't save the job. Save it to a file, from the Job menu, before you leave."
  tab = open_job(small_job())
  tab.set_storage_full(true)
  tab.click("Add a board")
  tab.click("Dismiss")
  is_full = each(true, false)
  tab.set_storage_full(is_full)
  tab.click("Remove Rail")
  expect tab.is_visible(warning) == is_full
  tab.reload()
  expect tab.browser_messages().has("Leave site?") == is_full
  expect saved_job(tab).boards.size == if is_full { 1 } else { 2 }
}
