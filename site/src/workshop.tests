import json
import test_tabs
import ./visiting { open_job, small_job }

with test_tabs

// A test can't kill its browser, but `:unsent` is the area that Stet brings back after that.
test "a change is saved where it outlasts a browser that's killed" {
  tab = open_job(small_job())
  tab.click("Remove Rail")
  expect tab.stored(:unsent, "job") == some(json.encode(Job { ..small_job(), parts: [] }))
}
