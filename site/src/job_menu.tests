import test_tabs { TabStorageArea, css, open_tab }
import ./helpers { with_flaw }
import ./visiting {
  enter, open_file, open_job, pick, rail_job, saved_job, small_job, wait_for_plan,
}

with test_tabs

test "a new job has one clean board, and Undo brings the last one back" {
  tab = open_job(small_job())
  pick(tab, "New job")
  tab.click("Replace it")
  expect saved_job(tab) == Job { boards: [Board { id: 1, length: 1800, width: 200 }] }
  tab.click("Undo")
  expect saved_job(tab) == small_job()
}

test "a job that's saved to a file opens as it was" {
  tab = open_job(small_job())
  pick(tab, "Save to a file")
  pick(tab, "The cockpit table example")
  tab.click("Replace it")
  expect saved_job(tab) == example.cockpit_table()
  open_file(tab, tab.downloads()[0].text())
  expect saved_job(tab) == small_job()
}

test "a kerf's tenth outlasts a reload and a file" {
  tab = open_job(rail_job())
  enter(tab, "Saw kerf", "2.4")
  tab.reload()
  expect tab.value("Saw kerf") == "2.4"
  pick(tab, "Save to a file")
  enter(tab, "Saw kerf", "5")
  open_file(tab, tab.downloads()[0].text())
  tab.click("Replace it")
  expect tab.value("Saw kerf") == "2.4"
}

test "a file that isn't a sound job changes nothing" {
  board = `{"id": 1, "length": 500, "width": 50}`
  tab = open_job(small_job())
  too_fine = "\{\"boards\": [{board}], \"shop\": \{\"kerf\": 3.25}}"
  open_file(tab, each("a letter", `{"boards": []}`, "\{\"boards\": [{board}, {board}]}", too_fine))
  expect tab.is_visible("That file isn't a job from this page, so nothing has changed.")
  expect saved_job(tab) == small_job()
}

test "a saved job that can't be read isn't passed over in silence" {
  tab = open_tab("/")
  tab.store(each(TabStorageArea.unsent, TabStorageArea.local), "job", `{"boards": 7}`)
  tab.reload()
  expect tab.is_visible(
    "The job that was saved in this browser can't be read, so this is the example."
  )
}

test "one click on the example and a reload don't cost the joiner his job" {
  tab = open_job(small_job())
  pick(tab, "The cockpit table example")
  tab.reload()
  expect saved_job(tab) == small_job()
}

test "no kind of work is replaced in any way until the joiner agrees" {
  set_time_limit(120s)
  blank = Job { boards: [Board { id: 1, length: 1800, width: 200 }] }
  job = each(
    Job { ..blank, parts: small_job().parts },
    Job { boards: [with_flaw(blank.boards[0], :underside, :knot, 0, 0)] },
    Job { ..example.cockpit_table(), parts: [] },
  )
  tab = open_job(job)
  match each("New job", "The cockpit table example", "a file") {
    "a file" => open_file(tab, json.encode(small_job()))
    item => pick(tab, item)
  }

  expect saved_job(tab) == job
  tab.click("Keep it")
  expect saved_job(tab) == job and tab.is_focused("Job")
}
