import test_tabs { TabStorageArea, css, open_tab }
import ./helpers { with_flaw }
import ./job { Allowances, Part }
import ./visiting {
  enter, open_file, open_job, pick, rail_job, rough_job, saved_job, small_job, wait_for_plan,
}

with test_tabs

test "a new job has one clean board, and Undo brings the last one back" {
  tab = open_job(small_job())
  pick(tab, "New job")
  tab.click("Replace it")
  expect saved_job(tab) == Job { boards: [Board { id: 1, length: 1800, width: 200 }] }
  tab.click("Undo")
  expect saved_job(tab) == small_job()
}

test "a job that's saved to a file opens as it was" {
  tab = open_job(small_job())
  pick(tab, "Save to a file")
  pick(tab, "The cockpit table example")
  tab.click("Replace it")
  expect saved_job(tab) == example.cockpit_table()
  open_file(tab, tab.downloads()[0].text())
  expect saved_job(tab) == small_job()
}

test "a kerf's tenth outlasts a reload and a file" {
  tab = open_job(rail_job())
  enter(tab, "Saw kerf", "2.4")
  tab.reload()

  // The page keeps scrolling back to the field until the plan has made it long enough to.
  wait_for_plan()
  expect tab.value("Saw kerf") == "2.4"
  pick(tab, "Save to a file")
  enter(tab, "Saw kerf", "5")
  open_file(tab, tab.downloads()[0].text())
  tab.click("Replace it")
  expect tab.value("Saw kerf") == "2.4"
}

const rough_fields = [
  ("Board thickness", "25", "32"),
  ("Thickness of Rail", "", "18"),
  ("Allowance at each end", "0", "50"),
  ("Allowance on each edge", "0", "10"),
  ("Allowance on each face", "0", "3"),
  ("Allowance past a split", "0", "200"),
]

test "Undo takes back each thickness and allowance, and they outlast a reload and a file" {
  set_time_limit(120s)
  tab = open_job(rail_job())
  for (field, before, after) in rough_fields {
    enter(tab, field, after)
    tab.click("Undo")
    expect tab.value(field) == before
    tab.click("Redo")
  }

  tab.reload()
  wait_for_plan()
  for (field, _, after) in rough_fields { expect tab.value(field) == after }
  pick(tab, "Save to a file")
  pick(tab, "New job")
  tab.click("Replace it")
  expect saved_job(tab).shop.allowances == Allowances { end: 50, edge: 10, face: 3, split: 200 }
  expect tab.value("Board thickness") == "25"
  pick(tab, "The cockpit table example")
  expect saved_job(tab).shop.allowances == Allowances {}
  open_file(tab, tab.downloads()[0].text())
  for (field, _, after) in rough_fields { expect tab.value(field) == after }
}

// The cuts are those that the page gave when it wrote this.
test "a job from before thicknesses has boards 25 thick, no allowances and the same cuts" {
  set_time_limit(120s)
  file = `{"boards":[{"id":1,"length":1000,"width":100,"top":[[{"x":0,"y":0},"split"]],"underside":[]}],"parts":[{"id":1,"name":"Rail","length":400,"width":60,"quantity":1,"seen":"both_faces"}],"shop":{"stet_version":2,"kerf":3.2,"shortest_leftover":200,"narrowest_leftover":25}}`
  tab = open_job(rough_job())
  if each(true, false) {
    open_file(tab, file)
    tab.click("Replace it")
  } else {
    tab.store(:unsent, "job", file)
    tab.reload()
  }

  wait_for_plan()
  for (field, before, _) in rough_fields { expect tab.value(field) == before }
  tab.click(css(".way.crosscut"))
  expect tab.texts(css(".cuts tbody td:nth-child(3)")) == [
    "Crosscut 400 mm from the left end",
    "Rip 36.8 mm from the far edge",
    "Crosscut 6.8 mm from the left end",
  ]
}

test "a file can't hold a thickness or an allowance that couldn't be typed" {
  job = Job { ..rough_job(), parts: [Part { ..rough_job().parts[0], thickness: 18 }] }
  (right, wrong) = each(
    (`"thickness":25`, `"thickness":2`),
    (`"thickness":18`, `"thickness":151`),
    (`"end":10`, `"end":51`),
    (`"edge":2`, `"edge":2.5`),
    (`"face":0`, `"face":-1`),
    (`"split":0`, `"split":25`),
  )
  expect json.try_decode<Job>(json.encode(job)) == job
  expect json.try_decode<Job>(json.encode(job).replace(right, wrong)) is none
}

test "a file that isn't a sound job changes nothing" {
  board = `{"id": 1, "length": 500, "width": 50}`
  tab = open_job(small_job())
  too_fine = "\{\"boards\": [{board}], \"shop\": \{\"kerf\": 3.25}}"
  open_file(tab, each("a letter", `{"boards": []}`, "\{\"boards\": [{board}, {board}]}", too_fine))
  expect tab.is_visible("That file isn't a job from this page, so nothing has changed.")
  expect saved_job(tab) == small_job()
}

test "a saved job that can't be read isn't passed over in silence" {
  tab = open_tab("/")
  tab.store(each(TabStorageArea.unsent, TabStorageArea.local), "job", `{"boards": 7}`)
  tab.reload()
  expect tab.is_visible(
    "The job that was saved in this browser can't be read, so this is the example."
  )
}

test "one click on the example and a reload don't cost the joiner his job" {
  tab = open_job(small_job())
  pick(tab, "The cockpit table example")
  tab.reload()
  expect saved_job(tab) == small_job()
}

test "no kind of work is replaced in any way until the joiner agrees" {
  set_time_limit(120s)
  blank = Job { boards: [Board { id: 1, length: 1800, width: 200 }] }
  job = each(
    Job { ..blank, parts: small_job().parts },
    Job { boards: [with_flaw(blank.boards[0], :underside, :knot, 0, 0)] },
    Job { ..example.cockpit_table(), parts: [] },
  )
  tab = open_job(job)
  match each("New job", "The cockpit table example", "a file") {
    "a file" => open_file(tab, json.encode(small_job()))
    item => pick(tab, item)
  }

  expect saved_job(tab) == job
  tab.click("Keep it")
  expect saved_job(tab) == job and tab.is_focused("Job")
}
