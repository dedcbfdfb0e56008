// What earlier versions of the page saved, in files and in the browser, still opens.
import json
import test_tabs { BrowserTab, css, open_blank_tab }
import ./helpers { part, parts_cut, plans_for, with_flaw }
import ./search_measures { planted_job }
import ./board { Board }
import ./example
import ./job { Job, Part, Shop }
import ./plan { Plan }
import ./visiting {
  enter, open_file, open_job, plain_rail_job, rail_job, rough_fields, rough_job, saved_job,
  shown_plan, small_job, wait_for_plan,
}

test "a file as the page has written it is read and planned" {
  job = json.decode<Job>(
    `{"boards":[{"id":1,"length":500,"width":50,"top":[[{"x":0,"y":0},"knot"]],"underside":[[{"x":30,"y":2},"split"]]}],"parts":[{"id":1,"name":"Rail","length":140,"width":50,"quantity":4,"seen":"both_faces"}],"shop":{"kerf":4,"shortest_leftover":200,"narrowest_leftover":25}}`
  )
  knotted = with_flaw(Board { id: 1, length: 500, width: 50 }, :top, :knot, 0, 0)
  expect job.boards == [with_flaw(knotted, :underside, :split, 300, 20)] and job.shop.kerf == 4
  expect job.parts == [Part { ..part(1, 140, 50, quantity: 4), name: "Rail" }]
  expect parts_cut(job) == [3, 3]
}

// A number that changes if any of a plan's cuts moves, or any part does.
fn fingerprint(plan: Plan) -> Int {
  var numbers = List<Int>()
  for layout in plan.layouts {
    for rect in layout.sawing.cuts.map(cut => cut.sawdust()) {
      numbers.extend(
        [rect.along.from, rect.along.to, rect.across.from, rect.across.to].map(it => it.units)
      )
    }

    for piece in layout.pieces {
      numbers.push(if piece.use is :part(it, face) { it.id * 2 + Int(face) } else { -1 })
    }
  }

  var print = 0
  for number in numbers { print = (print * 31 + number + 1) % 1_000_003 }
  print
}

// The numbers were taken before boards had a thickness, or jobs had allowances.
test "the example and older jobs get the plans that they always did" {
  set_time_limit(120s)
  spare = Board { id: 3, length: 2500, width: 260 }
  jobs = [
    example.cockpit_table(),
    planted_job(1),
    Job { ..planted_job(2), boards: planted_job(2).boards + [spare] },
    Job { ..planted_job(3), parts: planted_job(3).parts[..7], shop: Shop { kerf: 3.2 } },
  ]

  expect jobs.flat_map(job => plans_for(job).map(fingerprint))
    == [505_453, 415_478, 555_578, 15_389, 2960, 920_864, 132_069, 76_818]
}

type Source = a_file | the_browser

// Replaces the tab's job with one that was saved as this text.
fn bring_in(tab: BrowserTab, text: Str, source: Source) {
  if source is :a_file {
    open_file(tab, text)
    tab.click("Replace it")
  } else {
    tab.store(:unsent, "job", text)
    tab.reload()
  }

  wait_for_plan()
}

test "a job from before the kerf had tenths keeps its own, until a finer one is entered"
    with test_tabs {
  file = `{"boards":[{"id":1,"length":603,"width":50,"top":[],"underside":[]}],"parts":[{"id":1,"name":"Rail","length":400,"width":50,"quantity":1,"seen":"both_faces"}],"shop":{"kerf":3,"shortest_leftover":200,"narrowest_leftover":25}}`
  tab = open_job(small_job())
  bring_in(tab, file, each(Source.all))
  expect tab.value("Saw kerf") == "3"
  expect tab.texts(css(".leftovers tbody tr")) == ["1 200 50 25 Clear on both faces 1"]

  enter(tab, "Saw kerf", "3.2")
  for way in ["rip", "crosscut"] {
    tab.click(css(".way.{way}"))
    expect tab.count(css(".leftover")) == 0
    expect tab.texts(css(".account dd")) == ["20,000 66.3%", "0 0.0%", "160 0.5%", "9,990 33.1%"]
  }
}

// The cuts are those that the page gave when it wrote this.
test "a job from before thicknesses has boards 25 thick, no allowances and the same cuts"
    with test_tabs {
  set_time_limit(120s)
  file = `{"boards":[{"id":1,"length":1000,"width":100,"top":[[{"x":0,"y":0},"split"]],"underside":[]}],"parts":[{"id":1,"name":"Rail","length":400,"width":60,"quantity":1,"seen":"both_faces"}],"shop":{"stet_version":2,"kerf":3.2,"shortest_leftover":200,"narrowest_leftover":25}}`
  tab = open_job(rough_job())
  bring_in(tab, file, each(Source.all))
  for (field, before, _) in rough_fields { expect tab.value(field) == before }
  tab.click(css(".way.crosscut"))
  expect tab.texts(css(".cuts tbody td:nth-child(3)")) == [
    "Crosscut 400 mm from the left end",
    "Rip 36.8 mm from the far edge",
    "Crosscut 6.8 mm from the left end",
  ]
}

test "a job that an earlier version of the page saved is carried on" with test_tabs {
  tab = open_blank_tab()
  tab.store(:local, "job", json.encode(small_job()))
  tab.visit("/")
  tab.click("Remove Rail")
  tab.reload()
  expect saved_job(tab) == Job { ..small_job(), parts: [] }
  expect tab.is_visible("No parts yet. Add one, and it's marked on a board at once.")
}

test "an earlier version's job stands in for one that can't be read, and the page says so"
    with test_tabs {
  tab = open_blank_tab()
  tab.store(:local, "job", json.encode(plain_rail_job()))
  tab.visit("/")
  tab.store(:unsent, "job", `{"boards": 7}`)
  tab.reload()
  wait_for_plan()
  expect tab.texts(css("[data-face=top] .part")) == ["Rail 400 × 60"]
  expect tab.value("Board length") == "1000"
  expect tab.is_visible(
    "The job that was saved in this browser can't be read, so this is an earlier one."
  )
}

test "a plan that was chosen in an earlier version of the page stays chosen, in that job alone"
    with test_tabs {
  tab = open_job(rail_job())
  tab.store(:local, "preference", `{"first":"rip"}`)
  enter(tab, "Name of Rail", "Slat")
  tab.reload()
  expect shown_plan(tab) == ["Lengthwise first"]
  open_file(tab, json.encode(rail_job()))
  tab.click("Replace it")
  tab.reload()
  expect shown_plan(tab) == ["Crosswise first", "Better"]
}
