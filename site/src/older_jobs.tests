// What earlier versions of the page saved, in files and in the browser, still opens.
import json
import ./helpers { part, parts_cut, plans_for, with_flaw }
import ./search_measures { planted_job }
import ./board { Board }
import ./example
import ./job { Job, Part, Shop }
import ./plan { Plan }

test "a file as the page has written it is read and planned" {
  job = json.decode<Job>(
    `{"boards":[{"id":1,"length":500,"width":50,"top":[[{"x":0,"y":0},"knot"]],"underside":[[{"x":30,"y":2},"split"]]}],"parts":[{"id":1,"name":"Rail","length":140,"width":50,"quantity":4,"seen":"both_faces"}],"shop":{"kerf":4,"shortest_leftover":200,"narrowest_leftover":25}}`
  )
  knotted = with_flaw(Board { id: 1, length: 500, width: 50 }, :top, :knot, 0, 0)
  expect job.boards == [with_flaw(knotted, :underside, :split, 300, 20)] and job.shop.kerf == 4
  expect job.parts == [Part { ..part(1, 140, 50, quantity: 4), name: "Rail" }]
  expect parts_cut(job) == [3, 3]
}

// A number that changes if any of a plan's cuts moves, or any part does.
fn fingerprint(plan: Plan) -> Int {
  var numbers = List<Int>()
  for layout in plan.layouts {
    for rect in layout.sawing.cuts.map(cut => cut.sawdust()) {
      numbers.extend(
        [rect.along.from, rect.along.to, rect.across.from, rect.across.to].map(it => it.units)
      )
    }

    for piece in layout.pieces {
      numbers.push(if piece.use is :part(it, face) { it.id * 2 + Int(face) } else { -1 })
    }
  }

  var print = 0
  for number in numbers { print = (print * 31 + number + 1) % 1_000_003 }
  print
}

// The numbers were taken before boards had a thickness, or jobs had allowances.
test "the example and older jobs get the plans that they always did" {
  set_time_limit(120s)
  spare = Board { id: 3, length: 2500, width: 260 }
  jobs = [
    example.cockpit_table(),
    planted_job(1),
    Job { ..planted_job(2), boards: planted_job(2).boards + [spare] },
    Job { ..planted_job(3), parts: planted_job(3).parts[..7], shop: Shop { kerf: 3.2 } },
  ]

  expect jobs.flat_map(job => plans_for(job).map(fingerprint))
    == [505_453, 415_478, 555_578, 15_389, 2960, 920_864, 132_069, 76_818]
}
