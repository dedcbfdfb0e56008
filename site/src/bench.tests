import ./helpers { JobSketch, job_of, with_flaw }
import ./board { Board }
import ./job { Allowances }

const plank = Board { id: 1, length: 1000, width: 100 }
const rail = Part { id: 2, name: "Rail", length: 400, width: 60, seen: :both_faces }

fn cuts_of(bench: Bench) -> List<(Direction, Mm, Mm)> {
  bench.proposals[0].cuts.map(cut => (cut.direction, cut.blade.from, cut.blade.to))
}

test "a part in a corner takes two cuts, in the order that's asked for" {
  surveys = [Survey.of(plank, Allowances {})]
  var ripped = Bench(surveys, Shop {}, :rip), crosscut = Bench(surveys, Shop {}, :crosscut)
  expect ripped.place(surveys, rail, 0) and crosscut.place(surveys, rail, 0)
  expect cuts_of(ripped) == [(:rip, 60, 63), (:crosscut, 400, 403)]
  expect cuts_of(crosscut) == [(:crosscut, 400, 403), (:rip, 60, 63)]
}

test "a place in the middle takes four cuts, and one that's nearly at an edge is shaved" {
  cuts = cuts_to_free(plank.rect(), Rect.at(100, 2, 400, 60), :rip, 3)
  expect cuts.map(cut => (cut.blade.from, cut.blade.to))
    == [(0, 2), (62, 65), (97, 100), (500, 503)]
}

test "a second part needs room for the blade" {
  surveys = [Survey.of(Board { id: 1, length: each(802, 803), width: 60 }, Allowances {})]
  var bench = Bench(surveys, Shop {}, :rip)
  expect bench.place(surveys, rail, 0)
  expect bench.place(surveys, rail, 0) == (surveys[0].whole.length() == 803)
}

test "a part with one seen face is turned over to hide a knot" {
  surveys = [
    Survey.of(
      with_flaw(Board { id: 1, length: 400, width: 60 }, :top, :knot, 200, 30),
      Allowances {},
    ),
  ]
  var bench = Bench(surveys, Shop {}, :rip)
  expect not bench.place(surveys, rail, 0)
  expect bench.place(surveys, Part { ..rail, seen: :one_face }, 0)
  expect bench.proposals[0].placements[0].show_face == :underside
}

test "a split end is trimmed off a leftover, but not off an uncut board" {
  surveys = [
    Survey.of(
      with_flaw(Board { id: 1, length: 1000, width: 60 }, :top, :split, 900, 30, length: 100),
      Allowances {},
    ),
  ]
  var bench = Bench(surveys, Shop { narrowest_leftover: 40 }, :rip)
  bench.trim_splits(surveys)
  expect cuts_of(bench) == []
  expect bench.place(surveys, rail, 0)
  bench.trim_splits(surveys)
  expect cuts_of(bench) == [(:crosscut, 400, 403), (:crosscut, 900, 903)]
}

test "a bench that forgets its offers does just the same" (
  sketch: JobSketch,
  first: Direction,
  wants: List<(u8, Bool)>,
) {
  job = job_of(sketch)
  surveys = job.boards.map(board => Survey.of(board, job.shop.allowances))
  var bench = Bench(surveys, job.shop, first), forgetful = Bench(surveys, job.shop, first)
  for (pick, has_whim) in wants {
    (part, whim) = (job.parts[Int(pick) % job.parts.size], if has_whim { 500 } else { 0 })
    for edit piece in forgetful.free_pieces { piece.last_offer = none }
    expect bench.place(surveys, part, whim) == forgetful.place(surveys, part, whim)
  }

  expect bench.proposals == forgetful.proposals and bench.work == forgetful.work
}

test "of two trials that leave nothing to keep, the one with fewer cuts is worth more" {
  surveys = [Survey.of(Board { id: 1, length: 500, width: 60 }, Allowances {})]
  var one_cut = Bench(surveys, Shop {}, :rip), two_cuts = Bench(surveys, Shop {}, :rip)
  expect one_cut.place(surveys, rail, 0) and two_cuts.place(surveys, Part { ..rail, width: 50 }, 0)
  expect one_cut.worth_left(surveys) > two_cuts.worth_left(surveys)
}
