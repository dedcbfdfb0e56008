import ./helpers { plans_for, with_flaw }
import ./job { Allowances }
import ./visiting { blank_job, plain_rail_job }

const finer = Shop { kerf: 2.4 }

test "a new job and the example aren't work, but any change to their boards or parts is" {
  untouched = each(blank_job(), example.cockpit_table())
  other = Replacement.from_file(plain_rail_job())
  expect not other.would_lose_work(untouched)
  expect other.would_lose_work(Job { ..untouched, parts: plain_rail_job().parts })

  var painted = untouched
  painted.boards[0] = with_flaw(painted.boards[0], :underside, :knot, 0, 0)
  expect other.would_lose_work(painted)
}

test "settings are work just if they aren't the example's, and the other job's differ" {
  (mine, theirs, is_lost) = each(
    (Shop {}, Shop {}, false),
    (Shop {}, finer, false),
    (finer, finer, false),
    (finer, Shop {}, true),
    (finer, Shop { ..finer, allowances: Allowances { end: 1 } }, true),
  )
  untouched = each(blank_job(), example.cockpit_table())
  job = Job { ..untouched, shop: mine }
  other = Replacement.from_file(Job { ..plain_rail_job(), shop: theirs })
  expect other.would_lose_work(job) == is_lost
  expect other.warning(mine).contains("Your settings will change") == (mine != theirs)
  expect not Replacement.afresh(mine).would_lose_work(job)
}

test "an answer stands unless the settings have changed, or the plan that gave the leftovers has" {
  [shown, other] = plans_for(plain_rail_job()) else panic("not two plans")
  leftovers = Replacement.from_leftovers(shown) else panic("the rail leaves two pieces")
  expect leftovers.why_outdated(Shop {}, Shop {}, shown) is none
  plan_now: Plan? = if each(true, false) { other } else { none }
  expect leftovers.why_outdated(Shop {}, each(Shop {}, finer), plan_now)
    == "The plan has changed since you asked, so no leftovers were taken."

  expect Replacement.from_example().why_outdated(Shop {}, Shop {}, none) is none
  expect Replacement.from_example().why_outdated(Shop {}, finer, shown)
    == "Your settings have changed since you asked, so the job wasn't replaced."
}
