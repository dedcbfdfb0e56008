// The jobs that can replace the joiner's, when the page has to ask him first, and what it says.
import ./board { Board }
import ./example
import ./job { Job, Shop }
import ./plan { Plan }
import ./rack { next_job, rack_of }

pub data Replacement {
  job: Job,
  // What the page says once it's done.
  news: Text,
  // A sentence that ends the question, and a chore that's left for the joiner afterward.
  caution: Text? = none,
  reminder: Text? = none,
  // The plan that the job was made from, which has to be the shown one still.
  made_from: Plan? = none,
}

// It's still the same shop, with the same saw.
fn empty_job(shop: Shop) -> Job {
  Job { boards: [Board { id: 1, length: 1800, width: 200 }], shop }
}

pub fn Replacement.afresh(shop: Shop) -> Replacement {
  Replacement { job: empty_job(shop), news: "Started a new job." }
}

pub fn Replacement.from_example() -> Replacement {
  Replacement { job: example.cockpit_table(), news: "Opened the example." }
}

pub fn Replacement.from_file(job: Job) -> Replacement {
  Replacement { job, news: "Opened the file." }
}

// Returns none if no piece would be taken.
pub fn Replacement.from_leftovers(plan: Plan) -> Replacement? {
  job = try next_job(plan)
  not_taken = rack_of(plan.layouts).size - job.boards.size
  var count = "{job.boards.size.with_noun("piece", "pieces")} taken"
  if not_taken > 0 { count.add(", {not_taken} not taken") }
  Replacement {
    job,
    news: "Started a new job from the leftovers: {count}.",
    caution: "The pieces get the new numbers that “Back on the rack” gives.",
    reminder: "Chalk the new numbers on the pieces, as the old job's rack and cutting sheet give them.",
    made_from: plan,
  }
}

// Boards and parts are the joiner's work unless they're a new job's or the example's. So are
// settings that aren't the example's, but they're only lost to a job that has others.
pub fn Replacement.would_lose_work(self, mine: Job) -> Bool {
  sample = example.cockpit_table()
  (mine != empty_job(mine.shop) and mine != Job { ..sample, shop: mine.shop })
    or (mine.shop != sample.shop and mine.shop != @job.shop)
}

// What the question says under its title.
pub fn Replacement.warning(self, mine: Shop) -> Text {
  var warning = "Undo can't bring it back after the page is closed or reloaded, so save it to a file first if you'll want it again."
  if @job.shop != mine {
    warning.add(
      " Your settings will change: the other job has its own kerf, least leftover and allowances."
    )
  }

  if @caution is some(caution) { warning.add(" {caution}") }
  warning
}

// Another tab may change the plan or the settings while the joiner is being asked. Returns why his
// answer no longer stands, or none if it does.
pub fn Replacement.why_outdated(self, shop_asked: Shop, shop_now: Shop, plan_now: Plan?) -> Text? {
  if @made_from is not none and @made_from != plan_now {
    return "The plan has changed since you asked, so no leftovers were taken."
  }

  if shop_now != shop_asked {
    return "Your settings have changed since you asked, so the job wasn't replaced."
  }

  none
}
