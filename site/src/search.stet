// Looks for a good plan, by trying the parts in many orders and on fewer boards. It may miss the
// best one. The same job always gives the same plans, so a reload doesn't change a board that's
// half cut.
import random
import ./bench { Bench, whims }
import ./geometry { CubicMm, Direction, SquareMm }
import ./job { Job }
import ./plan { Scheme }
import ./sparing { Sparing, sparings_of }
import ./survey { Survey }

// How much work each direction gets, in the units of `Bench.work`.
pub const usual_effort = 4_000_000

const most_trials = 4000

// A search that has gone this many trials without gaining starts again from a new order.
const patience = 200

// How many sets of boards each direction tries to spare. The fewest are tried whatever they cost,
// since one trial of a large job is more than the usual effort.
const fewest_attempts = 4
const most_attempts = 64

// One part to take. `part` is a position in the job's list.
data Want { part: Size, whim: Int = 0 }

// `spared` has the positions of the boards that it may not open, and `missed` has the positions in
// `order` of the parts that found no room.
data Trial { spared: List<Size>, order: List<Want>, bench: Bench, missed: List<Size>, score: Score }

data Score { placed: SquareMm, kept_whole: CubicMm, worth_left: F64 }

fn Score.beats(self, other: Score) -> Bool {
  if @placed != other.placed { return @placed > other.placed }
  if @kept_whole != other.kept_whole { return @kept_whole > other.kept_whole }
  @worth_left > other.worth_left
}

// The search for one direction's plan.
data OneWaySearch { job: read Job, surveys: [Survey], first: Direction, effort: Int }

// Returns a scheme for each of `Direction.all`.
pub fn schemes_for(job: Job, effort: Int = usual_effort) -> List<Scheme> {
  surveys = job.boards.map(board => Survey.of(board, job.shop.allowances))
  sparings = sparings_of(job, surveys)
  Direction.all.map(first => {
    var bench = OneWaySearch { job, surveys, first, effort }.best_bench(sparings)
    bench.trim_splits(surveys)
    Scheme { first, proposals: bench.proposals }
  })
}

// Finds how much can be cut from all the boards, and then tries to cut as much from fewer.
fn OneWaySearch.best_bench(self, sparings: [Sparing]) -> Bench {
  opening = @opening_trial()
  (with_all, _) = @improve(opening, 1, _ => false)
  with_fewer = @spare_boards(sparings, opening.order, with_all)
  if with_fewer.spared.is_empty() { return with_fewer.bench }
  (best, _) = @improve(with_fewer, 2, _ => false)

  // Parts come before whole boards, so any that were left out get a chance on those too.
  var bench = best.bench
  bench.fetch(@surveys, best.spared)
  for position in best.missed {
    _ = bench.place(@surveys, @job.parts[best.order[position].part], 0)
  }

  bench
}

// Parts that few boards are thick enough for go first, before others use those boards up. But if
// some are left out anyway, going by size alone may put more wood into parts.
fn OneWaySearch.opening_trial(self) -> Trial {
  by_size = opening_order(@job, @first)
  by_choice =
    by_size.sorted_by(want => @surveys.count(it => it.is_thick_enough(@job.parts[want.part])))
  trial = @run_trial([], by_choice)
  if trial.missed.is_empty() or by_choice == by_size { return trial }
  other = @run_trial([], by_size)
  if other.score.beats(trial.score) { other } else { trial }
}

// There can be thousands of sparings, so each attempt aims halfway between the least wood that's
// worth sparing and the last amount that was too much.
fn OneWaySearch.spare_boards(self, sparings: [Sparing], order: [Want], take start: Trial) -> Trial {
  var best = start, untried = copy sparings, too_much: CubicMm? = none, work = 0
  for attempt in 0..most_attempts {
    if attempt >= fewest_attempts and work > @effort { break }
    rival = best.score

    // One that spares just as much as the best may still leave better leftovers.
    untried.retain(it => it.most_in_parts >= rival.placed and it.wood >= rival.kept_whole)
    if untried.is_empty() { break }
    (least, most) = (untried[0].wood, untried[untried.size - 1].wood)
    ceiling = if too_much is some(it) and least < it < most { it } else { most }
    shares = untried.size.clamp(2, 16)
    sparing = untried.remove(untried.partition_point(it => it.wood * 2 <= least + ceiling) - 1)

    opening = @run_trial(sparing.boards, copy order)
    (trial, spent) = @improve(opening, shares, score => score.beats(rival))
    work += spent
    if trial.score.beats(rival) {
      best = trial
    } else if trial.score.placed < rival.placed {
      too_much = sparing.wood
      untried.retain(it => not it.includes(sparing))
    }
  }

  best
}

// Varies a trial's order until its score is enough, or it has had one of this many shares of the
// effort. Returns the best trial, and the work that was done.
fn OneWaySearch.improve(
  self,
  start: Trial,
  shares: Int,
  is_enough: fn(Score) -> Bool,
) -> (Trial, Int) {
  var rng = random.new(1)
  var current = start, best = start, work = start.bench.work, trials_since_gain = 0
  for _ in 0..min(most_trials, start.order.size * 300) / shares {
    if work > @effort / shares or is_enough(best.score) { break }
    is_fresh_start = trials_since_gain >= patience
    order = if is_fresh_start { shaken_order(@job, edit rng) } else { vary(current, edit rng) }
    trial = @run_trial(start.spared, order)
    work += trial.bench.work

    trials_since_gain = if is_fresh_start or trial.score.beats(current.score) {
      0
    } else {
      trials_since_gain + 1
    }

    if trial.score.beats(best.score) { best = trial }
    if is_fresh_start or not current.score.beats(trial.score) { current = trial }
  }

  (best, work)
}

fn OneWaySearch.run_trial(self, spared: [Size], take order: List<Want>) -> Trial {
  var bench = Bench(@surveys, @job.shop, @first, spared: spared)
  var missed = List<Size>(), placed = SquareMm(0)

  // Pieces only get smaller, so a part that has found no room never will.
  var has_no_room = List.filled(@job.parts.size, false)
  for position, want in order {
    part = @job.parts[want.part]
    if not has_no_room[want.part] and bench.place(@surveys, part, want.whim) {
      placed += part.area()
    } else {
      has_no_room[want.part] = true
      missed.push(position)
    }
  }

  score = Score {
    placed,
    kept_whole: bench.kept_whole(@surveys),
    worth_left: bench.worth_left(@surveys),
  }

  Trial { spared, order, bench, missed, score }
}

fn wants_of(job: Job) -> List<Want> {
  var wants = List<Want>()
  for index, part in job.parts { wants.grow_by(part.quantity, Want { part: index }) }
  wants
}

// The widest parts set the widths of the strips, or the longest set the lengths of the blocks.
fn opening_order(job: Job, first: Direction) -> List<Want> {
  wants_of(job).sorted_by(want => {
    part = job.parts[want.part]
    (if first is :rip { -part.width } else { -part.length }, -part.area())
  })
}

// Large parts still tend to come first.
fn shaken_order(job: Job, edit rng: random.Rng) -> List<Want> {
  var sizes = List<SquareMm>()
  for part in job.parts { sizes.push(part.area() * rng.between(1, 8)) }
  var order = wants_of(job).sorted_by(want => -sizes[want.part])
  for edit want in order {
    if rng.chance(0.3) { want.whim = rng.below(whims) }
  }

  order
}

// Makes one small change to a trial's order.
fn vary(trial: Trial, edit rng: random.Rng) -> List<Want> {
  var order = trial.order
  (a, b) = (rng.below(order.size), rng.below(order.size))
  match rng.below(6) {
    0 | 1 => order[a].whim = rng.below(whims)
    2 => order[a].whim = 0
    3 => order.swap(a, b)
    else => {
      // A part that was left out gets an earlier turn.
      from = rng.choice(trial.missed) else a
      want = order.remove(from)
      order.insert(rng.below(from + 1), want)
    }
  }

  order
}
