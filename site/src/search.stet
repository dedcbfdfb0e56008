// Looks for a good plan, by trying the parts in many orders. It may miss the best one. The same job
// always gives the same plans, so a reload doesn't change a board that's half cut.
import random
import ./bench { Bench, whims }
import ./geometry { Direction, SquareMm }
import ./job { Job }
import ./plan { Scheme }
import ./survey { Survey }

// How much work each direction gets, in the units of `Bench.work`.
pub const usual_effort = 4_000_000

const most_trials = 4000

// A search that has gone this many trials without gaining starts again from a new order.
const patience = 200

// One part to take. `part` is a position in the job's list.
data Want { part: Size, whim: Int = 0 }

// `missed` has the positions in `order` of the parts that found no room.
data Trial { order: List<Want>, bench: Bench, missed: List<Size>, score: Score }

data Score { placed: SquareMm, worth_left: F64 }

fn Score.beats(self, other: Score) -> Bool {
  if @placed != other.placed { return @placed > other.placed }
  @worth_left > other.worth_left
}

// Returns a scheme for each of `Direction.all`.
pub fn schemes_for(job: Job, effort: Int = usual_effort) -> List<Scheme> {
  surveys = job.boards.map(board => Survey.of(board))
  Direction.all.map(first => {
    var bench = search(job, surveys, first, effort)
    bench.trim_splits(surveys)
    Scheme { first, proposals: bench.proposals }
  })
}

fn search(job: Job, surveys: [Survey], first: Direction, effort: Int) -> Bench {
  var rng = random.new(1)
  var current = run_trial(job, surveys, first, opening_order(job, first))
  var best = current, work = current.bench.work, trials_since_gain = 0
  for _ in 0..min(most_trials, current.order.size * 300) {
    if work > effort { break }
    is_fresh_start = trials_since_gain >= patience
    order = if is_fresh_start { shaken_order(job, edit rng) } else { vary(current, edit rng) }
    trial = run_trial(job, surveys, first, order)
    work += trial.bench.work

    trials_since_gain = if is_fresh_start or trial.score.beats(current.score) {
      0
    } else {
      trials_since_gain + 1
    }

    if trial.score.beats(best.score) { best = trial }
    if is_fresh_start or not current.score.beats(trial.score) { current = trial }
  }

  best.bench
}

fn run_trial(job: Job, surveys: [Survey], first: Direction, take order: List<Want>) -> Trial {
  var bench = Bench(surveys, job.shop, first), missed = List<Size>(), placed = SquareMm(0)

  // Pieces only get smaller, so a part that has found no room never will.
  var has_no_room = List.filled(job.parts.size, false)
  for position, want in order {
    part = job.parts[want.part]
    if not has_no_room[want.part] and bench.place(surveys, part, want.whim) {
      placed += part.area()
    } else {
      has_no_room[want.part] = true
      missed.push(position)
    }
  }

  score = Score { placed, worth_left: bench.worth_left(surveys) }
  Trial { order, bench, missed, score }
}

fn wants_of(job: Job) -> List<Want> {
  var wants = List<Want>()
  for index, part in job.parts { wants.grow_by(part.quantity, Want { part: index }) }
  wants
}

// The widest parts set the widths of the strips, or the longest set the lengths of the blocks.
fn opening_order(job: Job, first: Direction) -> List<Want> {
  wants_of(job).sorted_by(want => {
    part = job.parts[want.part]
    (if first is :rip { -part.width } else { -part.length }, -part.area())
  })
}

// Large parts still tend to come first.
fn shaken_order(job: Job, edit rng: random.Rng) -> List<Want> {
  var sizes = List<SquareMm>()
  for part in job.parts { sizes.push(part.area() * rng.between(1, 8)) }
  var order = wants_of(job).sorted_by(want => -sizes[want.part])
  for edit want in order {
    if rng.chance(0.3) { want.whim = rng.below(whims) }
  }

  order
}

// Makes one small change to a trial's order.
fn vary(trial: Trial, edit rng: random.Rng) -> List<Want> {
  var order = trial.order
  (a, b) = (rng.below(order.size), rng.below(order.size))
  match rng.below(6) {
    0 | 1 => order[a].whim = rng.below(whims)
    2 => order[a].whim = 0
    3 => order.swap(a, b)
    else => {
      // A part that was left out gets an earlier turn.
      from = rng.choice(trial.missed) else a
      want = order.remove(from)
      order.insert(rng.below(from + 1), want)
    }
  }

  order
}
