// Keeps a plan each way for the job, and knows which one is being shown.
import tasks
import worker
import ./geometry { Direction }
import ./job { Job }
import ./layout { Layout }
import ./obstacle { Obstacle, obstacles_of }
import ./plan { Plan, Scheme, checked_plans }
import ./saved_work { PlanChoice }
import ./search { schemes_for }
import ./workshop

// These are for an earlier version of the job until the search has caught up.
pub var plans: List<Plan> = []
pub var obstacles = Map<Int, Obstacle>()

// The real search is never known to break a rule, so a test puts one that does in its place.
pub port Search {
  propose(job: Job) within forever -> proposed(List<Scheme>)
}

pub data SearchInWorker {}

pub SearchInWorker is Search {
  fn propose(self, job: Job) -> Search.propose {
    :proposed(await worker.run(() => schemes_for(job)) else schemes_for(job))
  }
}

var refused_job: Job? = none
pub live is_refused = @refused_job == some(workshop.job)

task follow_the_job {
  restart on workshop.job

  job = workshop.job
  findings = await tasks.isolated(() => investigate(job)) catch tasks.StopReport(_) { none }

  // After a refusal the last job's plans go too, or they'd pass for this one's.
  (@plans, @obstacles) = findings else ([], Map())
  @refused_job = if findings is none { job } else { none }
}

type Findings = (List<Plan>, Map<Int, Obstacle>)

// Returns none if the search breaks down or breaks a rule.
fn investigate(job: Job) -> Findings? {
  :proposed(schemes) = await Search.propose(job) else return none
  await worker.run(() => study(job, schemes)) else study(job, schemes)
}

fn study(job: Job, schemes: [Scheme]) -> Findings? {
  (try checked_plans(job, schemes), obstacles_of(job))
}

pub live is_stale = @plans.first()?.job != some(workshop.job)

live best: Direction? =
  @plans.first_where(plan => not @plans.any(other => other.is_better_than(plan)))?.first

pub live plan: Plan? = @plans.first_where(it => it.first == (workshop.plan_choice.first else @best))

// Only this may be printed, since an older plan could put a part over a split that's just been
// painted.
pub live current_plan: Plan? = if @is_stale { none } else { @plan }

// A plan that leaves out no part for lack of room, if either is one.
pub live roomy: Direction? = @plans.first_where(
  plan => plan.job.parts.all(
    part => plan.cut_of(part) == part.quantity or @obstacles.get(part.id) != some(:other_parts)
  )
)?.first

// The layout of the board that's being looked at.
pub live layout: Layout? = @plan?.layouts.first_where(it => it.board.id == workshop.board.id)

// The numbers of the boards that the shown plan takes parts from.
pub live opened: List<Int> =
  @plan?.layouts.filter(it => it.is_opened()).map(it => it.board.id) else []

// Choosing the better plan goes back to following whichever is better.
pub fn choose(first: Direction) {
  workshop.choose_plan(PlanChoice { first: if first == @best { none } else { first } })
}
