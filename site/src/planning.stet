// Keeps a plan each way for the job, and knows which one is being shown.
import worker
import ./geometry { Direction }
import ./layout { Layout }
import ./plan { Plan }
import ./search { plans_for }
import ./workshop

// These are for an earlier version of the job until the search has caught up.
pub var plans: List<Plan> = []

task follow_the_job {
  restart on workshop.job

  job = workshop.job
  @plans = await worker.run(() => plans_for(job)) else plans_for(job)
}

pub live is_stale = @plans.first()?.job != some(workshop.job)

pub live best: Direction? =
  @plans.first_where(plan => not @plans.any(other => other.is_better_than(plan)))?.first

pub live plan: Plan? = @plans.first_where(it => it.first == @best)

// The layout of the board that's being looked at.
pub live layout: Layout? = @plan?.layouts.first_where(it => it.board.id == workshop.board.id)
