// Keeps the job and its choice of plan in the browser, and reads what earlier versions left there.
import format { Flat }
import json { Json }
import router
import storage
import ./example
import ./geometry { Direction }
import ./job { Job }

// The way that the chosen plan cuts first. None stands for whichever plan is better.
pub data PlanChoice { first: Direction? = none }
pub PlanChoice is Json

// These are saved as one, so that neither a crash nor full storage can give a choice to another
// job. An earlier version of the page saved just the job's fields.
data Work { job: Flat<Job>, plan_choice: PlanChoice? = none }

Work is Json {
  is_saved = true
  plan_choice as "preference"
}

// `on.outside_change` hears of a change from another tab, to either the job or the choice.
pub helper saved_work(on.outside_change) {
  // Earlier versions of the page kept these here. Each is used until it's saved in the new place.
  live earlier_job = storage.slot("job", example.cockpit_table())
  live earlier_choice = storage.slot("preference", PlanChoice {})

  // `:unsent` outlasts a browser that's killed.
  live store = storage.slot(
    "job",
    Work { job: Flat(@earlier_job.value) },
    area: :unsent,
    on.outside_change: on.outside_change(),
  )

  pub live job: Job = @store.value.job.value
  pub live plan_choice = @store.value.plan_choice else @earlier_choice.value

  pub live is_unreadable =
    @store.is_unreadable or (@store.found is none and @earlier_job.is_unreadable)

  pub live is_unsaved = @store.has_failed

  task guard_unsaved_work {
    run while @is_unsaved

    await router.ask_before_leaving("The job hasn't been saved. Leave anyway?")
  }

  pub fn change_job<R: Owned>(make_change: pure fn(edit Job) -> R) -> R {
    @store.change(it => make_change(edit it.job.value))
  }

  pub fn choose_plan(choice: PlanChoice) { @store.change(it => it.plan_choice = choice) }

  pub fn set(other: Job, choice: PlanChoice) {
    @store.set(Work { job: Flat(other), plan_choice: choice })
  }
}
