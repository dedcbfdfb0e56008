// Starting a job afresh or from the leftovers, and keeping one in a file.
import browser
import icons { Icon }
import json
import uploads
import widgets/dialog
import widgets/menus
import widgets/toasts
import ./aim
import ./board { Board }
import ./example
import ./job { Job }
import ./plan { Plan }
import ./planning
import ./rack { next_job, rack_of, taken_from }
import ./workshop

pub view JobMenu() {
  live has_leftovers = planning.current_plan is some(plan) and not taken_from(plan).is_empty()

  <menus.Popover class="ghost" popup_label="Job" popup_class="job-menu">
    view label() { "Job"<Icon name={icons.chevron_down}/> }
    <button class="ghost" on.click={start(empty_job(), "Started a new job.")}>
      <Icon name={icons.file_plus}/>"New job"
    </button>
    <button class="ghost" disabled={not @has_leftovers} on.click={start_from_leftovers()}>
      <Icon name={icons.recycle}/>"New job from the leftovers"
    </button>
    <button class="ghost" on.click={start(example.cockpit_table(), "Opened the example.")}>
      <Icon name={icons.sailboat}/>"The cockpit table example"
    </button>
    <uploads.FileButton
      class="ghost"
      accept=".json,application/json"
      multiple={false}
      on.files={for file in value { open(file) }}
    >
      <Icon name={icons.folder_open}/>"Open a file"
    </uploads.FileButton>
    <button class="ghost" on.click={save()}><Icon name={icons.download}/>"Save to a file"</button>
  </menus.Popover>
}

// It's still the same shop, with the same saw.
fn empty_job() -> Job {
  Job { boards: [Board { id: 1, length: 1800, width: 200 }], shop: workshop.job.shop }
}

fn start_from_leftovers() {
  plan = planning.current_plan else return
  job = next_job(plan) else return
  not_taken = rack_of(plan.layouts).size - job.boards.size
  var count = "{job.boards.size.with_noun("piece", "pieces")} taken"
  if not_taken > 0 { count.add(", {not_taken} not taken") }
  start(job, "Started a new job from the leftovers: {count}.", left_by: plan)
}

// Boards and parts are the joiner's work unless they're a new job's or the example's. So are
// settings that aren't the example's, but they're only lost to a job that has others.
fn would_lose_work(other: Job) -> Bool {
  (mine, sample) = (workshop.job, example.cockpit_table())
  (mine != empty_job() and mine != Job { ..sample, shop: mine.shop })
    or (mine.shop != sample.shop and mine.shop != other.shop)
}

// `left_by` is the plan whose leftovers the job is made of, if it is.
action start(job: Job, news: Str, left_by: Plan? = none) {
  queue if running

  menus.close_popover()
  shop = workshop.job.shop
  if would_lose_work(job) {
    var detail = "Undo can't bring it back after the page is closed or reloaded, so save it to a file first if you'll want it again."
    if job.shop != shop {
      detail.add(
        " Your settings will change: the other job has its own kerf, least leftover and allowances."
      )
    }

    if left_by is not none {
      detail.add(" The pieces get the new numbers that “Back on the rack” gives.")
    }

    is_agreed = await dialog.confirm(
      "Replace this job?",
      detail: detail,
      accept: "Replace it",
      decline: "Keep it",
      is_destructive: true,
    )
    if not is_agreed { return }
  }

  // Another tab may have changed the plan or the settings while the joiner was being asked.
  if left_by is not none and left_by != planning.current_plan {
    toasts.show("The plan has changed since you asked, so no leftovers were taken.", kind: :error)
    return
  }

  if workshop.job.shop != shop {
    toasts.show(
      "Your settings have changed since you asked, so the job wasn't replaced.",
      kind: :error,
    )
    return
  }

  workshop.replace_job(job)
  toasts.show("{news} Undo brings back the one before.")
  if left_by is not none {
    toasts.show(
      "Chalk the new numbers on the pieces, as the old job's rack and cutting sheet give them.",
      kind: :warning,
      duration: 15s,
    )
  }
}

action open(file: File) {
  queue if running

  aim.note_unseen_click()
  if await Files.read_text(file) is some(text) and json.try_decode<Job>(text) is some(job) {
    start(job, "Opened the file.")
  } else {
    toasts.show("That file isn't a job from this page, so nothing has changed.", kind: :error)
  }
}

fn save() {
  menus.close_popover()
  Files.download(File([json.encode(workshop.job)], "cutting-job.json"))
}
