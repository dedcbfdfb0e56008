// Starting a job afresh or from the leftovers, and keeping one in a file.
import browser
import icons { Icon }
import json
import uploads
import widgets/dialog
import widgets/menus
import widgets/toasts
import ./aim
import ./job { Job }
import ./planning
import ./rack { taken_from }
import ./replacement { Replacement }
import ./workshop

pub view JobMenu() {
  live has_leftovers = planning.current_plan is some(plan) and not taken_from(plan).is_empty()

  <menus.Popover class="ghost" popup_label="Job" popup_class="job-menu">
    view label() { "Job"<Icon name={icons.chevron_down}/> }
    <button class="ghost" on.click={start(Replacement.afresh(workshop.job.shop))}>
      <Icon name={icons.file_plus}/>"New job"
    </button>
    <button class="ghost" disabled={not @has_leftovers} on.click={start_from_leftovers()}>
      <Icon name={icons.recycle}/>"New job from the leftovers"
    </button>
    <button class="ghost" on.click={start(Replacement.from_example())}>
      <Icon name={icons.sailboat}/>"The cockpit table example"
    </button>
    <uploads.FileButton
      class="ghost"
      accept=".json,application/json"
      multiple={false}
      on.files={for file in value { open(file) }}
    >
      <Icon name={icons.folder_open}/>"Open a file"
    </uploads.FileButton>
    <button class="ghost" on.click={save()}><Icon name={icons.download}/>"Save to a file"</button>
  </menus.Popover>
}

fn start_from_leftovers() {
  plan = planning.current_plan else return
  if Replacement.from_leftovers(plan) is some(replacement) { start(replacement) }
}

action start(replacement: Replacement) {
  queue if running

  menus.close_popover()
  shop = workshop.job.shop
  if replacement.would_lose_work(workshop.job) {
    is_agreed = await ask(replacement.warning(shop))
    if not is_agreed { return }
  }

  if replacement.why_outdated(shop, workshop.job.shop, planning.current_plan) is some(reason) {
    toasts.show(reason, kind: :error)
    return
  }

  workshop.replace_job(replacement.job)
  announce(replacement)
}

// Returns whether the joiner agrees.
fn ask(warning: Str) -> Bool {
  await dialog.confirm(
    "Replace this job?",
    detail: warning,
    accept: "Replace it",
    decline: "Keep it",
    is_destructive: true,
  )
}

fn announce(replacement: Replacement) {
  toasts.show("{replacement.news} Undo brings back the one before.")
  if replacement.reminder is some(reminder) { toasts.show(reminder, kind: :warning, duration: 15s) }
}

action open(file: File) {
  queue if running

  aim.note_unseen_click()
  if await Files.read_text(file) is some(text) and json.try_decode<Job>(text) is some(job) {
    start(Replacement.from_file(job))
  } else {
    toasts.show("That file isn't a job from this page, so nothing has changed.", kind: :error)
  }
}

fn save() {
  menus.close_popover()
  Files.download(File([json.encode(workshop.job)], "cutting-job.json"))
}
