// Starting a job afresh, and keeping one in a file.
import browser
import icons { Icon }
import json
import uploads
import widgets/dialog
import widgets/menus
import widgets/toasts
import ./board { Board }
import ./example
import ./job { Job }
import ./workshop

pub view JobMenu() {
  <menus.Popover class="ghost" popup_label="Job" popup_class="job-menu">
    view label() { "Job"<Icon name={icons.chevron_down}/> }
    <button class="ghost" on.click={start(empty_job(), "Started a new job.")}>
      <Icon name={icons.file_plus}/>"New job"
    </button>
    <button class="ghost" on.click={start(example.cockpit_table(), "Opened the example.")}>
      <Icon name={icons.sailboat}/>"The cockpit table example"
    </button>
    <uploads.FileButton
      class="ghost"
      accept=".json,application/json"
      multiple={false}
      on.files={for file in value { open(file) }}
    >
      <Icon name={icons.folder_open}/>"Open a file"
    </uploads.FileButton>
    <button class="ghost" on.click={save()}><Icon name={icons.download}/>"Save to a file"</button>
  </menus.Popover>
}

// It's still the same shop, with the same saw.
fn empty_job() -> Job {
  Job { boards: [Board { id: 1, length: 1800, width: 200 }], shop: workshop.job.shop }
}

action start(job: Job, news: Str) {
  queue if running

  menus.close_popover()
  has_work = workshop.job != empty_job() and workshop.job != example.cockpit_table()
  if has_work {
    is_agreed = await dialog.confirm(
      "Replace this job?",
      detail: "Undo can't bring it back after the page is closed or reloaded, so save it to a file first if you'll want it again.",
      accept: "Replace it",
      decline: "Keep it",
      is_destructive: true,
    )
    if not is_agreed { return }
  }

  workshop.replace_job(job)
  toasts.show("{news} Undo brings back the one before.")
}

action open(file: File) {
  queue if running

  if await Files.read_text(file) is some(text) and json.try_decode<Job>(text) is some(job) {
    start(job, "Opened the file.")
  } else {
    toasts.show("That file isn't a job from this page, so nothing has changed.", kind: :error)
  }
}

fn save() {
  menus.close_popover()
  Files.download(File([json.encode(workshop.job)], "cutting-job.json"))
}
