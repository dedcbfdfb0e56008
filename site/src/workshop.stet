// The job that's being worked on, the board that's shown, and the edits to the job, with Undo.
import extra/undo
import ./board { Board, BoardLength, BoardWidth, Thickness }
import ./brush { Stroke }
import ./job { Job, Part, Shop }
import ./saved_work { PlanChoice, saved_work }

live saved = saved_work(on.outside_change: forget_history_if_outdated())

pub live job = @saved.job
pub live plan_choice = @saved.plan_choice
pub live is_unreadable = @saved.is_unreadable
pub live is_unsaved = @saved.is_unsaved

// This isn't a step for Undo.
pub fn choose_plan(choice: PlanChoice) { @saved.choose_plan(choice) }

var shown_board_id = 0

// If the shown board has gone, the first takes its place.
pub live board: Board = @job.boards[@job.boards.find_where(it => it.id == @shown_board_id) else 0]

pub fn show_board(id: Int) { @shown_board_id = id }

// What Undo goes back to. `serial` goes up when a job is replaced, and not when it's edited.
data Version { serial: Int, job: Job, plan_choice: PlanChoice }

var history = undo.History<Version>.new(max_steps: 100)
var serial = 0

// The job as this tab's latest step, Undo or Redo left it. The page isn't told what another tab has
// changed, so this is how it tells a change to the job from a mere choice of plan.
var last_own_job: Job? = none

// Undo would erase another tab's change to the job, but not its choice of plan.
fn forget_history_if_outdated() {
  if some(@job) != @last_own_job { @history.clear() }
}

pub live can_undo = @history.can_undo()
pub live can_redo = @history.can_redo()

fn current_version() -> Version {
  Version { serial: @serial, job: @job, plan_choice: @plan_choice }
}

fn record(before: Version) {
  @history.record(before)
  @last_own_job = @job
}

pub fn undo_change() {
  var earlier = current_version()
  if @history.undo(edit earlier) { travel_to(earlier) }
}

pub fn redo_change() {
  var later = current_version()
  if @history.redo(edit later) { travel_to(later) }
}

// Shows the board that's affected, if there is one, so that no paint comes or goes unseen.
fn travel_to(version: Version) {
  if version.job.boards.first_where(it => not @job.boards.has(it)) is some(changed) {
    show_board(changed.id)
  }

  // Undoing an edit keeps the choice, as making one does. A job that comes back brings its own.
  kept = if version.serial == @serial { @plan_choice } else { version.plan_choice }
  @saved.set(version.job, kept)
  (@serial, @last_own_job) = (version.serial, version.job)
}

// This is a step for Undo even if the other job is just like this one.
pub fn replace_job(other: Job) {
  before = current_version()
  @saved.set(other, PlanChoice {})
  @serial += 1
  record(before)
  show_board(other.boards[0].id)
}

// Makes a change as one step that can be undone. All of the edits below go through this.
fn change<R: Owned>(make_change: pure fn(edit Job) -> R) -> R {
  before = current_version()
  outcome = @saved.change_job(make_change)
  if @job != before.job { record(before) }
  outcome
}

fn change_board(make_change: pure fn(edit Board)) {
  id = @board.id
  change(it => if edit it.boards.first_where(each => each.id == id) is some(found) {
    make_change(edit found)
  })
}

pub fn paint(stroke: Stroke) { change_board(it => stroke.apply(edit it)) }

pub fn set_board_length(length: BoardLength) { change_board(it => it.length = length) }

pub fn set_board_width(width: BoardWidth) { change_board(it => it.width = width) }

pub fn set_board_thickness(thickness: Thickness) { change_board(it => it.thickness = thickness) }

// Boards are often bought alike, so a new one has the size of the one that's showing.
pub fn add_board() {
  (length, width, thickness) = (@board.length, @board.width, @board.thickness)
  if change(it => it.add_board(length, width, thickness)) is some(id) { show_board(id) }
}

pub fn remove_board() {
  id = @board.id
  change(it => it.remove_board(id))
}

pub fn add_part() -> Int? { change(it => it.add_part()) }

pub fn remove_part(id: Int) { change(it => it.parts.retain(part => part.id != id)) }

pub fn change_part(id: Int, make_change: pure fn(edit Part)) {
  change(it => if edit it.parts.first_where(part => part.id == id) is some(found) {
    make_change(edit found)
  })
}

pub fn change_shop(make_change: pure fn(edit Shop)) { change(it => make_change(edit it.shop)) }
