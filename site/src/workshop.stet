// The job and the plan that's chosen for it, which are saved in the browser, and the board that's
// being looked at.
import format { Flat }
import json { Json }
import router
import storage
import extra/undo
import ./board { Board, BoardLength, BoardWidth, Thickness }
import ./brush { Stroke }
import ./example
import ./geometry { Direction }
import ./job { Job, Part, Shop }

// None stands for whichever plan is better.
data Preference { first: Direction? = none }
Preference is Json

// These are saved as one, so that neither a crash nor full storage can give a choice to another
// job. An earlier version of the page saved just the job's fields.
data Work { job: Flat<Job>, preference: Preference? = none }
Work is Json { is_saved = true }

// Earlier versions of the page kept these here. Each is used until it's saved in the new place.
live earlier_store = storage.slot("job", example.cockpit_table())
live earlier_preference = storage.slot("preference", Preference {})

// `:unsent` outlasts a browser that's killed. Undo would erase another tab's work, so a change to
// the job from there clears the history.
live store = storage.slot(
  "job",
  Work { job: Flat(@earlier_store.value) },
  area: :unsent,
  on.outside_change: if some(@job) != @last_own_job { @history.clear() },
)

// What Undo goes back to. `serial` goes up when a job is replaced, and not when it's edited.
data Version { serial: Int, job: Job, preference: Preference }

var history = undo.History<Version>.new(max_steps: 100)
var serial = 0
var last_own_job: Job? = none
var chosen_id = 0

pub live job: Job = @store.value.job.value

live preference = @store.value.preference else @earlier_preference.value
pub live chosen_first = @preference.first

pub fn choose_first(first: Direction?) { @store.change(it => it.preference = Preference { first }) }

pub live is_unreadable =
  @store.is_unreadable or (@store.found is none and @earlier_store.is_unreadable)

pub live is_unsaved = @store.has_failed

task guard_unsaved_work {
  run while @is_unsaved

  await router.ask_before_leaving("The job hasn't been saved. Leave anyway?")
}

// If the chosen board has gone, the first takes its place.
pub live board_index = @job.boards.find_where(board => board.id == @chosen_id) else 0
pub live board: Board = @job.boards[@board_index]

pub fn choose_board(id: Int) { @chosen_id = id }

pub live can_undo = @history.can_undo()
pub live can_redo = @history.can_redo()

fn current_version() -> Version {
  Version { serial: @serial, job: @job, preference: @preference }
}

fn record(before: Version) {
  @history.record(before)
  @last_own_job = @job
}

// Makes a change as one step that can be undone.
fn change<R: Owned>(make_change: pure fn(edit Job) -> R) -> R {
  before = current_version()
  outcome = @store.change(it => make_change(edit it.job.value))
  if @job != before.job { record(before) }
  outcome
}

pub fn undo_change() {
  var earlier = current_version()
  if @history.undo(edit earlier) { travel_to(earlier) }
}

pub fn redo_change() {
  var later = current_version()
  if @history.redo(edit later) { travel_to(later) }
}

// Shows the board that's affected, if there is one, so that no paint comes or goes unseen.
fn travel_to(version: Version) {
  if version.job.boards.first_where(it => not @job.boards.has(it)) is some(changed) {
    @chosen_id = changed.id
  }

  // Undoing an edit keeps the choice, as making one does. A job that comes back brings its own.
  kept = if version.serial == @serial { @preference } else { version.preference }
  @store.set(Work { job: Flat(version.job), preference: kept })
  (@serial, @last_own_job) = (version.serial, version.job)
}

fn change_board(make_change: pure fn(edit Board)) {
  id = @board.id
  change(it => if edit it.boards.first_where(each => each.id == id) is some(found) {
    make_change(edit found)
  })
}

pub fn paint(stroke: Stroke) { change_board(it => stroke.apply(edit it)) }

pub fn set_board_length(length: BoardLength) { change_board(it => it.length = length) }

pub fn set_board_width(width: BoardWidth) { change_board(it => it.width = width) }

pub fn set_board_thickness(thickness: Thickness) { change_board(it => it.thickness = thickness) }

// Boards are often bought alike, so a new one has the size of the one that's showing.
pub fn add_board() {
  (length, width, thickness) = (@board.length, @board.width, @board.thickness)
  if change(it => it.add_board(length, width, thickness)) is some(id) { @chosen_id = id }
}

pub fn remove_board() {
  id = @board.id
  change(it => it.remove_board(id))
}

pub fn add_part() -> Int? { change(it => it.add_part()) }

pub fn remove_part(id: Int) { change(it => it.parts.retain(part => part.id != id)) }

pub fn change_part(id: Int, make_change: pure fn(edit Part)) {
  change(it => if edit it.parts.first_where(part => part.id == id) is some(found) {
    make_change(edit found)
  })
}

pub fn change_shop(make_change: pure fn(edit Shop)) { change(it => make_change(edit it.shop)) }

// This is a step for Undo even if the other job is just like this one.
pub fn replace_job(other: Job) {
  before = current_version()
  @store.set(Work { job: Flat(other), preference: Preference {} })
  @serial += 1
  record(before)
  @chosen_id = other.boards[0].id
}
