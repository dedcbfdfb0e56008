// The job, which is saved in the browser, and the board that's being looked at.
import router
import storage
import extra/undo
import ./board { Board, BoardLength, BoardWidth }
import ./brush { Stroke }
import ./example
import ./job { Job, Part, Shop }

// Earlier versions of the page kept the job here. It's used until the first change is saved.
live earlier_store = storage.slot("job", example.cockpit_table())

// `:unsent` outlasts a browser that's killed. Undo would erase another tab's work, so a change from
// there clears the history.
live store =
  storage.slot("job", @earlier_store.value, area: :unsent, on.outside_change: @history.clear())

var history = undo.History<Job>.new(max_steps: 100)
var chosen_id = 0

pub live job = @store.value

pub live is_unreadable =
  @store.is_unreadable or (@store.found is none and @earlier_store.is_unreadable)

pub live is_unsaved = @store.has_failed

task guard_unsaved_work {
  run while @is_unsaved

  await router.ask_before_leaving("The job hasn't been saved. Leave anyway?")
}

// If the chosen board has gone, the first takes its place.
pub live board_index = @job.boards.find_where(board => board.id == @chosen_id) else 0
pub live board: Board = @job.boards[@board_index]

pub fn choose_board(id: Int) { @chosen_id = id }

pub live can_undo = @history.can_undo()
pub live can_redo = @history.can_redo()

// Makes a change as one step that can be undone.
fn change<R: Owned>(make_change: pure fn(edit Job) -> R) -> R {
  before = @job
  outcome = @store.change(make_change)
  if @job != before { @history.record(before) }
  outcome
}

pub fn undo_change() {
  var earlier = copy @job
  if @history.undo(edit earlier) { travel_to(earlier) }
}

pub fn redo_change() {
  var later = copy @job
  if @history.redo(edit later) { travel_to(later) }
}

// Shows the board that's affected, if there is one, so that no paint comes or goes unseen.
fn travel_to(version: Job) {
  if version.boards.first_where(it => not @job.boards.has(it)) is some(changed) {
    @chosen_id = changed.id
  }

  @store.set(version)
}

fn change_board(make_change: pure fn(edit Board)) {
  id = @board.id
  change(it => if edit it.boards.first_where(each => each.id == id) is some(found) {
    make_change(edit found)
  })
}

pub fn paint(stroke: Stroke) { change_board(it => stroke.apply(edit it)) }

pub fn set_board_length(length: BoardLength) { change_board(it => it.length = length) }

pub fn set_board_width(width: BoardWidth) { change_board(it => it.width = width) }

// Boards are often bought alike, so a new one has the size of the one that's showing.
pub fn add_board() {
  (length, width) = (@board.length, @board.width)
  if change(it => it.add_board(length, width)) is some(id) { @chosen_id = id }
}

pub fn remove_board() {
  id = @board.id
  change(it => it.remove_board(id))
}

pub fn add_part() -> Int? { change(it => it.add_part()) }

pub fn remove_part(id: Int) { change(it => it.parts.retain(part => part.id != id)) }

pub fn change_part(id: Int, make_change: pure fn(edit Part)) {
  change(it => if edit it.parts.first_where(part => part.id == id) is some(found) {
    make_change(edit found)
  })
}

pub fn change_shop(make_change: pure fn(edit Shop)) { change(it => make_change(edit it.shop)) }

pub fn replace_job(other: Job) {
  change(it => it = other)
  @chosen_id = other.boards[0].id
}
