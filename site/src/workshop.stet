// The job, which is saved in the browser, and the board that's being looked at.
import storage
import ./board { Board }
import ./example

live store = storage.slot("job", example.cockpit_table())

var chosen_id = 0

pub live job = @store.value

// If the chosen board has gone, the first takes its place.
pub live board_index = @job.boards.find_where(board => board.id == @chosen_id) else 0
pub live board: Board = @job.boards[@board_index]

pub fn choose_board(id: Int) { @chosen_id = id }
