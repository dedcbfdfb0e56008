// The sets of boards that a job might do without, which the search tries to leave unopened.
import ./board { Board }
import ./geometry { SquareMm }
import ./job { Job }
import ./survey { Survey }

// `boards` are positions in the job's list, and `wood` is their split-free wood. The other boards
// can't give more than `most_in_parts`.
pub data Sparing { boards: List<Size>, wood: SquareMm, most_in_parts: SquareMm }

// Returns every way to spare a board or more, from the least wood to the most. Of boards that are
// just alike, the last are the ones that are spared.
pub fn sparings_of(job: Job, surveys: [Survey]) -> List<Sparing> {
  var sets: List<List<Size>> = [[]]
  for index in reverse 0..job.boards.size {
    board = job.boards[index]
    twins = job.boards[index + 1..].find_where(it => Board { ..it, id: board.id } == board)
    twin = twins.map(offset => index + 1 + offset)
    sets.append(
      sets
        .filter(set => if twin is some(it) { set.has(it) } else { true })
        .map(set => set + [index])
    )
  }

  homes = job.parts.map(part => positions(surveys).filter(index => surveys[index].could_give(part)))
  all_wood = surveys.sum(survey => survey.split_free)
  sparings = sets[1..].map(boards => {
    wood = boards.sum(index => surveys[index].split_free)
    var wanted = SquareMm(0)
    for i, part in job.parts {
      if homes[i].any(index => not boards.has(index)) { wanted += part.area() * part.quantity }
    }

    Sparing { boards, wood, most_in_parts: min(wanted, all_wood - wood) }
  })

  sparings.sorted_by(it => it.wood)
}

fn positions(surveys: [Survey]) -> List<Size> { List.filled_by(surveys.size, index => index) }

pub fn Sparing.includes(self, other: Sparing) -> Bool {
  other.boards.all(index => @boards.has(index))
}
