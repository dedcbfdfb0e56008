// The sets of boards that a job might do without, which the search tries to leave unopened.
import ./board { Board }
import ./geometry { CubicMm, SquareMm }
import ./job { Job }
import ./survey { Survey }

// `boards` are positions in the job's list, and `wood` is their split-free wood. The other boards
// can't give more than `most_in_parts`.
pub data Sparing { boards: List<Size>, wood: CubicMm, most_in_parts: SquareMm }

// Returns every way to spare a board or more, from the least wood to the most. Of boards that are
// just alike, the last are the ones that are spared.
pub fn sparings_of(job: Job, surveys: [Survey]) -> List<Sparing> {
  positions: List<Size> = List.filled_by(job.boards.size, index => index)
  var sets: List<List<Size>> = [[]]
  for _, index in reverse positions {
    board = job.boards[index]
    twin = positions.first_where(it => it > index and are_alike(job.boards[it], board))
    sets.append(
      sets
        .filter(set => if twin is some(it) { set.has(it) } else { true })
        .map(set => set + [index])
    )
  }

  homes = job.parts.map(part => positions.filter(index => surveys[index].could_give(part)))
  all_area = surveys.sum(survey => survey.split_free)
  sparings = sets[1..].map(boards => {
    wood = boards.sum(index => surveys[index].split_free_volume())
    area = boards.sum(index => surveys[index].split_free)
    var wanted = SquareMm(0)
    for i, part in job.parts {
      if homes[i].any(index => not boards.has(index)) { wanted += part.area() * part.quantity }
    }

    Sparing { boards, wood, most_in_parts: min(wanted, all_area - area) }
  })

  sparings.sorted_by(it => it.wood)
}

fn are_alike(a: Board, b: Board) -> Bool {
  a.rect() == b.rect()
    and a.thickness == b.thickness
    and a.top == b.top
    and a.underside == b.underside
}

pub fn Sparing.includes(self, other: Sparing) -> Bool {
  other.boards.all(index => @boards.has(index))
}
