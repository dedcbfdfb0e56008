import ./helpers { clean_boards, with_flaw }
import ./job { Part }

fn sparings(job: Job) -> List<(List<Size>, CubicMm, SquareMm)> {
  sparings_of(job, job.boards.map(board => Survey.of(board, job.shop.allowances)))
    .map(it => (it.boards.sorted(), it.wood, it.most_in_parts))
}

test "the other boards can't give more than their wood, or a part that fits none of them" {
  split = with_flaw(
    Board { id: 1, length: 1000, width: 100 },
    :top,
    :split,
    0,
    0,
    length: 800,
    width: 100,
  )
  parts = [
    Part { id: 1, name: "Rail", length: 400, width: 50 },
    Part { id: 2, name: "Cleat", length: 100, width: 50, quantity: 3 },
  ]

  expect sparings(Job {
    boards: [split, Board { id: 2, length: 500, width: 60, thickness: 10 }],
    parts,
  }) == [([1], 300_000, 15_000), ([0], 500_000, 30_000), ([0, 1], 800_000, 0)]
}

test "boards that are just alike aren't tried in each other's places" {
  boards = clean_boards(List.filled(3, (1000, 100)))
  expect sparings(Job { boards }).map(it => it.0) == [[2], [1, 2], [0, 1, 2]]
}

test "boards that differ only in thickness aren't alike" {
  boards = [50, 25].map(thickness => Board { id: thickness, length: 1000, width: 100, thickness })
  expect sparings(Job { boards }).map(it => it.0) == [[1], [0], [0, 1]]
}
