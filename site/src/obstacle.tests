import ./helpers { with_flaw }
import ./board { Board }

test "each part is told the first thing that's in its way" {
  split = with_flaw(Board { id: 1, length: 1000, width: 50 }, :top, :split, 900, 20)
  boards = [with_flaw(split, :top, :knot, 400, 20), Board { id: 2, length: 200, width: 200 }]
  rail = Part { id: 1, name: "Rail", length: 900, width: 50 }
  parts = [
    rail,
    Part { ..rail, id: 2, seen: :both_faces },
    Part { ..rail, id: 3, length: 901 },
    Part { ..rail, id: 4, width: 51 },
  ]
  expect obstacles_of(Job { boards, parts }).values()
    == [:other_parts, :blemishes, :splits, :too_large]
}
