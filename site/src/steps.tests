import json
import ./helpers { JobSketch, cut_at, finishes_as, job_of, plans_for, with_flaw }
import ./board { Board }
import ./example
import ./geometry { Mm, Span }
import ./job { Allowances, Job, Shop }
import ./layout { Placement }
import ./sawing { Sawing }

test "each step is measured on the piece in hand, and names what falls from it" {
  board = Board { id: 4, length: 1000, width: 100 }
  var sawing = Sawing(board.rect(), 3)
  sawing.cut(cut_at(board.rect(), :rip, 40))
  sawing.cut(cut_at(Rect.at(0, 43, 1000, 57), :rip, 42))
  sawing.cut(cut_at(Rect.at(0, 45, 1000, 55), :crosscut, 97))
  sawing.cut(cut_at(Rect.at(100, 45, 900, 55), :crosscut, 500))
  sawing.cut(cut_at(Rect.at(100, 45, 400, 55), :rip, 99))
  part = Part { id: 1, name: "Rail", length: 400, width: 54 }
  layout = Layout(board, Shop {}, sawing, [
    Placement { rect: Rect.at(100, 45, 400, 54), part, show_face: :top },
  ])

  expect steps_of(layout, [part])
      .map(step => "{step.number}. {step.in_hand}: {step.instruction} = {step.gives}")
    == [
      "1. Board 4, 1000 × 100: Rip 40 mm from the far edge = Leftover + Piece A",
      "2. Piece A, 1000 × 57: Shave 2 mm off the far edge = Piece B",
      "3. Piece B, 1000 × 55: Crosscut 97 mm from the left end = Waste + Piece C",
      "4. Piece C, 900 × 55: Crosscut 400 mm from the left end = Piece D + Leftover",
      "5. Piece D, 400 × 55: Rip 54 mm from the far edge = Rail (top shows)",
    ]
}

expect [0, 25, 26, 27, 701, 702].map(letters) == ["A", "Z", "AA", "AB", "ZZ", "AAA"]

// A piece of the real board, what the steps called it when it fell, and where that was.
data Fallen { name: Text, wood: Rect, place: Text = "" }

fn on_tape(measure: Mm) -> Text {
  (whole, tenths) = (measure.units / 10, measure.units % 10)
  if tenths == 0 { "{whole}" } else { "{whole}.{tenths}" }
}

// Makes one cut as its words say, and returns the wood on each side of the blade, in order.
fn saw_as_told(wood: Rect, instruction: Str, kerf: Mm) -> List<Rect> {
  (verb, some(rest)) = instruction.cut(' ') else panic("no verb")
  (number, some(edge)) = rest.cut(' ') else panic("no distance")
  distance = Mm.read(number) else panic("no distance")
  (is_rip, mark, blade) = match "{verb} {edge}" {
    "Rip mm from the far edge" => (true, distance, kerf)
    "Crosscut mm from the left end" => (false, distance, kerf)
    "Shave mm off the far edge" => (true, Mm(0), distance)
    "Shave mm off the left end" => (false, Mm(0), distance)
    else => panic("the joiner doesn't understand {instruction}")
  }

  side = if is_rip { wood.across } else { wood.along }
  expect distance > 0 and blade <= kerf and side.from + mark < side.to
  var halves = List<Rect>()
  for (from, to) in [(side.from, side.from + mark), (side.from + mark + blade, side.to)] {
    if from >= to { continue }
    span = Span { from, to }
    halves.push(if is_rip { Rect { ..wood, across: span } } else { Rect { ..wood, along: span } })
  }

  halves
}

fn side_of_blade(wood: Rect, half: Rect) -> Str {
  if half.along.to < wood.along.to { return "left of" }
  if half.along.from > wood.along.from { return "right of" }
  if half.across.to < wood.across.to { "on the far side of" } else { "on the near side of" }
}

// A joiner who has the board, his saw and the steps' words, but no drawing. He chalks each piece
// that's given a letter, and returns all the others.
fn follow(board: Board, kerf: Mm, steps: [Step]) -> List<Fallen> {
  var bench = Map<Text, Rect>(), chalked = Set<Text>(), pile = List<Fallen>()
  bench["Board {board.id}"] = Rect.at(0, 0, Mm(board.length), Mm(board.width))
  for i, step in steps {
    (name, _) = step.in_hand.cut(',')
    wood = bench.swap_remove(name) else panic("there's no {name} on the bench")
    expect step.number == i + 1
      and step.in_hand == "{name}, {on_tape(wood.length())} × {on_tape(wood.width())}"
    (halves, names) =
      (saw_as_told(wood, step.instruction, kerf), step.gives.split_text(" + ").list())
    expect names.size == halves.size
    for side, called in names {
      if called.starts_with("Piece ") {
        expect not chalked.has(called)
        chalked.add(called)
        bench[called] = halves[side]
      } else {
        place = "{side_of_blade(wood, halves[side])} cut {step.number}"
        pile.push(Fallen { name: called, wood: halves[side], place })
      }
    }
  }

  expect bench.size == 0
  pile
}

fn could_mean(words: Str, part: Part) -> Bool {
  (name, details) = words.cut_text(", ")
  faces = match part.seen {
    :both_faces => "both faces"
    :one_face => "one face"
    :neither => "neither"
  }

  is_named = (not name.is_blank() and name.trim().equals_no_case_ascii(part.name.trim()))
    or name == "the part “{part.name}”"
  thickness = if part.thickness is some(it) { " × {it}" } else { "" }
  is_named
    and (details is none
      or details == some("{part.length} × {part.width}{thickness}, {faces} seen"))
}

// A part's name, and the face that's said to show.
fn name_and_face(words: Str) -> (Text, Face?) {
  if words.strip_suffix(" (top shows)") is some(name) { return (name, :top) }
  if words.strip_suffix(" (underside shows)") is some(name) { return (name, :underside) }
  (words, none)
}

// The wood has to do for every part that the words could be taken to mean, and either way up
// unless they say which. Returns one of those parts.
fn take_part(job: Job, board: Board, fallen: Fallen) -> Part {
  (name, said) = name_and_face(fallen.name)
  meant = job.parts.filter(part => could_mean(name, part))
  for part in meant {
    expect (said is not none) == (part.seen is :one_face)
    for face in Face.all {
      expect finishes_as(board, fallen.wood, part, said else face, job.shop.allowances)
    }
  }

  meant.first() else panic("no part is called {name}")
}

// The pieces that the last words at the saw tell the joiner to turn over.
fn turned_as_told(pile: [Fallen], told: [Text]) -> Set<Rect> {
  var turned = Set<Rect>()
  for words in told {
    (name, which) = if words.ends_with(")") { words.cut_last('(') } else { (words[..], none) }
    called = pile.filter(it => name_and_face(it.name).0.trim().equals_no_case_ascii(name.trim()))
    (count, places) = (which?.strip_suffix(")") else "").cut_text(": ")
    meant =
      called.filter(it => places is none or (places else "").split_text(", ").list().has(it.place))
    expect count
      == if called.size == 1 {
        ""
      } else if places is none {
        "all {called.size}"
      } else {
        "{meant.size} of {called.size}"
      }

    for it in meant { turned.add(it.wood) }
  }

  turned
}

// Two rows of the list that have the same kind ask for the very same thing.
fn kind_of(part: Part) -> Part {
  Part { ..part, id: 0, quantity: 1, name: part.name.trim().lower_ascii() }
}

// Saws both of a job's plans by their words, with the blade that the job names unless another is
// given, and looks over all that falls.
fn saw_by_words(job: Job, effort: Int, blade: Mm? = none) {
  for plan in plans_for(job, effort: effort) {
    var made = List<Part>()
    for layout in plan.layouts {
      (board, steps) = (layout.board, steps_of(layout, job.parts))
      if steps.is_empty() {
        words = why_uncut(layout, job.parts)
        expect words.contains("is one part") == (layout.pieces[0].use is :part(_, _))
        if not words.contains("is one part") { continue }
        name = words.cut_text("You get ").1?.strip_suffix(".") else panic("which part is it?")
        made.push(take_part(job, board, Fallen { name, wood: board.rect() }))
        continue
      }

      var kept = Set<Rect>()
      pile = follow(board, blade else job.shop.kerf, steps)
      turned = turned_as_told(pile, parts_to_turn(layout, job.parts))
      for fallen in pile {
        expect turned.has(fallen.wood) == (name_and_face(fallen.name).1 == some(:underside))
        if fallen.name == "Leftover" { kept.add(fallen.wood) }
        if fallen.name is "Leftover" | "Waste" { continue }
        part = take_part(job, board, fallen)
        marked = layout.pieces.first_where(it => it.rect == fallen.wood)?.use
        expect marked is some(:part(it, _)) and kind_of(it) == kind_of(part)
        made.push(part)
      }

      expect kept == Set.of(layout.pieces.filter(it => it.use is :leftover(_)).map(it => it.rect))
    }

    for part in job.parts {
      alike = job.parts.filter(it => kind_of(it) == kind_of(part))
      expect made.count(it => alike.has(it)) == alike.sum(it => plan.cut_of(it))
    }
  }
}

test "any job's words alone give its parts, each with a good face showing" (sketch: JobSketch) {
  saw_by_words(job_of(sketch), 2000)
}

type Blade = Mm where 1 <= it <= 10

test "with any blade that a job is given, each part falls at its size and in its marked place" (
  sketch: JobSketch,
  blade: Blade,
) {
  (head, rest) = json.encode(job_of(sketch)).cut_text(`"kerf":`)
  tail = rest?.cut(',').1 else panic("the file has no kerf")
  saw_by_words(json.decode<Job>("{head}\"kerf\":{on_tape(blade)},{tail}"), 2000, blade: blade)
}

// A file can give a part a name that the page's field wouldn't take.
const awkward_names: List<Text> = [
  "Rail",
  "rail",
  "Waste",
  " Waste",
  "Piece A",
  "",
  "Rail (top shows)",
  "Rail (underside shows)",
]

test "the words give any job's parts, however they're named" (sketch: JobSketch, picks: [u8; 3]) {
  job = job_of(sketch)
  parts = List.filled_by(3, i => Part {
    ..job.parts[i],
    name: awkward_names[Int(picks[i]) % awkward_names.size],
  })

  saw_by_words(Job { ..job, parts }, 2000)
}

test "the example's words alone give its parts, with or without allowances" {
  allowances = each(Allowances {}, Allowances { end: 10, edge: 2 })
  saw_by_words(Job { ..example.cockpit_table(), shop: Shop { allowances } }, 100_000)
}

test "the words still tell the pieces apart when their letters go past Z and ZZ" {
  board = with_flaw(Board { id: 7, length: 2000, width: 200 }, :top, :knot, 500, 50, length: 900)
  parts = List.filled_by(9, id => Part {
    id,
    name: "Plug {id}",
    length: 12 + id,
    width: 10 + id % 3,
    quantity: 99,
  })

  job = Job { boards: [board], parts }
  expect plans_for(job, effort: 0)
    .all(plan => PieceNames(plan.layouts[0], job.parts).by_rect.values().has("Piece AAA"))
  saw_by_words(job, 0)
}

// Both halves of the first cut are 400 × 60, so only their names say which to cut again.
test "a part can't be taken for a piece to cut, a leftover or waste, whatever it's called" {
  name = each("Piece A", "piece a", "Board 1", "Leftover", "Waste")
  parts = [
    Part { id: 1, name, length: 400, width: 60 },
    Part { id: 2, name: "Rail", length: 400, width: 30 },
  ]
  job = Job { boards: [Board { id: 1, length: 803, width: 60 }], parts }
  expect steps_of(plans_for(job)[1].layouts[0], job.parts)[0].gives
    == "the part “{name}” (top shows) + Piece A"
  saw_by_words(job, 2000)
}

test "a board that's one whole part has no steps, but its words still say which face shows" {
  board = with_flaw(
    Board { id: 1, length: 400, width: 60 },
    each(Face.top, Face.underside),
    :knot,
    200,
    30,
  )
  job = Job { boards: [board], parts: [Part { id: 1, name: "Rail", length: 400, width: 60 }] }
  expect plans_for(job).map(plan => (plan.parts_cut(), plan.cut_count())) == [(1, 0), (1, 0)]
  saw_by_words(job, 2000)
}

test "parts that differ only in thickness are told apart" {
  leg = Part { id: 1, name: "Leg", length: 400, width: 60, thickness: 32 }
  saw_by_words(
    Job {
      boards: [19, 32].map(thickness => Board { id: thickness, length: 500, width: 60, thickness }),
      parts: [leg, Part { ..leg, id: 2, thickness: 19 }],
    },
    2000,
  )
}

test "if only some parts of one name have to be turned over, the last words say which" {
  var board = with_flaw(Board { id: 1, length: 1206, width: 60 }, :underside, :knot, 600, 20)
  for x in [200, 1000] { board = with_flaw(board, :top, :knot, x, 20) }
  job = Job {
    boards: [board],
    parts: [Part { id: 1, name: "Apron", length: 400, width: 60, quantity: 3 }],
  }

  expect parts_to_turn(plans_for(job)[0].layouts[0], job.parts)
    == ["Apron (2 of 3: left of cut 1, right of cut 2)"]
  saw_by_words(job, 2000)
}
