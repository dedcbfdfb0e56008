import random
import test_tabs { BrowserTab, TabStorageArea, css, open_tab, wait }
import ./helpers { clean_boards, with_flaw }
import ./board { Board }
import ./example
import ./job { Allowances, Part, Shop }
import ./visiting {
  blank_job, change_in_another_tab, enter, messages, open_file, open_job, pick, plain_rail_job,
  rail_job, rough_fields, saved_job, shown_plan, small_job, wait_for_plan,
}

with test_tabs

const from_leftovers = "New job from the leftovers"

test "a new job has one clean board, and Undo brings the last one back" {
  tab = open_job(small_job())
  pick(tab, "New job")
  tab.click("Replace it")
  expect saved_job(tab) == blank_job()
  tab.click("Undo")
  expect saved_job(tab) == small_job()
}

test "a job that's saved to a file opens as it was" {
  tab = open_job(small_job())
  pick(tab, "Save to a file")
  pick(tab, "The cockpit table example")
  tab.click("Replace it")
  expect saved_job(tab) == example.cockpit_table()
  open_file(tab, tab.downloads()[0].text())
  expect saved_job(tab) == small_job()
}

test "a kerf's tenth outlasts a reload and a file" {
  tab = open_job(rail_job())
  enter(tab, "Saw kerf", "2.4")
  tab.reload()

  // The page keeps scrolling back to the field until the plan has made it long enough to.
  wait_for_plan()
  expect tab.value("Saw kerf") == "2.4"
  pick(tab, "Save to a file")
  enter(tab, "Saw kerf", "5")
  open_file(tab, tab.downloads()[0].text())
  tab.click("Replace it")
  expect tab.value("Saw kerf") == "2.4"
}

test "Undo takes back each thickness and allowance, and they outlast a reload and a file" {
  set_time_limit(120s)
  tab = open_job(rail_job())
  for (field, before, after) in rough_fields {
    enter(tab, field, after)
    tab.click("Undo")
    expect tab.value(field) == before
    tab.click("Redo")
  }

  tab.reload()
  wait_for_plan()
  for (field, _, after) in rough_fields { expect tab.value(field) == after }
  pick(tab, "Save to a file")
  pick(tab, "New job")
  tab.click("Replace it")
  expect saved_job(tab).shop.allowances == Allowances { end: 50, edge: 10, face: 3, split: 200 }
  expect tab.value("Board thickness") == "25"
  pick(tab, "The cockpit table example")
  tab.click("Replace it")
  expect saved_job(tab).shop.allowances == Allowances {}
  open_file(tab, tab.downloads()[0].text())
  for (field, _, after) in rough_fields { expect tab.value(field) == after }
}

test "a file that isn't a sound job changes nothing" {
  board = `{"id": 1, "length": 500, "width": 50}`
  tab = open_job(small_job())
  too_fine = "\{\"boards\": [{board}], \"shop\": \{\"kerf\": 3.25}}"
  open_file(tab, each("a letter", `{"boards": []}`, "\{\"boards\": [{board}, {board}]}", too_fine))
  expect tab.is_visible("That file isn't a job from this page, so nothing has changed.")
  expect saved_job(tab) == small_job()
}

test "one click on the example and a reload don't cost the joiner his job" {
  tab = open_job(small_job())
  pick(tab, "The cockpit table example")
  tab.reload()
  expect saved_job(tab) == small_job()
}

test "no kind of work is replaced in any way until the joiner agrees" {
  set_time_limit(120s)
  blank = blank_job()
  job = each(
    Job { ..blank, parts: small_job().parts },
    Job { boards: [with_flaw(blank.boards[0], :underside, :knot, 0, 0)] },
    Job { ..example.cockpit_table(), parts: [] },
  )
  tab = open_job(job)
  match each("New job", from_leftovers, "The cockpit table example", "a file") {
    "a file" => open_file(tab, json.encode(small_job()))
    item => pick(tab, item)
  }

  expect saved_job(tab) == job
  tab.click("Keep it")
  expect saved_job(tab) == job and tab.is_focused("Job")
}

// Crosscutting first is better, and leaves 597 × 100 and 400 × 37. Ripping first leaves 1000 × 37
// and 597 × 60.
fn thick_job() -> Job {
  Job {
    boards: [Board { id: 1, length: 1000, width: 100, thickness: 32 }],
    parts: rail_job().parts,
  }
}

fn take_leftovers(tab: BrowserTab) {
  pick(tab, from_leftovers)
  tab.click("Replace it")
  wait_for_plan()
}

fn says_it_took(tab: BrowserTab, count: Str) -> Bool {
  tab.is_visible("Started a new job from the leftovers: {count}. Undo brings back the one before.")
}

test "a job from the leftovers is planned and carried forward like any other" {
  set_time_limit(120s)
  tab = open_job(thick_job())
  take_leftovers(tab)
  expect saved_job(tab) == Job { boards: clean_boards([(597, 100), (400, 37)], thickness: 32) }
  expect says_it_took(tab, "2 pieces taken")
  expect ["length", "width", "thickness"].map(it => tab.value("Board {it}")) == ["597", "100", "32"]
  expect tab.texts(css(".leftovers tbody tr"))
    == ["1 597 100 32 Clear on both faces 1", "2 400 37 32 Clear on both faces 2"]

  tab.click("Add a part")
  enter(tab, "Width of Part 1", "37")
  expect tab.texts(css("#to-fetch")) == ["Fetch board 2"]
  take_leftovers(tab)
  expect saved_job(tab) == Job { boards: clean_boards([(597, 100)], thickness: 32) }
  expect says_it_took(tab, "1 piece taken")
}

test "the chosen plan's leftovers are taken, and Undo brings back the job with that choice" {
  set_time_limit(120s)
  tab = open_job(thick_job())
  tab.click(css(".way.rip"))
  pick(tab, from_leftovers)
  tab.click("Keep it")
  expect saved_job(tab) == thick_job() and shown_plan(tab) == ["Lengthwise first"]
  expect tab.is_disabled("Undo")

  next = Job { boards: clean_boards([(1000, 37), (597, 60)], thickness: 32) }
  take_leftovers(tab)
  expect saved_job(tab) == next
  tab.click("Undo")
  expect saved_job(tab) == thick_job() and shown_plan(tab) == ["Lengthwise first"]
  tab.click("Redo")
  tab.reload()
  wait_for_plan()
  expect saved_job(tab) == next
  expect tab.texts(css(".leftovers tbody tr"))
    == ["1 1000 37 32 Clear on both faces 1", "2 597 60 32 Clear on both faces 2"]
}

test "if the leftovers make just the same job, Undo doesn't take back an earlier edit" {
  tab = open_job(Job { boards: clean_boards([(597, 100)], thickness: 32) })
  enter(tab, "Board length", "500")
  take_leftovers(tab)
  tab.click("Undo")
  expect saved_job(tab) == Job { boards: clean_boards([(500, 100)], thickness: 32) }
  tab.click("Undo")
  expect saved_job(tab) == Job { boards: clean_boards([(597, 100)], thickness: 32) }
}

test "the page counts a piece that's too small, and can't start a job from only those" {
  shop = Shop { shortest_leftover: 50, narrowest_leftover: 10 }
  part = Part { ..rail_job().parts[0], length: 897, width: 82 }
  tab = open_job(Job { ..rail_job(), parts: [part], shop })
  expect tab.texts(css(".leftovers tbody tr"))
    == ["1 897 15 25 Clear on both faces Not taken", "1 100 100 25 Clear on both faces 1"]
  take_leftovers(tab)
  expect saved_job(tab) == Job { boards: [Board { id: 1, length: 100, width: 100 }], shop }
  expect says_it_took(tab, "1 piece taken, 1 not taken")

  tab.click("Undo")
  enter(tab, "Length of Rail", "900")
  expect tab.count(css(".leftovers tbody tr")) == 2
  tab.click("Job")
  expect tab.is_disabled(from_leftovers)
}

test "the 12 largest leftovers are taken, however the rack is sorted" {
  set_time_limit(120s)
  small = clean_boards(List.filled(11, (300, 50)))
  boards = small + [Board { id: 12, length: 1000, width: 100 }]
  tab = open_job(Job { boards, parts: rail_job().parts })
  if each(false, true) {
    tab.click(css(".leftovers th button", text: "Width"))
    expect tab.texts(css(".leftovers tbody td:nth-child(3)"))[0] == "37"
  }

  rack = small.map(it => "{it.id} 300 50 25 Clear on both faces {it.id + 1}")
    + ["12 597 100 25 Clear on both faces 1", "12 400 37 25 Clear on both faces Not taken"]
  expect tab.texts(css(".leftovers tbody tr")).sorted() == rack.sorted()
  take_leftovers(tab)
  expect saved_job(tab).boards
    == [Board { id: 1, length: 597, width: 100 }] + small.map(it => Board { ..it, id: it.id + 1 })
  expect says_it_took(tab, "12 pieces taken, 1 not taken")
}

test "the example's leftovers are taken without asking, since it isn't the joiner's work" {
  set_time_limit(120s)
  tab = open_job(example.cockpit_table())
  pick(tab, from_leftovers)
  expect saved_job(tab).parts.is_empty()
  tab.click("Undo")
  expect saved_job(tab) == example.cockpit_table()
}

test "no leftovers can be taken from a plan that's out of date" {
  tab = open_job(thick_job())
  tab.click("Job")
  expect tab.is_enabled(from_leftovers)
  change_in_another_tab(tab, rail_job())
  expect tab.is_disabled(from_leftovers)
  wait_for_plan()
  expect tab.is_enabled(from_leftovers)
}

test "no leftovers are taken if another tab changes the plan while the page is asking" {
  set_time_limit(120s)
  (tab, other) = (open_job(thick_job()), open_tab("/"))
  pick(tab, from_leftovers)
  match each("another plan", "another job", "a job with no plan yet") {
    "another plan" => other.click(css(".way.rip"))
    "another job" => enter(other, "Board length", "500")
    else => other.click("Add a board")
  }

  changed = saved_job(tab)
  tab.click("Replace it")
  expect tab.is_visible("The plan has changed since you asked, so no leftovers were taken.")
  expect saved_job(tab) == changed and not changed.parts.is_empty()
}

const chalk_notice =
  "Chalk the new numbers on the pieces, as the old job's rack and cutting sheet give them."

fn split_across(board: Board, from: Int) -> Board {
  with_flaw(board, :top, :split, from, 0, length: 600, width: board.width)
}

test "the rack gives each board's new number, and the joiner is told to chalk it" {
  set_time_limit(120s)
  clean = clean_boards(List.filled(3, (2000, 200)))
  boards = [clean[0], split_across(clean[1], 0), split_across(clean[2], 1400)]
  tab = open_job(Job { boards, parts: [Part { ..rail_job().parts[0], length: 1900, width: 200 }] })
  rack: List<Text> = ["2 2000 200 25 Has a split 1", "3 2000 200 25 Has a split 2"]
  expect tab.texts(css(".leftovers tbody tr")) == rack
  tab.click("Cutting sheet")
  expect tab.texts(css(".rack-list tbody tr")) == rack
  tab.click("Close")
  take_leftovers(tab)
  expect tab.is_visible(chalk_notice)
  expect saved_job(tab).boards == [split_across(clean[0], 0), split_across(clean[1], 1400)]
}

// Each board has a thickness of its own, and a few have the same length and width.
fn random_job(seed: Int) -> Job {
  var rng = random.new(seed)
  Job {
    boards: List.filled_by(6 + rng.below(7), i => Board {
      id: i + 1,
      length: 300 + 200 * rng.below(3),
      width: 60 + 15 * rng.below(3),
      thickness: 20 + i,
    }),
    parts: List.filled_by(4, id => Part {
      id,
      name: "Part {id}",
      length: 100 + rng.below(200),
      width: 20 + rng.below(40),
      quantity: 3,
    }),
    shop: Shop { shortest_leftover: 30, narrowest_leftover: 10 },
  }
}

test "a joiner who chalks what the rack says has just the next job's boards, however it's sorted" {
  set_time_limit(120s)
  (seed, column) = each((1, "Board"), (2, "Length"), (3, "Width"), (4, "New number"))
  tab = open_job(random_job(seed))
  if seed % 2 == 0 { tab.click(css(".way.rip")) }
  tab.click(css(".leftovers th button", text: column))
  rack = tab.texts(css(".leftovers tbody tr"))
  tab.click("Cutting sheet")
  expect tab.texts(css(".rack-list tbody tr")).sorted() == rack.sorted()
  tab.click("Close")

  chalked = rack.filter(row => not row.ends_with("Not taken")).map(row => {
    cells = row.words().list()
    "{cells[cells.size - 1]}: {cells[1]} × {cells[2]} × {cells[3]}"
  })

  take_leftovers(tab)
  boards = saved_job(tab).boards.map(it => "{it.id}: {it.length} × {it.width} × {it.thickness}")
  expect chalked.sorted() == boards.sorted()
}

const settings_will_change = "Your settings will change"

test "the example doesn't take the shop's settings without asking, and a new job keeps them" {
  set_time_limit(120s)
  mine = Shop { kerf: 4.5, allowances: Allowances { end: 20 } }
  tab = open_tab("/")
  pick(tab, "New job")
  enter(tab, "Saw kerf", "4.5")
  enter(tab, "Allowance at each end", "20")
  pick(tab, "The cockpit table example")
  expect saved_job(tab).shop == mine and tab.has_text(css("dialog"), settings_will_change)
  if each(true, false) {
    tab.click("Keep it")
    expect saved_job(tab).shop == mine
    pick(tab, "New job")
    expect tab.count(css("dialog")) == 0
  } else {
    tab.click("Replace it")
    expect saved_job(tab) == example.cockpit_table()
    tab.click("Undo")
  }

  expect saved_job(tab).shop == mine
}

// The example's settings, and then each of them changed alone.
const shops = [
  Shop {},
  Shop { kerf: 3.1 },
  Shop { shortest_leftover: 150 },
  Shop { narrowest_leftover: 30 },
  Shop { allowances: Allowances { end: 1 } },
  Shop { allowances: Allowances { edge: 1 } },
  Shop { allowances: Allowances { face: 1 } },
  Shop { allowances: Allowances { split: 10 } },
]

type MenuChoice = new_job | leftovers | the_example | file_like_mine | another_file

test "the page asks just if work would go, and says so just if the settings would change" {
  set_time_limit(240s)
  way = each(MenuChoice.all)
  var rng = random.new(Int(way))
  blank = blank_job()
  starts = [blank, blank, example.cockpit_table(), rail_job()]
  first = rng.below(starts.size)
  tab = open_job(blank)
  for i, mine in shops {
    start = starts[(first + i) % starts.size]
    change_in_another_tab(tab, Job { ..start, shop: mine })
    wait_for_plan()
    theirs = match way {
      :the_example => Shop {}
      :another_file => shops[(i + 1 + rng.below(shops.size - 1)) % shops.size]
      else => mine
    }

    match way {
      :new_job => pick(tab, "New job")
      :leftovers => pick(tab, from_leftovers)
      :the_example => pick(tab, "The cockpit table example")
      else => open_file(tab, json.encode(Job { ..thick_job(), shop: theirs }))
    }

    is_asked = tab.count(css("dialog")) == 1
    expect is_asked == (start == rail_job() or (mine != Shop {} and theirs != mine))
    if is_asked {
      expect tab.has_text(css("dialog"), settings_will_change) == (theirs != mine)
      expect saved_job(tab).shop == mine
      tab.click("Replace it")
    }

    expect saved_job(tab).shop == theirs
    wait(20s)
  }
}

test "settings that another tab changes while the page is asking aren't lost unannounced" {
  set_time_limit(120s)
  (tab, other) = (open_job(thick_job()), open_tab("/"))
  pick(tab, each("New job", "The cockpit table example"))
  enter(other, "Saw kerf", "4.5")
  tab.click("Replace it")
  expect saved_job(tab) == Job { ..thick_job(), shop: Shop { kerf: 4.5 } }
  expect tab.is_visible("Your settings have changed since you asked, so the job wasn't replaced.")
}

const about_undo = "Undo can't bring it back after the page is closed or reloaded, so save it to a file first if you'll want it again."

test "if another tab changes the kerf while the page asks about leftovers, only the plan is blamed" {
  set_time_limit(120s)
  (tab, other) = (open_job(plain_rail_job()), open_tab("/"))
  pick(tab, from_leftovers)
  expect tab.texts(css("dialog p"))
    == ["{about_undo} The pieces get the new numbers that “Back on the rack” gives."]
  enter(other, "Saw kerf", "4.5")
  tab.click("Replace it")
  expect messages(tab) == ["The plan has changed since you asked, so no leftovers were taken."]
  expect tab.value("Board length") == "1000"
}

test "a file with the same settings brings no word of numbers or settings" {
  tab = open_job(plain_rail_job())
  open_file(tab, json.encode(small_job()))
  expect tab.texts(css("dialog p")) == [about_undo]
  tab.click("Replace it")
  expect messages(tab) == ["Opened the file. Undo brings back the one before."]
}
