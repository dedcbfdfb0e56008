import test_tabs { css }
import ./board { Board }
import ./job { Job }
import ./visiting { enter, open_job, rough_job, saved_job, shown_plan, small_job, wait_for_plan }

with test_tabs

test "a new part is filled in, and is marked on the board" {
  tab = open_job(small_job())
  tab.click("Add a part")
  expect tab.is_focused("Name of Part 1")
  enter(tab, "Name of Part 1", " Cleat ")
  enter(tab, "Length of Cleat", "290")
  enter(tab, "Width of Cleat", "90")
  enter(tab, "Quantity of Cleat", "2")
  expect tab.count(css("[data-face=top] .part")) == 1
  tab.type("Faces seen of Cleat", "Neither")
  wait_for_plan()
  expect tab.texts(css("[data-face=top] .part")).sorted()
    == ["Cleat 290 × 90", "Cleat 290 × 90", "Rail 400 × 60"]
  expect saved_job(tab).parts[1]
    == Part { id: 1, name: "Cleat", length: 290, width: 90, quantity: 2, seen: :neither }
}

test "a blank name or a bad number leaves the part as it was" {
  tab = open_job(small_job())
  enter(tab, "Name of Rail", "  ")
  enter(tab, "Quantity of Rail", "0")
  expect tab.is_visible("Quantity of Rail has to be a whole number from 1 to 99.")
  expect (tab.value("Name of Rail"), tab.value("Quantity of Rail")) == ("Rail", "1")
  expect saved_job(tab) == small_job() and tab.is_disabled("Undo")
}

test "removing the last part leaves the board whole" {
  tab = open_job(small_job())
  tab.click("Remove Rail")
  wait_for_plan()
  expect tab.is_visible("No parts yet. Add one, and it's marked on a board at once.")
  expect tab.texts(css("[data-face=top] .leftover")) == ["Leftover 1000 × 100"]
}

test "a full list shows all of its parts, and takes no more" {
  parts = List.filled_by(most_parts, id => Part { id, name: "Part {id}", length: 2000, width: 50 })
  tab = open_job(Job { ..small_job(), parts })
  expect tab.count(css(".parts select")) == 40 and tab.is_disabled("Add a part")
}

test "the kerf and the least leftover change what's kept" {
  tab = open_job(small_job())
  enter(tab, "Saw kerf", "5")
  expect tab.texts(css("[data-face=top] .leftover")).sorted()
    == ["Leftover 400 × 35", "Leftover 595 × 100"]
  enter(tab, "Narrowest leftover", "36")
  expect tab.texts(css("[data-face=top] .leftover")) == ["Leftover 595 × 100"]
  enter(tab, "Shortest leftover", "596")
  expect tab.count(css(".leftover")) == 0
}

test "a 3.2 mm blade gets nine parts from a board that would give ten with a 3 mm one" {
  slat = Part { id: 1, name: "Slat", length: 100, width: 50, quantity: 10, seen: :both_faces }
  tab = open_job(Job { boards: [Board { id: 1, length: 1027, width: 50 }], parts: [slat] })
  expect tab.is_visible("Every part fits")
  enter(tab, "Saw kerf", "3.2")
  expect tab.value("Saw kerf") == "3.2"
  expect tab.texts(css(".way span.figures")) == List.filled(2, "9 of 10 parts in 9 cuts")
}

test "a kerf that isn't in tenths from 1 to 10 is refused, with the reason" {
  set_time_limit(120s)
  tab = open_job(small_job())
  for typed in ["1", "10", " 3.2 "] {
    enter(tab, "Saw kerf", typed)
    expect tab.value("Saw kerf") == typed.trim()
  }

  enter(tab, "Saw kerf", each("3.25", "0.9", "10.1", "-3", "", "thin"))
  expect tab.is_visible("Saw kerf has to be a number from 1 to 10, with at most one decimal place.")
  expect tab.value("Saw kerf") == "3.2" and saved_job(tab).shop.kerf == 3.2
}

test "the kerf can be typed with a decimal comma" {
  tab = open_job(small_job())
  enter(tab, "Saw kerf", "3,2")
  expect tab.value("Saw kerf") == "3.2" and saved_job(tab).shop.kerf == 3.2
}

test "a part is cut just while some board is thick enough, and large enough, to plane to it" {
  set_time_limit(120s)
  rail = Part { id: 1, name: "Rail", length: 400, width: 100, seen: :both_faces }
  tab = open_job(Job { boards: [Board { id: 1, length: 1000, width: 100 }], parts: [rail] })
  enter(tab, "Allowance on each face", "2")
  for (thickness, outcome) in [
    ("21", "Every part fits"), ("22", "1 part left out"), ("", "Every part fits"),
  ] {
    enter(tab, "Thickness of Rail", thickness)
    expect tab.value("Thickness of Rail") == thickness and tab.texts(css(".outcome")) == [outcome]
  }

  enter(tab, "Thickness of Rail", "22")
  expect tab.texts(css(".shortages li")) == ["Rail: 1 of 1 left out. No board is thick enough."]
  tab.click("Add a board")
  enter(tab, "Board length", "300")
  enter(tab, "Board thickness", "32")
  expect tab.texts(css(".shortages li"))
    == ["Rail: 1 of 1 left out. No board that's thick enough is both long enough and wide enough."]

  enter(tab, "Board length", "400")
  for way in ["rip", "crosscut"] {
    tab.click(css(".way.{way}"))
    expect tab.count(css("[data-face=top] .part")) == 1 and tab.is_visible("Every part fits")
    expect tab.texts(css("[role=tab]:has(.opened)")) == ["Board 2"]
  }
}

test "the allowances at the ends and the edges come out of the leftovers" {
  tab = open_job(Job { ..rough_job(), shop: Shop {} })
  enter(tab, "Allowance at each end", "10")
  enter(tab, "Allowance on each edge", "2")
  expect shown_plan(tab) == ["Crosswise first", "Better"]
  expect tab.texts(css(".account dd"))
    == ["24,000 24.0%", "71,560 71.6%", "1,560 1.6%", "2,880 2.9%"]
  expect tab.texts(css(".leftovers tbody tr"))
    == ["1 577 100 25 Clear on both faces 1", "1 420 33 25 Clear on both faces 2"]
}

test "any other thickness or allowance is refused, with the reason" {
  set_time_limit(120s)
  tab = open_job(small_job())
  (field, wrong, wanted) = each(
    ("Thickness of Rail", "2 151 18.5 thin", "empty, or a whole number from 3 to 150"),
    ("Allowance at each end", "51 -1 2.5", "a whole number from 0 to 50"),
    ("Allowance on each edge", "11 -1 2.5", "a whole number from 0 to 10"),
    ("Allowance past a split", "25 210 -10", "a multiple of 10 from 0 to 200"),
    ("Allowance on each face", "11 -1 1.5", "a whole number from 0 to 10"),
  )
  before = tab.value(field)
  for typed in wrong.words() {
    enter(tab, field, typed)
    expect tab.is_visible("{field} has to be {wanted}.")
    expect tab.value(field) == before and saved_job(tab) == small_job()
  }
}
