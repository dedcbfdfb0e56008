import test_tabs { BrowserTab, css }
import ./board { Board }
import ./job { Job }
import ./visiting { open_job, saved_job, small_job, wait_for_plan }

with test_tabs

fn enter(tab: BrowserTab, field: Str, text: Str) {
  tab.type(field, text)
  tab.press("enter")
  wait_for_plan()
}

test "a new part is filled in, and is marked on the board" {
  tab = open_job(small_job())
  tab.click("Add a part")
  expect tab.is_focused("Name of Part 1")
  enter(tab, "Name of Part 1", " Cleat ")
  enter(tab, "Length of Cleat", "290")
  enter(tab, "Width of Cleat", "90")
  enter(tab, "Quantity of Cleat", "2")
  expect tab.count(css("[data-face=top] .part")) == 1
  tab.type("Faces seen of Cleat", "Neither")
  wait_for_plan()
  expect tab.texts(css("[data-face=top] .part")).sorted()
    == ["Cleat 290 × 90", "Cleat 290 × 90", "Rail 400 × 60"]
  expect saved_job(tab).parts[1]
    == Part { id: 1, name: "Cleat", length: 290, width: 90, quantity: 2, seen: :neither }
}

test "a blank name or a bad number leaves the part as it was" {
  tab = open_job(small_job())
  enter(tab, "Name of Rail", "  ")
  enter(tab, "Quantity of Rail", "0")
  expect tab.is_visible("Quantity of Rail has to be a whole number from 1 to 99.")
  expect (tab.value("Name of Rail"), tab.value("Quantity of Rail")) == ("Rail", "1")
  expect saved_job(tab) == small_job() and tab.is_disabled("Undo")
}

test "removing the last part leaves the board whole" {
  tab = open_job(small_job())
  tab.click("Remove Rail")
  wait_for_plan()
  expect tab.is_visible("No parts yet. Add one, and it's marked on a board at once.")
  expect tab.texts(css("[data-face=top] .leftover")) == ["Leftover 1000 × 100"]
}

test "a full list shows all of its parts, and takes no more" {
  parts = List.filled_by(most_parts, id => Part { id, name: "Part {id}", length: 2000, width: 50 })
  tab = open_job(Job { ..small_job(), parts })
  expect tab.count(css(".parts select")) == 40 and tab.is_disabled("Add a part")
}

test "the kerf and the least leftover change what's kept" {
  tab = open_job(small_job())
  enter(tab, "Saw kerf", "5")
  expect tab.texts(css("[data-face=top] .leftover")).sorted()
    == ["Leftover 400 × 35", "Leftover 595 × 100"]
  enter(tab, "Narrowest leftover", "36")
  expect tab.texts(css("[data-face=top] .leftover")) == ["Leftover 595 × 100"]
  enter(tab, "Shortest leftover", "596")
  expect tab.count(css(".leftover")) == 0
}

test "a 3.2 mm blade gets nine parts from a board that would give ten with a 3 mm one" {
  slat = Part { id: 1, name: "Slat", length: 100, width: 50, quantity: 10, seen: :both_faces }
  tab = open_job(Job { boards: [Board { id: 1, length: 1027, width: 50 }], parts: [slat] })
  expect tab.is_visible("Every part fits")
  enter(tab, "Saw kerf", "3.2")
  expect tab.value("Saw kerf") == "3.2"
  expect tab.texts(css(".way span.figures")) == List.filled(2, "9 of 10 parts in 9 cuts")
}
