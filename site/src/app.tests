import test_tabs { css, open_blank_tab, open_tab, wait }
import ./helpers { clean_boards }
import ./job { Job }
import ./visiting { open_job, pick, saved_job, shown_plan, small_job }

with test_tabs

test "a first visit shows both faces of the example's boards" {
  tab = open_tab("/")
  expect tab.attribute(css("[data-face=top] .wood"), "viewBox") == "0 0 1800 240"
  tab.click("Board 2")
  expect tab.attribute(css("[data-face=underside] .wood"), "viewBox") == "0 0 1500 200"
}

test "the example is planned without being asked" {
  tab = open_tab("/")
  wait(1s)
  expect tab.count(css("[data-face=top] .part")) > 0
}

test "the README's worked example runs as it's shown" {
  set_time_limit(120s)
  tab = open_tab("/")
  tab.resize(1440, 900)
  pick(tab, "New job")
  tab.click("Add a part")
  expect shown_plan(tab) == ["Crosswise first", "Better"]
  expect ["Board length", "Board width", "Length of Part 1", "Width of Part 1"].map(
    field => tab.value(field)
  ) == ["1800", "200", "300", "50"]
  expect saved_job(tab).parts[0].seen == :one_face
  expect tab.texts(css(".cuts tbody tr")) == [
    "1 Board 1, 1800 × 200 Crosscut 300 mm from the left end Piece A + Leftover",
    "2 Piece A, 300 × 200 Rip 50 mm from the far edge Part 1 (top shows) + Leftover",
  ]
  expect tab.texts(css(".leftovers tbody tr"))
    == ["1 1497 200 25 Clear on both faces 1", "1 300 147 25 Clear on both faces 2"]
  expect tab.texts(css(".account dd")) == ["15,000 4.2%", "343,500 95.4%", "1,500 0.4%", "0 0.0%"]

  pick(tab, "New job from the leftovers")
  tab.click("Replace it")
  expect saved_job(tab) == Job { boards: clean_boards([(1497, 200), (300, 147)]) }
}

test "the page fits a phone, and a swipe doesn't paint until a brush is picked" {
  tab = open_blank_tab()
  tab.resize(360, 740)
  tab.add_touch_screen()
  tab.visit("/")
  wait(1s)
  expect not tab.overflows_horizontally(css("html"))
  expect not tab.overflows_horizontally("Length of Table leaf")
  expect tab.bounding_box(css(".leftovers table")).width < tab.bounding_box(css(".leftovers")).width
  tab.tap("Top face")
  expect tab.is_disabled("Undo")
  tab.tap("Knot")
  tab.tap("Top face")
  expect tab.is_enabled("Undo")
}

test "nothing that's done at random breaks the page" {
  set_time_limit(120s)
  open_job(small_job()).run_random_steps(50)
}
