import test_tabs { css, open_blank_tab, open_tab, wait }
import ./visiting { open_job, small_job }

with test_tabs

test "a first visit shows both faces of the example's boards" {
  tab = open_tab("/")
  expect tab.attribute(css("[data-face=top] .wood"), "viewBox") == "0 0 1800 240"
  tab.click("Board 2")
  expect tab.attribute(css("[data-face=underside] .wood"), "viewBox") == "0 0 1500 200"
}

test "the example is planned without being asked" {
  tab = open_tab("/")
  wait(1s)
  expect tab.count(css("[data-face=top] .part")) > 0
}

test "the page fits a phone, and a swipe doesn't paint until a brush is picked" {
  tab = open_blank_tab()
  tab.resize(360, 740)
  tab.add_touch_screen()
  tab.visit("/")
  wait(1s)
  expect not tab.overflows_horizontally(css("html"))
  expect not tab.overflows_horizontally("Length of Table leaf")
  expect tab.bounding_box(css(".leftovers table")).width < tab.bounding_box(css(".leftovers")).width
  tab.tap("Top face")
  expect tab.is_disabled("Undo")
  tab.tap("Knot")
  tab.tap("Top face")
  expect tab.is_enabled("Undo")
}

test "nothing that's done at random breaks the page" {
  set_time_limit(120s)
  open_job(small_job()).run_random_steps(50)
}
