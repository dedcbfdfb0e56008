import test_tabs { css, open_tab, wait }

with test_tabs

test "a first visit shows both faces of the example's boards" {
  tab = open_tab("/")
  expect tab.attribute(css("[data-face=top] .wood"), "viewBox") == "0 0 1800 240"
  tab.click("Board 2")
  expect tab.attribute(css("[data-face=underside] .wood"), "viewBox") == "0 0 1500 200"
}

test "the example is planned without being asked" {
  tab = open_tab("/")
  wait(1s)
  expect tab.count(css("[data-face=top] .part")) > 0
}
