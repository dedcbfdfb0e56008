import test_tabs { css, open_tab }

with test_tabs

test "a first visit shows both faces of the example's boards" {
  tab = open_tab("/")
  expect tab.attribute(css("[data-face=top] .wood"), "viewBox") == "0 0 1800 240"
  tab.click("Board 2")
  expect tab.attribute(css("[data-face=underside] .wood"), "viewBox") == "0 0 1500 200"
}
