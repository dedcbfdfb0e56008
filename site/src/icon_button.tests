import test_tabs { css }
import ./visiting { open_job, small_job }

with test_tabs

test "each dialog has a Close button, which has no tooltip though other icons do" {
  tab = open_job(small_job())
  expect tab.attribute("Undo", "data-tip") == "Undo"
  for opener in ["How it works", "Step through", "Cutting sheet"] {
    tab.click(opener)
    expect tab.count(css("dialog")) == 1 and tab.attribute("Close", "data-tip") is none
    tab.click("Close")
    expect tab.count(css("dialog")) == 0
  }
}
