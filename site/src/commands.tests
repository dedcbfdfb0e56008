import test_tabs { css }
import ./visiting { open_job, saved_job, small_job }

with test_tabs

test "a letter picks a tool, unless it's typed in a field" {
  tab = open_job(small_job())
  for (key, tool) in [
    ("w", "Sapwood"), ("s", "Split"), ("e", "Eraser"), ("h", "Hand"), ("k", "Knot"),
  ] {
    tab.press(key)
    expect tab.attribute(tool, "aria-pressed") == "true"
  }

  tab.type("Name of Rail", "shelves")
  expect tab.attribute("Knot", "aria-pressed") == "true" and tab.value("Name of Rail") == "shelves"
}

test "Escape abandons a stroke that's under way" {
  tab = open_job(small_job())
  tab.point_at("Top face", 40.0, 20.0)
  tab.pointer_down()
  tab.press("escape")
  tab.pointer_up()
  expect saved_job(tab) == small_job()
}

test "the keys undo and redo" {
  tab = open_job(small_job())
  tab.click("Remove Rail")
  tab.press("ctrl+z")
  expect saved_job(tab).parts.size == 1
  tab.press("ctrl+shift+z")
  expect saved_job(tab).parts.size == 0
}

test "the help and the saw each open by a key, and Escape closes them" {
  (key, selector) = each(("?", ".help"), ("c", ".saw"))
  tab = open_job(small_job())
  tab.press(key)
  expect tab.is_visible(css(selector))
  tab.press("escape")
  expect not tab.is_visible(css(selector))
}
