import test_tabs
import ./visiting { enter, messages, open_job, plain_rail_job, saved_job }

with test_tabs

test "a whole number may have spaces round it, but no decimal and no blank" {
  tab = open_job(plain_rail_job())
  enter(tab, "Length of Rail", " 410 ")
  expect tab.value("Length of Rail") == "410" and messages(tab).is_empty()
  enter(tab, "Length of Rail", each("420,0", ""))
  expect messages(tab) == ["Length of Rail has to be a whole number from 10 to 6000."]
  expect tab.value("Length of Rail") == "410" and saved_job(tab).parts[0].length == 410
}

test "a tenth of 0 is taken, and isn't shown" {
  tab = open_job(plain_rail_job())
  enter(tab, "Saw kerf", "4,0")
  expect tab.value("Saw kerf") == "4" and saved_job(tab).shop.kerf == 4
}

test "a number that may be left out is cleared by spaces" {
  tab = open_job(plain_rail_job())
  enter(tab, "Thickness of Rail", "18")
  expect saved_job(tab).parts[0].thickness == some(18)
  enter(tab, "Thickness of Rail", "  ")
  expect tab.value("Thickness of Rail") == "" and saved_job(tab) == plain_rail_job()
}

test "each kind of field asks a phone for its own keypad, and only an optional one has a hint" {
  tab = open_job(plain_rail_job())
  fields = ["Length of Rail", "Thickness of Rail", "Saw kerf"]
  expect fields.map(it => tab.attribute(it, "inputmode") else "")
    == ["numeric", "numeric", "decimal"]
  expect fields.map(it => tab.attribute(it, "placeholder") else "") == ["", "any", ""]
}
