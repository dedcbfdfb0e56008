import test_tabs { BrowserTab, css }
import ./helpers { clean_boards }
import ./job { Job }
import ./visiting { open_job, rough_job, small_job }

with test_tabs

// Left, top, width and height, as percentages of the face.
fn place_of(tab: BrowserTab, selector: Str) -> List<Text> {
  style = tab.attribute(css(selector), "style") else panic("it has no style")
  ["left", "top", "width", "height"].map(name => {
    rule = style.split(';').list().first_where(it => it.trim().starts_with("{name}:"))
      else panic("no {name}")
    Text(rule.trim()[name.size + 1..].trim())
  })
}

test "a part is marked on both faces, mirrored on the underside, where it shows" {
  tab = open_job(small_job())
  expect tab.texts(css(".part")) == ["Rail 400 × 60", "Rail 400 × 60"]
  expect place_of(tab, "[data-face=top] .part:not(.seen)") == ["0%", "0%", "40%", "60%"]
  expect place_of(tab, "[data-face=underside] .part.seen") == ["0%", "40%", "40%", "60%"]
}

test "a blank has its finished part in its middle, wherever a board is marked" {
  tab = open_job(rough_job())
  (button, top, underside) = each(
    (none, "[data-face=top]", some("[data-face=underside]")),
    (some("Cutting sheet"), ".sheet figure:first-of-type", some(".sheet figure:last-of-type")),
    (some("Step through"), ".saw", none),
  )
  if button is some(it) { tab.click(it) }
  if button == some("Step through") { tab.type("Cuts made", "2") }
  expect place_of(tab, "{top} .blank") == ["0%", "0%", "42%", "64%"]
  expect place_of(tab, "{top} .part") == ["1%", "2%", "40%", "60%"]
  expect tab.texts(css("{top} .part")) == ["Rail 400 × 60"]
  if underside is some(it) {
    expect place_of(tab, "{it} .blank") == ["0%", "36%", "42%", "64%"]
    expect place_of(tab, "{it} .part") == ["1%", "38%", "40%", "60%"]
  }
}

test "the cuts are drawn where they go, and numbered in order" {
  tab = open_job(small_job())
  expect place_of(tab, "[data-face=top] .kerf.crosscut") == ["40%", "0%", "0.3%", "100%"]
  expect place_of(tab, "[data-face=top] .kerf.rip") == ["0%", "60%", "40%", "3%"]
  expect tab.texts(css(".crosscut .cut-number")) == ["1"]
  expect tab.texts(css("[data-face=top] .leftover")) == ["Leftover 597 × 100", "Leftover 400 × 37"]
}

test "the cuts are numbered on the board only while there are at most 60" {
  set_time_limit(120s)
  (quantity, numbered) = each((60, 60), (61, 0))
  plug = Part { id: 1, name: "Plug", length: 10, width: 20, quantity, seen: :both_faces }
  tab = open_job(Job { boards: clean_boards([(1000, 20)]), parts: [plug] })
  expect tab.count(css(".cuts tbody tr")) == quantity
  expect tab.texts(css("[data-face=top] .cut-number")) == List.filled_by(numbered, i => "{i + 1}")
  expect tab.count(css(".cut-number")) == numbered
}
