// A board's cuts as instructions. A piece that will be cut again gets a letter to chalk on it.
import fields
import unicode
import ./geometry { Direction, Rect }
import ./job { Part }
import ./layout { Layout, Piece }
import ./sawing { Cut }
import ./words { finished_size_of, mm, size_of }

pub data Step { key number: Int, in_hand: Text, instruction: Text, gives: Text }
pub Step is fields.Fields

// Returns a step for each cut, in the same order. `parts` are all of the job's.
pub fn steps_of(layout: Layout, parts: [Part]) -> List<Step> {
  names = names_of(layout, parts)
  List.filled_by(layout.sawing.cuts.size, i => {
    cut = layout.sawing.cuts[i]
    Step {
      number: i + 1,
      in_hand: "{name_in(names, cut.piece)}, {size_of(cut.piece)}",
      instruction: instruction_for(cut),
      gives: cut.halves().map(half => name_in(names, half)).join(" + "),
    }
  })
}

// What's said in place of the steps, if a board has none.
pub fn why_uncut(layout: Layout, parts: [Part]) -> Text {
  if layout.pieces.first() is some(piece) and piece.use is :part(_, _) {
    name = final_name(piece, part_names(parts))
    what = if layout.shop.allowances.has_trim() { "one part's blank" } else { "one part" }
    return "The whole board is {what}, so there's nothing to cut. You get {name}."
  }

  "No part comes from this board, so it stays whole."
}

// A part on the bench, and where it fell, as in "left of cut 3".
data Sawn { name: Text, place: Text, is_upside_down: Bool }

// The parts whose undersides show. If others of the same name don't, it says where each one fell.
pub fn parts_to_turn(layout: Layout, parts: [Part]) -> List<Text> {
  names = part_names(parts)
  uses = Map.of(layout.pieces, piece => (piece.rect, piece.use))
  var by_name = Map<Text, List<Sawn>>()
  for i, cut in layout.sawing.cuts {
    for half in cut.halves() {
      some(:part(part, show_face)) = uses.get(half) else continue
      name = names.get(part.id) else panic("only listed parts are cut")
      by_name.get_or_insert(unicode.name_key(name), []).push(Sawn {
        name,
        place: "{side_of(cut.direction, cut.first_half() == some(half))} cut {i + 1}",
        is_upside_down: part.seen is :one_face and show_face is :underside,
      })
    }
  }

  by_name.values().filter_map(alike => {
    turned = alike.filter(it => it.is_upside_down)
    name = (try turned.first()).name
    if alike.size == 1 { return name }
    if turned.size == alike.size { return "{name} (all {alike.size})" }
    "{name} ({turned.size} of {alike.size}: {turned.map(it => it.place).join(", ")})"
  })
}

table side_of(direction: Direction, is_first_half: Bool) -> Str {
  :crosscut | true  => "left of"
  :crosscut | false => "right of"
  :rip      | true  => "on the far side of"
  :rip      | false => "on the near side of"
}

// What to call each piece that's ever in hand.
pub fn names_of(layout: Layout, parts: [Part]) -> Map<Rect, Text> {
  by_id = part_names(parts)
  var names = Map.of(layout.pieces, piece => (piece.rect, final_name(piece, by_id)))
  names[layout.board.rect()] = "Board {layout.board.id}"
  var lettered = 0
  for cut in layout.sawing.cuts {
    for half in cut.halves() {
      if names.has(half) { continue }
      names[half] = "Piece {letters(lettered)}"
      lettered += 1
    }
  }

  names
}

pub fn name_in(names: Map<Rect, Text>, piece: Rect) -> Text {
  names.get(piece) else panic("every piece has a name")
}

fn final_name(piece: Piece, names: Map<Int, Text>) -> Text {
  match piece.use {
    :part(part, show_face) => {
      name = names.get(part.id) else panic("only listed parts are cut")
      if part.seen is :one_face { "{name} ({show_face.name} shows)" } else { name }
    }
    :leftover(_) => "Leftover"
    :waste => "Waste"
  }
}

// What to call each part, by its id. Parts that share a name are described too, or one that hides a
// blemish could be fitted where the other would be seen.
fn part_names(parts: [Part]) -> Map<Int, Text> {
  Map.of(parts, part => {
    var name = name_of(part)
    if parts.count(it => unicode.name_key(it.name) == unicode.name_key(part.name)) > 1 {
      name.add(", {finished_size_of(part)}, {part.seen.label.lower_ascii()} seen")
    }

    (part.id, name)
  })
}

// A part that's called "Piece A" or "Waste" could be sawn up or thrown out by mistake, and so could
// one from a file that gave it no name. One called "Rail (top shows)" could go in upside down.
fn name_of(part: Part) -> Text {
  key = unicode.name_key(part.name)
  is_misleading =
    key.cut(' ').0 is "" | "piece" | "board" | "leftover" | "waste" or key.ends_with(" shows)")
  if is_misleading { "the part “{part.name}”" } else { part.name }
}

// After Z come AA, AB and so on.
fn letters(index: Int) -> Text {
  last = "{Char(u8(65 + index % 26))}"
  if index < 26 { last } else { letters(index / 26 - 1) + last }
}

// A distance is measured on the piece in hand, and the blade goes just beyond it.
fn instruction_for(cut: Cut) -> Text {
  edge = if cut.direction is :rip { "the far edge" } else { "the left end" }
  distance = cut.blade.from - cut.piece.divided_by(cut.direction).from
  if distance == 0 { return "Shave {mm(cut.blade.size())} mm off {edge}" }
  "{cut.direction.label} {mm(distance)} mm from {edge}"
}

// A piece on the bench, and the one that it was cut from.
pub data Loose { key rect: Rect, parent: Rect }

// What's lying on the bench once this many of the cuts have been made.
pub fn loose_after(layout: Layout, cuts_made: Size) -> List<Loose> {
  whole = layout.board.rect()
  var parents = Map.of([whole], rect => (rect, rect))
  for cut in layout.sawing.cuts[..cuts_made] {
    _ = parents.swap_remove(cut.piece)
    for half in cut.halves() { parents[half] = cut.piece }
  }

  loose = parents.map((rect, parent) => Loose { rect, parent })
  loose.sorted_by(it => (it.rect.across.from, it.rect.along.from))
}
