// A board's cuts as instructions. A piece that will be cut again gets a letter to chalk on it.
import fields
import unicode
import ./board { Face }
import ./geometry { Direction, Rect }
import ./job { Part }
import ./layout { Layout }
import ./sawing { Cut }
import ./words { finished_size_of, mm, size_of }

pub data Step { key number: Int, in_hand: Text, instruction: Text, gives: Text }
pub Step is fields.Fields

// Returns a step for each cut, in the same order. `parts` are all of the job's.
pub fn steps_of(layout: Layout, parts: [Part]) -> List<Step> {
  names = PieceNames(layout, parts)
  List.filled_by(layout.sawing.cuts.size, i => {
    cut = layout.sawing.cuts[i]
    Step {
      number: i + 1,
      in_hand: "{names.of(cut.piece)}, {size_of(cut.piece)}",
      instruction: instruction_for(cut),
      gives: cut.halves().map(half => names.of(half)).join(" + "),
    }
  })
}

// What's said in place of the steps, if a board has none.
pub fn why_uncut(layout: Layout, parts: [Part]) -> Text {
  if layout.pieces.first() is some(piece) and piece.use is :part(part, show_face) {
    name = PartNames(parts).with_face(part, show_face)
    what = if layout.shop.allowances.has_trim() { "one part's blank" } else { "one part" }
    return "The whole board is {what}, so there's nothing to cut. You get {name}."
  }

  "No part comes from this board, so it stays whole."
}

// A part that has been cut, and where it fell, as in "left of cut 3".
data Sawn { name: Text, place: Text, is_upside_down: Bool }

// The parts whose undersides show. If others of the same name don't, it says where each one fell.
pub fn parts_to_turn(layout: Layout, parts: [Part]) -> List<Text> {
  names = PartNames(parts)
  uses = Map.of(layout.pieces, piece => (piece.rect, piece.use))
  var by_name = Map<Text, List<Sawn>>()
  for i, cut in layout.sawing.cuts {
    for half in cut.halves() {
      some(:part(part, show_face)) = uses.get(half) else continue
      name = names.of(part)
      by_name.get_or_insert(unicode.name_key(name), []).push(Sawn {
        name,
        place: "{side_of(cut.direction, cut.first_half() == some(half))} cut {i + 1}",
        is_upside_down: part.seen is :one_face and show_face is :underside,
      })
    }
  }

  by_name.values().filter_map(alike => {
    turned = alike.filter(it => it.is_upside_down)
    name = (try turned.first()).name
    if alike.size == 1 { return name }
    if turned.size == alike.size { return "{name} (all {alike.size})" }
    "{name} ({turned.size} of {alike.size}: {turned.map(it => it.place).join(", ")})"
  })
}

table side_of(direction: Direction, is_first_half: Bool) -> Str {
  :crosscut | true  => "left of"
  :crosscut | false => "right of"
  :rip      | true  => "on the far side of"
  :rip      | false => "on the near side of"
}

// What the steps call each piece that's ever in hand.
pub type PieceNames { by_rect: Map<Rect, Text> }

pub fn PieceNames.new(layout: Layout, parts: [Part]) -> PieceNames {
  part_names = PartNames(parts)
  var by_rect = Map<Rect, Text>(), lettered = 0
  for piece in layout.pieces {
    by_rect[piece.rect] = match piece.use {
      :part(part, show_face) => part_names.with_face(part, show_face)
      :leftover(_) => "Leftover"
      :waste => "Waste"
    }
  }

  by_rect[layout.board.rect()] = "Board {layout.board.id}"
  for cut in layout.sawing.cuts {
    for half in cut.halves() {
      if by_rect.has(half) { continue }
      by_rect[half] = "Piece {letters(lettered)}"
      lettered += 1
    }
  }

  PieceNames { by_rect }
}

pub fn PieceNames.of(self, piece: Rect) -> Text {
  @by_rect.get(piece) else panic("every piece has a name")
}

// After Z come AA, AB and so on.
fn letters(index: Int) -> Text {
  last = "{Char(u8(65 + index % 26))}"
  if index < 26 { last } else { letters(index / 26 - 1) + last }
}

// What the steps call each of the job's parts.
type PartNames { by_id: Map<Int, Text> }

// Parts that share a name are described too, or one that hides a blemish could be fitted where the
// other would be seen.
fn PartNames.new(parts: [Part]) -> PartNames {
  by_id = Map.of(parts, part => {
    var name = quoted_if_misleading(part.name)
    if parts.count(it => unicode.name_key(it.name) == unicode.name_key(part.name)) > 1 {
      name.add(", {finished_size_of(part)}, {part.seen.label.lower_ascii()} seen")
    }

    (part.id, name)
  })

  PartNames { by_id }
}

fn PartNames.of(self, part: Part) -> Text {
  @by_id.get(part.id) else panic("only listed parts are cut")
}

// Says which face shows too, if it matters.
fn PartNames.with_face(self, part: Part, show_face: Face) -> Text {
  if part.seen is :one_face { "{@of(part)} ({show_face.name} shows)" } else { @of(part) }
}

// A part that's called "Piece A" or "Waste" could be sawn up or thrown out by mistake, and so could
// one from a file that gave it no name. One called "Rail (top shows)" could go in upside down.
fn quoted_if_misleading(name: Str) -> Text {
  key = unicode.name_key(name)
  is_misleading =
    key.cut(' ').0 is "" | "piece" | "board" | "leftover" | "waste" or key.ends_with(" shows)")
  if is_misleading { "the part “{name}”" } else { name }
}

// A distance is measured on the piece in hand, and the blade goes just beyond it.
fn instruction_for(cut: Cut) -> Text {
  edge = if cut.direction is :rip { "the far edge" } else { "the left end" }
  distance = cut.blade.from - cut.piece.divided_by(cut.direction).from
  if distance == 0 { return "Shave {mm(cut.blade.size())} mm off {edge}" }
  "{cut.direction.label} {mm(distance)} mm from {edge}"
}

// A piece that's lying loose, and the one that it was cut from.
pub data Loose { key rect: Rect, parent: Rect }

// What's lying loose once this many of the cuts have been made.
pub fn loose_after(layout: Layout, cuts_made: Size) -> List<Loose> {
  whole = layout.board.rect()
  var parents = Map.of([whole], rect => (rect, rect))
  for cut in layout.sawing.cuts[..cuts_made] {
    _ = parents.swap_remove(cut.piece)
    for half in cut.halves() { parents[half] = cut.piece }
  }

  loose = parents.map((rect, parent) => Loose { rect, parent })
  loose.sorted_by(it => (it.rect.across.from, it.rect.along.from))
}
