// A board's cuts as instructions. A piece that will be cut again gets a letter to chalk on it.
import fields
import ./geometry { Rect }
import ./job { Part }
import ./layout { Layout, Piece }
import ./sawing { Cut }
import ./words { size_of }

pub data Step { key number: Int, in_hand: Text, instruction: Text, gives: Text }
pub Step is fields.Fields

// Returns a step for each cut, in the same order.
pub fn steps_of(layout: Layout) -> List<Step> {
  names = names_of(layout)
  List.filled_by(layout.sawing.cuts.size, i => {
    cut = layout.sawing.cuts[i]
    Step {
      number: i + 1,
      in_hand: "{name_in(names, cut.piece)}, {size_of(cut.piece)}",
      instruction: instruction_for(cut),
      gives: cut.halves().map(half => name_in(names, half)).join(" + "),
    }
  })
}

// What's said in place of the steps, if a board has none.
pub fn why_uncut(layout: Layout) -> Str {
  match layout.pieces.first()?.use {
    some(:part(part, :underside)) if part.seen is :one_face =>
      "The whole board is one part, so there's nothing to cut. Its underside shows."
    some(:part(_, _)) => "The whole board is one part, so there's nothing to cut."
    else => "No part comes from this board, so it stays whole."
  }
}

// What to call each piece that's ever in hand.
pub fn names_of(layout: Layout) -> Map<Rect, Text> {
  var names = Map.of(layout.pieces, piece => (piece.rect, final_name(piece)))
  names[layout.board.rect()] = "Board {layout.board.id}"
  var lettered = 0
  for cut in layout.sawing.cuts {
    for half in cut.halves() {
      if names.has(half) { continue }
      names[half] = "Piece {letters(lettered)}"
      lettered += 1
    }
  }

  names
}

pub fn name_in(names: Map<Rect, Text>, piece: Rect) -> Text {
  names.get(piece) else panic("every piece has a name")
}

fn final_name(piece: Piece) -> Text {
  match piece.use {
    :part(part, :underside) if part.seen is :one_face => "{name_of(part)} (underside shows)"
    :part(part, _) => name_of(part)
    :leftover(_) => "Leftover"
    :waste => "Waste"
  }
}

// A part that's called "Piece A" or "Waste" could be sawn up or thrown out by mistake.
fn name_of(part: Part) -> Text {
  (first_word, _) = part.name.cut(' ')
  is_ours = first_word.lower_ascii() is "piece" | "board" | "leftover" | "waste"
  if is_ours { "the part “{part.name}”" } else { part.name }
}

// After Z come AA, AB and so on.
fn letters(index: Int) -> Text {
  last = "{Char(u8(65 + index % 26))}"
  if index < 26 { last } else { letters(index / 26 - 1) + last }
}

// A distance is measured on the piece in hand, and the blade goes just beyond it.
fn instruction_for(cut: Cut) -> Text {
  edge = if cut.direction is :rip { "the far edge" } else { "the left end" }
  distance = cut.blade.from - cut.piece.divided_by(cut.direction).from
  if distance == 0 { return "Shave {cut.blade.size()} mm off {edge}" }
  "{cut.direction.label} {distance} mm from {edge}"
}

// A piece on the bench, and the one that it was cut from.
pub data Loose { key rect: Rect, parent: Rect }

// What's lying on the bench once this many of the cuts have been made.
pub fn bench_after(layout: Layout, cuts_made: Size) -> List<Loose> {
  whole = layout.board.rect()
  var parents = Map.of([whole], rect => (rect, rect))
  for cut in layout.sawing.cuts[..cuts_made] {
    _ = parents.swap_remove(cut.piece)
    for half in cut.halves() { parents[half] = cut.piece }
  }

  loose = parents.map((rect, parent) => Loose { rect, parent })
  loose.sorted_by(it => (it.rect.across.from, it.rect.along.from))
}
