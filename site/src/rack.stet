// The pieces that a plan puts back on the rack.
import ./geometry { Rect }
import ./layout { Grade, Layout }

// `source` is the position of the layout that it's in.
pub data Leftover { source: Size, rect: Rect, grade: Grade }

// The largest come first. Those of one area stay in the order of their boards.
pub fn rack_of(layouts: [Layout]) -> List<Leftover> {
  var rack = List<Leftover>()
  for source, layout in layouts {
    for piece in layout.pieces {
      if piece.use is :leftover(grade) { rack.push(Leftover { source, rect: piece.rect, grade }) }
    }
  }

  rack.sorted_by(it => -it.rect.area())
}
