// Where every part of the bolt is. Cloth only moves through this module, so none can go missing.
import ./cloth { Cut, Piece, bolt_height, bolt_width }
import ./orders { Need }

// A piece that a tailor has taken, and the one panel that it serves as.
pub data Taken { piece: Piece, need: Need }

pub type Bolt {
  pub readonly offcuts: List<Piece> = [cloth.whole_bolt()],  // These are on the table.
  pub readonly panels: List<Taken> = [],
  pub readonly scraps: List<Piece> = [],
}
  claim area_of(@offcuts) + @panels.sum(taken => taken.piece.area()) + area_of(@scraps)
    == bolt_width * bolt_height

  // Each square is in exactly one place. So no two panels share any cloth.
  claim every x in 0..bolt_width, y in 0..bolt_height {
    layers(@offcuts, x, y)
        + @panels.count(taken => taken.piece.covers(x, y))
        + layers(@scraps, x, y)
      == 1
  }

pub spec fn area_of(pieces: [Piece]) -> Int { pieces.sum(piece => piece.area()) }

spec fn layers(pieces: [Piece], x: Int, y: Int) -> Int { pieces.count(piece => piece.covers(x, y)) }

// Every piece that the bolt has been cut into, wherever it is now.
pub spec fn pieces_of(bolt: Bolt) -> [Piece] {
  bolt.offcuts + bolt.panels.map(taken => taken.piece) + bolt.scraps
}

pub fn Bolt.new() -> Bolt { Bolt {} }

// Cuts a strip off an offcut. The rest stays at `at`, and the strip becomes the last offcut.
pub fn Bolt.cut(edit self, at: Size, cut: Cut) {
  require at < @offcuts.size and 0 < cut.depth < @offcuts[at].extent(cut.side)

  spec offcut = (old @offcuts)[at]
  claim offcut.split(cut) is some((strip, rest))
    and is_permutation(pieces_of(self) + [offcut], pieces_of(old self) + [strip, rest])

  (strip, rest) = @offcuts[at].split(cut) else panic("the cut was checked")
  @offcuts[at] = rest
  @offcuts.push(strip)
}

pub fn Bolt.take_panel(edit self, at: Size, need: Need) {
  require at < @offcuts.size

  claim @panels == old @panels + [Taken { piece: (old @offcuts)[at], need }]
  claim is_permutation(pieces_of(self), pieces_of(old self))

  @panels.push(Taken { piece: @offcuts.remove(at), need })
}

pub fn Bolt.scrap(edit self, at: Size) {
  require at < @offcuts.size

  claim @scraps == old @scraps + [(old @offcuts)[at]]
  claim is_permutation(pieces_of(self), pieces_of(old self))

  @scraps.push(@offcuts.remove(at))
}
