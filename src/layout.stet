// Whether several panels can be cut from the table together, each from cloth of its own.
import ./cloth { Piece }
import ./fitting { Spot, is_within, matches }
import ./orders { Panel }

// There's a way to lay out all of these panels on these pieces at once.
pub spec fn can_supply(print: [Spot], pieces: [Piece], panels: [Panel]) -> Bool {
  any places: List<Piece> { is_layout(print, pieces, panels, places) }
}

// Each panel has a place that would do for it, and no two of the places share a square.
spec fn is_layout(print: [Spot], pieces: [Piece], panels: [Panel], places: [Piece]) -> Bool {
  places.size == panels.size and every i in 0..panels.size {
    is_place(print, pieces, panels[i], places[i])
      and every j in 0..i { not share_a_square(places[j], places[i]) }
  }
}

spec fn is_place(print: [Spot], pieces: [Piece], panel: Panel, place: Piece) -> Bool {
  matches(print, place, panel.shape) and any piece in pieces { is_within(place, piece) }
}

spec fn share_a_square(a: Piece, b: Piece) -> Bool {
  any x: Int, y: Int { a.covers(x, y) and b.covers(x, y) }
}
