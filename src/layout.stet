// Whether several panels can be cut from the table together, each from cloth of its own.
part layout_proofs

import ./cloth { Piece }
import ./fitting { Spot, holds, is_within, matches }
import ./orders { Panel }

// There's a way to lay out all of these panels on these pieces at once.
pub spec fn can_supply(print: [Spot], pieces: [Piece], panels: [Panel]) -> Bool {
  opaque
  any places: List<Piece> { is_layout(print, pieces, panels, places) }
}

// There's such a layout that keeps clear of this place.
pub spec fn can_supply_beside(
  print: [Spot],
  pieces: [Piece],
  place: Piece,
  panels: [Panel],
) -> Bool {
  opaque
  any places: List<Piece> {
    is_layout(print, pieces, panels, places)
      and every other in places { not share_a_square(place, other) }
  }
}

// Each panel has a place that would do for it, and no two of the places share a square.
spec fn is_layout(print: [Spot], pieces: [Piece], panels: [Panel], places: [Piece]) -> Bool {
  places.size == panels.size and every i in 0..panels.size {
    is_place(print, pieces, panels[i], places[i])
      and every j in 0..i { not share_a_square(places[j], places[i]) }
  }
}

spec fn is_place(print: [Spot], pieces: [Piece], panel: Panel, place: Piece) -> Bool {
  matches(print, place, panel.shape) and is_on(pieces, place)
}

pub spec fn is_on(pieces: [Piece], place: Piece) -> Bool {
  any piece in pieces { is_within(place, piece) }
}

spec fn share_a_square(a: Piece, b: Piece) -> Bool {
  any x: Int, y: Int { a.covers(x, y) and b.covers(x, y) }
}

// No garment has more panels than this. It matters, because a straight cut can always part three
// rectangles, so any layout of three can really be cut out. Four could lock like a pinwheel.
pub const most_panels = 3

// Tries each place for one panel with each place for the next. That's quick, because where there
// are many places, one of the first will do.
pub fn can_lay_out(print: [Spot], pieces: [Piece], panels: [Panel]) -> Bool {
  proved require panels.size <= most_panels

  claim result == can_supply(print, pieces, panels)

  proof place_by_place(print, pieces, panels)
  match panels {
    [] => true
    [first, ..] => can_place(
      print,
      pieces,
      first,
      place => can_lay_out_beside(print, pieces, place, panels[1..]),
    )
  }
}

// Like `can_lay_out`, for the rest of a garment whose first panel has been given this place.
pub fn can_lay_out_beside(print: [Spot], pieces: [Piece], place: Piece, panels: [Panel]) -> Bool {
  proved require panels.size < most_panels

  claim result == can_supply_beside(print, pieces, place, panels)

  proof place_by_place_beside(print, pieces, place, panels)
  match panels {
    [] => true
    [only] => can_place(print, pieces, only, a => are_apart(place, a))
    [first, second, ..] => can_place(print, pieces, first, a => {
      are_apart(place, a)
        and can_place(print, pieces, second, b => are_apart(place, b) and are_apart(a, b))
    })
  }
}

// Says whether the panel has a place, on any of these pieces, that's accepted.
fn can_place(print: [Spot], pieces: [Piece], panel: Panel, accepts: fn(Piece) -> Bool) -> Bool {
  claim result == any place: Piece { is_place(print, pieces, panel, place) and accepts(place) }

  pieces.any(piece => fitting.any_place(print, piece, panel.shape, accepts))
}

pub fn are_apart(a: Piece, b: Piece) -> Bool {
  claim result == not share_a_square(a, b)

  // If they share any square, they share this one.
  proof is_shared(a, b, max(a.x, b.x), max(a.y, b.y))

  a.x + a.width <= b.x or b.x + b.width <= a.x or a.y + a.height <= b.y or b.y + b.height <= a.y
}
