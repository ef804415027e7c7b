// The lemmas about layouts. Nothing here is built into the program.
part of layout

// A short layout can be found one place at a time.
proof fn place_by_place(print: [Spot], pieces: [Piece], panels: [Panel]) {
  require panels.size <= most_panels

  claim can_supply(print, pieces, panels)
    == (panels.size == 0 or any place: Piece {
      is_place(print, pieces, panels[0], place)
        and can_supply_beside(print, pieces, place, panels[1..])
    })

  prove if panels.size == 0 { is_layout(print, pieces, panels, []) }
  prove every places: List<Piece> {
    if panels.size > 0 and is_layout(print, pieces, panels, places) {
      is_layout(print, pieces, panels[1..], places[1..])
        and can_supply_beside(print, pieces, places[0], panels[1..])
    }
  }

  prove every place: Piece, places: List<Piece> {
    if panels.size > 0
        and is_place(print, pieces, panels[0], place)
        and is_layout(print, pieces, panels[1..], places)
        and every other in places { not share_a_square(place, other) } {
      can_supply(print, pieces, panels)
    }
  } by {
    prove is_layout(print, pieces, panels, [place] + places)
  }
}

proof fn place_by_place_beside(print: [Spot], pieces: [Piece], place: Piece, panels: [Panel]) {
  require panels.size < most_panels

  claim can_supply_beside(print, pieces, place, panels)
    == (panels.size == 0 or any a: Piece {
      is_place(print, pieces, panels[0], a)
        and not share_a_square(place, a)
        and (panels.size == 1 or any b: Piece {
          is_place(print, pieces, panels[1], b)
            and not share_a_square(place, b)
            and not share_a_square(a, b)
        })
    })

  prove every a: Piece, b: Piece {
    if is_layout(print, pieces, panels, [a, b][..panels.size])
        and every other in [a, b][..panels.size] { not share_a_square(place, other) } {
      can_supply_beside(print, pieces, place, panels)
    }
  }
}

proof fn is_shared(a: Piece, b: Piece, x: Int, y: Int) {
  claim if a.covers(x, y) and b.covers(x, y) { share_a_square(a, b) }
}

// Each panel of a layout is in one of the pieces.
pub proof fn each_is_there(print: [Spot], pieces: [Piece], panels: [Panel]) {
  require can_supply(print, pieces, panels)

  claim every panel in panels {
    any piece in pieces { holds(print, piece, panel.shape) }
  }
}

// A layout still stands on other pieces, if they take in all the cloth that it could have used.
pub proof fn layout_carries_over(print: [Spot], from: [Piece], to: [Piece], panels: [Panel]) {
  require every piece in from, panel in panels {
    if holds(print, piece, panel.shape) { is_on(to, piece) }
  }

  claim if can_supply(print, from, panels) { can_supply(print, to, panels) }
}

// Of three places that don't overlap, one straight cut parts one from the other two.
pub proof fn three_can_be_parted(a: Piece, b: Piece, c: Piece) {
  require are_apart(a, b), are_apart(a, c), are_apart(b, c)

  claim is_cut_off(a, b, c) or is_cut_off(b, a, c) or is_cut_off(c, a, b)
}

// The other two are both beyond the same edge of this one.
spec fn is_cut_off(one: Piece, b: Piece, c: Piece) -> Bool {
  one.x + one.width <= min(b.x, c.x)
    or one.y + one.height <= min(b.y, c.y)
    or max(b.x + b.width, c.x + c.width) <= one.x
    or max(b.y + b.height, c.y + c.height) <= one.y
}
