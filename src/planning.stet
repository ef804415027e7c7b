// The questions that advice to the player asks about a position. No rule of the duel depends on
// them.
import ./cloth { Cut, Dimensions, Piece, frees_corner }
import ./fitting { is_within, matches }
import ./game { Game, Move, Pick, is_held, is_same_choice, lacked_by, parts_of, still_wanted }
import ./layout { can_lay_out_beside, can_supply_beside }
import ./orders { Garment, Need, Panel }

// Lists the moves that give the tailor on turn a panel, by offcut and then by side. Each cut is
// measured from the side where its panel lies.
pub fn takes(state: Game) -> List<Move> {
  claim succeeds and every move in result { is_named_take(state, move) }

  // No panel that could be taken is left out, unless its twin is listed.
  claim if succeeds {
    every move: Move {
      if state.allows(move) and move.pick is some(pick) { lists_take(result, move.at, pick) }
    }
  }

  var found = List<Move>()
  for at in 0..state.bolt.offcuts.size {
    invariant every move: Move {
      if move.at < at and is_named_take(state, move) and move.pick is some(pick) {
        lists_take(found, move.at, pick)
      }
    }

    found += takes_from(state, at)
  }

  prove every move: Move {
    if state.allows(move) and move.pick is some(pick) { lists_take(found, move.at, pick) }
  } by {
    can_be_named(state, move)
  }

  found
}

fn takes_from(state: Game, at: Size) -> List<Move> {
  proved require at < state.bolt.offcuts.size

  claim succeeds and every move in result { is_named_take(state, move) }
  claim if succeeds {
    every move: Move {
      if move.at == at and is_named_take(state, move) and move.pick is some(pick) {
        lists_take(result, at, pick)
      }
    }
  }

  piece = state.bolt.offcuts[at]
  var found = state.moves_for(at, none) catch :does_not_fit { [] }
  cuts = piece.cuts_from_each_side()
  for done, cut in cuts {
    invariant every move in found { is_named_take(state, move) }
    invariant every move: Move {
      if move.at == at
          and is_named_take(state, move)
          and move.pick is some(pick)
          and (move.cut is none or any line in cuts[..done] { move.cut == line }) {
        lists_take(found, at, pick)
      }
    }

    (strip, _) = piece.split(cut) else panic("the cut is within the piece")
    found += state.moves_for(at, cut).filter(move => move.pick?.piece == strip)
  }

  found
}

// A legal move that takes the part on the side that its cut names, or else the whole offcut.
spec fn is_named_take(state: Game, move: Move) -> Bool {
  state.allows(move)
    and move.pick is some(pick)
    and parts_of(state.bolt.offcuts, move.at, move.cut).first() == pick.piece
}

spec fn lists_take(moves: [Move], at: Int, pick: Pick) -> Bool {
  any move in moves {
    move.at == at and move.pick is some(listed) and is_same_choice(listed, pick)
  }
}

// The far part of a cut is the near part of the same cut, measured from the opposite side.
proof fn can_be_named(state: Game, move: Move) {
  claim if state.allows(move) and move.pick is not none {
    is_named_take(state, move) or is_named_take(state, from_far_side(state, move))
  }
}

spec fn from_far_side(state: Game, move: Move) -> Move {
  offcut = state.bolt.offcuts.get(move.at) else return move
  cut = move.cut else return move
  if not (0 < cut.depth < offcut.extent(cut.side)) { return move }
  side: cloth.Side = match cut.side {
    :left => :right
    :right => :left
    :top => :bottom
    :bottom => :top
  }

  Move { ..move, cut: Cut { side, depth: offcut.extent(side) - cut.depth } }
}

// Says whether the tailor on turn could cut an offcut to this size, and take that piece as a panel.
pub fn can_take_corner(state: Game, at: Size, size: Dimensions) -> Bool {
  proved require at < state.bolt.offcuts.size

  claim succeeds
    and result == any move: Move {
      move.at == at
        and frees_corner(state.bolt.offcuts[at], move.cut, size)
        and is_named_take(state, move)
    }

  offcut = state.bolt.offcuts[at]
  cut = offcut.cut_to(size) catch _ { return false }
  corner = Piece { ..offcut, width: size.width, height: size.height }
  prove parts_of(state.bolt.offcuts, at, cut).first() == corner
  picks = state.picks_of(corner)
  prove every pick in picks { is_named_take(state, Move { at, cut, pick }) }
  not picks.is_empty()
}

// The garments that a tailor could take a panel for in one turn, by whether it would be their last.
pub data Chances { to_finish: List<Garment>, to_add_to: List<Garment> }

// What the tailor on turn could get, whether or not it would be wise.
pub fn chances(state: Game) -> Chances {
  // A garment is listed just when a legal move takes a panel for it, and in the right list.
  claim succeeds and every garment: Garment {
    result.to_finish.has(garment) == any need: Need {
      need.panel.garment == garment and can_take(state, need) and would_finish(state, need)
    }
  }

  claim succeeds and every garment: Garment {
    result.to_add_to.has(garment) == any need: Need {
      need.panel.garment == garment and can_take(state, need) and not would_finish(state, need)
    }
  }

  needs = in_reach(state)
  last = needs.filter(need => is_last_panel(state, need))
  others = needs.filter(need => not last.has(need))
  prove every need in last { can_take(state, need) and would_finish(state, need) }
  prove every need in others { can_take(state, need) and not would_finish(state, need) }
  prove every need: Need {
    if can_take(state, need) { is_last_panel(state, need) == would_finish(state, need) }
  }

  // An order's last panel has no twin to stand for it.
  prove every need in state.wanted, other in state.wanted {
    if would_finish(state, need) and other.order() == need.order() { other == need }
  }

  Chances { to_finish: garments_of(last), to_add_to: garments_of(others) }
}

// Lists the panels that the tailor on turn could take, each once. One may stand for its twin.
fn in_reach(state: Game) -> List<Need> {
  claim succeeds and every need in result { can_take(state, need) }
  claim succeeds and every need: Need {
    if can_take(state, need) {
      state.wanted.has(need) and any listed in result { listed.order() == need.order() }
    }
  }

  needs = takes(state).filter_map(move => move.pick?.need)
  state.wanted.filter(need => needs.has(need))
}

spec fn can_take(state: Game, need: Need) -> Bool {
  opaque
  any move: Move {
    state.allows(move) and move.pick is some(pick) and pick.need == need
  }
}

// The tailor already holds every other panel of the garment.
spec fn would_finish(state: Game, need: Need) -> Bool {
  opaque
  every panel: Panel {
    if panel.garment == need.panel.garment and panel != need.panel {
      is_held(state.bolt.panels, Need { tailor: need.tailor, panel })
    }
  }
}

fn is_last_panel(state: Game, need: Need) -> Bool {
  claim if state.wanted.has(need) { result == would_finish(state, need) }

  rest = rest_of_order(state, need)
  prove if state.wanted.has(need) and rest.first() is some(panel) {
    panel != need.panel and lacked_by(state.bolt.panels, need.order()).has(panel)
  }

  rest.is_empty()
}

// Lists each garment once, with the highest fee first.
fn garments_of(needs: [Need]) -> List<Garment> {
  claim every garment: Garment {
    result.has(garment) == any need in needs { need.panel.garment == garment }
  }

  Garment.all
    .filter(garment => needs.any(need => need.panel.garment == garment))
    .sorted_by(garment => -garment.fee)
}

// Says whether the rest of its order could still be cut, if this panel were taken from this place.
pub fn leaves_room(state: Game, place: Piece, need: Need) -> Bool {
  claim result
    == can_supply_beside(state.deal.print, state.bolt.offcuts, place, rest_of_order(state, need))

  can_lay_out_beside(state.deal.print, state.bolt.offcuts, place, rest_of_order(state, need))
}

// This part of the piece would do for the panel, and the table could supply the rest of its order
// beside it.
pub spec fn is_sound_place(state: Game, place: Piece, piece: Piece, need: Need) -> Bool {
  is_within(place, piece)
    and matches(state.deal.print, place, need.panel.shape)
    and can_supply_beside(state.deal.print, state.bolt.offcuts, place, rest_of_order(state, need))
}

// Lists the other panels that this one's order still lacks.
pub fn rest_of_order(state: Game, need: Need) -> List<Panel> {
  claim result.size < layout.most_panels
  claim if state.wanted.has(need) {
    every panel: Panel {
      result.has(panel)
        == (panel != need.panel and lacked_by(state.bolt.panels, need.order()).has(panel))
    }
  }

  var rest = still_wanted(state.wanted, need.order())
  rest.retain(panel => panel != need.panel)
  rest
}
