// What the cloth on the table is worth to an order book.
//
// An open order is worth its fee, times the chance of getting each panel that it lacks. The rival
// plays by these values, and the player is shown them.
import ./cloth { Piece }
import ./fitting { CutCount, sides_to_cut }
import ./game { Game }
import ./orders { Need, Tailor }

// Worth is counted in hundredths of a coin.
pub const cents_per_coin = 100

// A rough guess at the chance, in percent, of getting a panel that's this many cuts away. Each cut
// gives the other tailor a turn in which to spoil it.
table chance(cuts: CutCount) -> Int {
  0 => 80
  1 => 65
  2 => 45
  3 => 35
  4 => 30
}

// The best use that a tailor has for an offcut.
pub data Appraisal { need: Need, cuts: CutCount, cents: Int }

// Returns none if the offcut can't give any panel that the tailor wants.
pub fn appraise(state: Game, piece: Piece, tailor: Tailor) -> Appraisal? {
  uses_for(state, piece, tailor).max_by(appraisal => appraisal.cents)
}

pub fn uses_for(state: Game, piece: Piece, tailor: Tailor) -> List<Appraisal> {
  state.wanted.filter(need => need.tailor == tailor).filter_map(need => use_for(state, piece, need))
}

// Values an offcut for one panel, or returns none if it has no use for it.
pub fn use_for(state: Game, piece: Piece, need: Need) -> Appraisal? {
  // An offcut is never valued for a panel that it can't give without losing the order.
  claim if result is some(use) {
    use.need == need and any place: Piece {
      state.is_sound_place(place, piece, need) and sides_to_cut(place, piece) == use.cuts
    }
  }

  // No place that keeps the order is overlooked, and none is fewer cuts away.
  claim every place: Piece {
    if state.is_sound_place(place, piece, need) {
      result is some(use) and use.cuts <= sides_to_cut(place, piece)
    }
  }

  places = fitting.places_in(state.deal.print, piece, need.panel.shape)
  for cuts in 0..5 {
    if places.any(place => place.cuts == cuts and state.leaves_room(place.rect, need)) {
      return Appraisal { need, cuts, cents: order_worth(state, need, cuts) }
    }
  }

  none
}

// Returns the fees that the tailor has earned, and the worth of their open orders.
pub fn book_worth(state: Game, tailor: Tailor) -> Int {
  var cents = state.earned(tailor) * cents_per_coin
  for order in state.deal.orders {
    if order.tailor != tailor { continue }
    need = state.wanted.first_where(need => need.order() == order) else continue
    cents += order_worth(state, need, fewest_cuts(state, need))
  }

  cents
}

// Values the order that `need` belongs to, given that this panel is `cuts` away, and that the
// order's other panels come from whichever offcuts suit them best.
fn order_worth(state: Game, need: Need, cuts: CutCount) -> Int {
  var cents = need.panel.garment.fee * cents_per_coin * chance(cuts) / 100
  for other in state.wanted {
    if other != need and other.order() == need.order() {
      cents = cents * chance(fewest_cuts(state, other)) / 100
    }
  }

  cents
}

fn fewest_cuts(state: Game, need: Need) -> CutCount {
  proved require state.wanted.has(need)

  claim never panics

  var fewest: CutCount? = none
  for at, piece in state.bolt.offcuts {
    invariant fewest is not none or every seen in state.bolt.offcuts[..at] {
      not fitting.holds(state.deal.print, seen, need.panel.shape)
    }

    fewest = fitting.fewer(fewest, state.cuts_needed(piece, need))
  }

  fewest else panic("an order stays open only while each of its panels can be cut")
}
