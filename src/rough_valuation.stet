// What a whole order book is worth, by the rough estimate that Ama and the hints play by.
//
// It reduces a fee by the same chances as valuation.stet, but ignores where the panels would lie,
// which makes it quick enough for her search. The player is never shown it.
import ./fitting { CutCount }
import ./game { Game }
import ./orders { Need, Order, Tailor }
import ./valuation { cents_per_coin, reduced }

// Returns the fees that the tailor has earned, and the rough worth of their open orders.
pub fn rough_book_worth(state: Game, tailor: Tailor) -> Int {
  var cents = state.earned(tailor) * cents_per_coin
  for order in state.deal.orders {
    if order.tailor == tailor and state.is_open(order) { cents += rough_order_worth(state, order) }
  }

  cents
}

// Values an open order as if each panel that it lacks came from whichever offcut suits it best,
// even where two of them would need the same cloth.
fn rough_order_worth(state: Game, order: Order) -> Int {
  var cents = order.garment.fee * cents_per_coin
  for need in state.wanted {
    if need.order() == order { cents = reduced(cents, rough_cuts(state, need)) }
  }

  cents
}

// Returns the fewest cuts that would free this panel from anywhere on the table.
fn rough_cuts(state: Game, need: Need) -> CutCount {
  proved require state.wanted.has(need)

  claim never panics

  var fewest: CutCount? = none
  for at, piece in state.bolt.offcuts {
    invariant fewest is not none or every seen in state.bolt.offcuts[..at] {
      not fitting.holds(state.deal.print, seen, need.panel.shape)
    }

    fewest = fitting.fewer(fewest, fitting.cuts_needed(state.deal.print, piece, need.panel.shape))
  }

  fewest else panic("an order stays open only while each of its panels can be cut")
}
