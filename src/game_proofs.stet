// The lemmas behind the claims in game.stet. Nothing here is built into the program.
part of game

// Each order is listed with all that it lacks or not at all, and is only left out if it's lost.
// That holds halfway through a turn, before the orders that the turn has ruined are closed.
spec fn lists_whole_orders(deal: Deal, bolt: Bolt, wanted: [Need]) -> Bool {
  every need: Need {
    is_lacking = deal.orders.has(need.order()) and not is_held(bolt.panels, need)
    if wanted.has(need) {
      is_lacking
    } else {
      not is_lacking
        or (is_lost(deal.print, bolt, need.order())
          and every other in wanted { other.order() != need.order() })
    }
  }
}

// A cut and a take keep the books whole, if just the panel that's taken is crossed off.
proof fn books_stay_whole(deal: Deal, before: Bolt, listed: [Need], after: Bolt, wanted: [Need]) {
  require every need: Need { listed.has(need) == is_wanted(deal, before, need) }
  require after.scraps == before.scraps
  require every piece in after.offcuts {
    any whole in before.offcuts { is_within(piece, whole) }
  }

  require every taken in before.panels { after.panels.has(taken) }
  require every taken in after.panels { before.panels.has(taken) or listed.has(taken.need) }
  require every need: Need {
    wanted.has(need) == (listed.has(need) and not is_held(after.panels, need))
  }

  claim lists_whole_orders(deal, after, wanted)

  // Offcuts only ever get smaller, so a panel that's gone never comes back.
  prove every order: Order {
    if is_lost(deal.print, before, order) { is_lost(deal.print, after, order) }
  }
}

// One list can stand in for another that has the same pieces.
proof fn counts_carry_over(after: [Piece], before: [Piece], extra: [Piece], all: [Piece]) {
  require is_permutation(after, before), is_permutation(before + extra, all)

  claim is_permutation(after + extra, all)
}
