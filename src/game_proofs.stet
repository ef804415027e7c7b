// The lemmas behind the claims in game.stet. Nothing here is built into the program.
part of game

// Each order is listed with all that it lacks or not at all, and is only left out if it's lost.
// That holds halfway through a turn, before the orders that the turn has ruined are closed.
spec fn lists_whole_orders(deal: Deal, bolt: Bolt, wanted: [Need]) -> Bool {
  every need: Need {
    is_lacking = deal.orders.has(need.order()) and not is_held(bolt.panels, need)
    if wanted.has(need) {
      is_lacking
    } else {
      not is_lacking
        or (is_lost(deal.print, bolt, need.order())
          and every other in wanted { other.order() != need.order() })
    }
  }
}

// A cut and a take keep the books whole, if just the panel that's taken is crossed off.
proof fn books_stay_whole(deal: Deal, before: Bolt, listed: [Need], after: Bolt, wanted: [Need]) {
  require every need: Need { listed.has(need) == is_wanted(deal, before, need) }
  require after.scraps == before.scraps
  require every piece in after.offcuts {
    any whole in before.offcuts { is_within(piece, whole) }
  }

  require every taken in before.panels { after.panels.has(taken) }
  require every taken in after.panels { before.panels.has(taken) or listed.has(taken.need) }
  require every need: Need {
    wanted.has(need) == (listed.has(need) and not is_held(after.panels, need))
  }

  claim lists_whole_orders(deal, after, wanted)

  // Offcuts only ever get smaller, and a lost order takes no panels, so it stays lost.
  prove every order: Order {
    if is_lost(deal.print, before, order) { is_lost(deal.print, after, order) }
  } by {
    stays_lost(deal.print, before, after, order)
  }
}

// A lost order stays lost, so long as it takes no panel and no new cloth appears.
proof fn stays_lost(print: [Spot], before: Bolt, after: Bolt, order: Order) {
  require every taken in before.panels { after.panels.has(taken) }
  require every taken in after.panels { before.panels.has(taken) or taken.need.order() != order }
  require every piece in after.offcuts { is_loose(before, piece) }
  require every piece in after.scraps { is_loose(before, piece) }

  claim if is_lost(print, before, order) { is_lost(print, after, order) }

  prove every panel: Panel {
    need = Need { tailor: order.tailor, panel }
    if panel.garment == order.garment {
      is_held(after.panels, need) == is_held(before.panels, need)
    }
  }

  spec lacked = lacked_by(before.panels, order)
  prove lacked_by(after.panels, order) == lacked
  layout.layout_carries_over(
    print,
    after.offcuts + after.scraps,
    before.offcuts + before.scraps,
    lacked,
  )
}

spec fn is_loose(bolt: Bolt, piece: Piece) -> Bool {
  layout.is_on(bolt.offcuts, piece) or layout.is_on(bolt.scraps, piece)
}

// Scraps that hold none of the panels add nothing to what the table can supply.
proof fn scraps_are_no_help(print: [Spot], bolt: Bolt, panels: [Panel]) {
  require every panel in panels { not can_give(print, bolt.scraps, panel) }

  claim can_supply(print, bolt.offcuts + bolt.scraps, panels)
    == can_supply(print, bolt.offcuts, panels)
}

// Moving useless offcuts to the scraps loses no order, and leaves each open one its cloth.
proof fn sweeping_loses_nothing(deal: Deal, before: Bolt, after: Bolt, wanted: [Need]) {
  require every need: Need { wanted.has(need) == is_wanted(deal, before, need) }
  require after.panels == before.panels
  require every piece: Piece {
    (after.offcuts.has(piece) or after.scraps.has(piece))
      == (before.offcuts.has(piece) or before.scraps.has(piece))
  }

  require every need in wanted { not can_give(deal.print, after.scraps, need.panel) }

  claim every need: Need { wanted.has(need) == is_wanted(deal, after, need) }
  claim every need in wanted {
    can_supply(deal.print, after.offcuts, lacked_by(after.panels, need.order()))
      and can_give(deal.print, after.offcuts, need.panel)
  }

  prove every piece in before.offcuts { is_loose(after, piece) }
  prove every piece in before.scraps { is_loose(after, piece) }
  prove every piece in after.offcuts { is_loose(before, piece) }
  prove every piece in after.scraps { is_loose(before, piece) }
  prove every order: Order {
    is_lost(deal.print, after, order) == is_lost(deal.print, before, order)
  } by {
    stays_lost(deal.print, before, after, order)
    stays_lost(deal.print, after, before, order)
  }

  prove every need in wanted {
    can_supply(deal.print, after.offcuts, lacked_by(after.panels, need.order()))
      and can_give(deal.print, after.offcuts, need.panel)
  } by {
    prove every panel in lacked_by(after.panels, need.order()) {
      wanted.has(Need { tailor: need.tailor, panel })
    }

    scraps_are_no_help(deal.print, after, lacked_by(after.panels, need.order()))
    layout.each_is_there(deal.print, after.offcuts, lacked_by(after.panels, need.order()))
    prove lacked_by(after.panels, need.order()).has(need.panel)
  }
}

// One list can stand in for another that has the same pieces.
proof fn counts_carry_over(after: [Piece], before: [Piece], extra: [Piece], all: [Piece]) {
  require is_permutation(after, before), is_permutation(before + extra, all)

  claim is_permutation(after + extra, all)
}
