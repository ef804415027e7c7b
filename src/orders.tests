test "every garment has a panel" { expect not each(Garment.all).panels().is_empty() }

test "both books have the same fees, for different garments" (seed: Int) {
  dealt = deal(seed)
  for tailor in Tailor.all {
    expect dealt.book(tailor).map(order => order.garment.fee) == [5, 12, 15, 19, 26]
  }

  expect Set.of(dealt.orders.map(order => order.garment)).size == 10
}

test "any panel can be cut from a fresh bolt" (seed: Int, panel: Panel) {
  expect fitting.cuts_needed(deal(seed).print, cloth.whole_bolt(), panel.shape) is not none
}

test "no square has two motifs" (seed: Int) {
  print = deal(seed).print
  expect Set.of(print.map(spot => (spot.x, spot.y))).size == print.size
}

test "the seed decides the deal" {
  expect deal(1) == deal(1)
  expect deal(1).print != deal(2).print and deal(1).orders != deal(2).orders
}
