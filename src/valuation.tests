import ./helpers { duel, snip }

test "one offcut has a different worth in each book" {
  var state = duel([:trousers, :sash], [:apron, :cap])
  snip(edit state, 0, :left, 5)
  strip = state.bolt.offcuts[1]

  // 12 coins, with both legs one cut away, and 26 coins that are two cuts away.
  expect best_use(state, strip, :player)
    == Appraisal { need: Need { tailor: :player, panel: :trousers_left }, cuts: 1, cents: 507 }
  expect best_use(state, strip, :rival)
    == Appraisal { need: Need { tailor: :rival, panel: :cap_crown }, cuts: 2, cents: 1170 }
}

test "an offcut that only my rival can use is worth nothing to me" {
  var state = duel([:trousers], [:cap])
  snip(edit state, 0, :left, 3)
  expect best_use(state, state.bolt.offcuts[1], :player) is none
  expect best_use(state, state.bolt.offcuts[1], :rival) is not none
}
