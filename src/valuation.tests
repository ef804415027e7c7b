import ./helpers { duel, snip }

test "one offcut has a different worth in each book" {
  var state = duel([:trousers, :sash], [:apron, :cap])
  snip(edit state, 0, :left, 5)
  strip = state.bolt.offcuts[1]

  // 12 coins, with both legs one cut away, and 26 coins that are two cuts away.
  expect appraise(state, strip, :player)
    == Appraisal { need: Need { tailor: :player, panel: :trousers_left }, cuts: 1, cents: 507 }
  expect appraise(state, strip, :rival)
    == Appraisal { need: Need { tailor: :rival, panel: :cap_crown }, cuts: 2, cents: 1170 }
}

test "an offcut that only my rival can use is worth nothing to me" {
  var state = duel([:trousers], [:cap])
  snip(edit state, 0, :left, 3)
  expect appraise(state, state.bolt.offcuts[1], :player) is none
  expect appraise(state, state.bolt.offcuts[1], :rival) is not none
}

test "a book gains as its panel comes closer, and is worth just its fees at the end" {
  var state = duel([:cap], [:apron])
  expect book_worth(state, :rival) == 225
  snip(edit state, 0, :left, 4)
  expect book_worth(state, :rival) == 325
  snip(edit state, 1, :top, 2)
  expect book_worth(state, :rival) == 500 and book_worth(state, :player) == 0
}
