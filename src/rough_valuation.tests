import ./helpers { duel, snip }

test "a book gains as its panel comes closer, and is worth just its fees at the end" {
  var state = duel([:cap], [:apron])
  expect rough_book_worth(state, :rival) == 225
  snip(edit state, 0, :left, 4)
  expect rough_book_worth(state, :rival) == 325
  snip(edit state, 1, :top, 2)
  expect rough_book_worth(state, :rival) == 500 and rough_book_worth(state, :player) == 0
}
