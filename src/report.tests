import random
import ./helpers { cut_move, duel, play_and_tell, played, snip }

test "the books show what's taken, lacking, within one cut and lost" {
  var state = duel([:headwrap, :shirt, :cap], [:trousers, :dress])
  snip(edit state, 0, :left, 2)
  snip(edit state, 0, :left, 5)
  snip(edit state, 1, :bottom, 3)

  // B is a 2x6, but either 2x4 of it would ruin the only mango for the dress's collar.
  expect books(state).join("\n") == """
    Your orders: 0 earned                 Ama's orders: 0 earned
      5 headwrap   5x2:B                   12 trousers   5x2↔:C  5x2↔:C
     19 shirt      4x3  ✓  2x3↕:B          15 dress      4x2  3x1@
     26 cap        lost
    """
}

test "each offcut is valued for both books" {
  var state = duel([:trousers], [:cap])
  snip(edit state, 0, :left, 3)
  expect offcuts(state).join("\n") == """
    Offcut  Worth to you                  Worth to Ama
    A 15x9   2.4 trousers, 2 cuts            -
    B 3x9      -                          16.9 cap, 1 cut
    """
  expect uses(state, 1).join("\n") == """
    B, the 3x9, could give you nothing.
    B, the 3x9, could give Ama:
    16.9 cap, 1 cut: the crown, 3x3@
    """
}

test "a duel is told turn by turn" {
  var state = duel([:cap], [:waistcoat, :headwrap])
  expect play_and_tell(edit state, cut_move(state, 0, :left, 5))
    == ["You cut 5 off the left of the 18x9."]
  expect play_and_tell(edit state, cut_move(state, 1, :top, 2)).join("\n") == """
    Ama cuts 2 off the top of the 5x9.
    Ama takes the 5x2 as the cloth of the headwrap.
      Your cap order is lost: not enough cloth is left for it.
      Ama's headwrap order is finished, and earns 5!
    """
  expect play_and_tell(edit state, cut_move(state, 1, :left, 1)).join("\n") == """
    You cut 1 off the left of the 5x7.
      To the scrap basket: 1x7.
    """
}

test "the verdict names the winner and accounts for the cloth" {
  var won = duel([:cap], [])
  snip(edit won, 0, :left, 3)
  var drawn = copy won
  snip(edit won, 0, :bottom, 1)
  snip(edit won, 0, :top, 3)
  expect verdict(won)
    == ["The table is bare. Of 162 squares, 9 became panels and 153 scraps.", "You win, 26 to 0."]

  snip(edit drawn, 0, :left, 1)
  expect verdict(drawn)[1] == "It's a draw, at 0 each."

  var lost = duel([], [:cap])
  snip(edit lost, 0, :left, 3)
  snip(edit lost, 0, :top, 3)
  expect verdict(lost)[1] == "Ama wins, 26 to 0."
}

// Random duels never crowd the table, so here both tailors leave as many offcuts as they can.
test "whatever is said of a crowded table, or of any move on it, fits in 80 columns" (seed: Int) {
  var state = Game(orders.deal(seed), :player), rng = random.new(seed)
  while not state.is_over() {
    var lines = overview(state) + takes(state), moves = state.moves()
    for at in 0..state.bolt.offcuts.size { lines += uses(state, at) }
    for move in moves {
      next = played(state, move)
      lines += turn(state, move, next) + forecast(state, move, next)
    }

    expect lines.filter(line => line.char_count() > 80) == []

    rng.shuffle(edit moves)
    state = moves.map(move => played(state, move)).max_by(next => next.bolt.offcuts.size)
      else panic("a tailor has no move")
  }
}
