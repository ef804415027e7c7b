// Ways for tests to set up a duel and play it.
import random
import ./cloth { Cut, Side }
import ./fitting { Spot }
import ./game { Game, Move }
import ./orders { Deal, Garment, Order, Tailor }

// Starts a duel with the player on turn. The bolt's only motif is a mango near its top left corner.
pub fn duel(player: [Garment], rival: [Garment]) -> Game {
  books = player.map(garment => Order { tailor: :player, garment })
    + rival.map(garment => Order { tailor: :rival, garment })
  Game(Deal { print: [Spot { x: 1, y: 1, motif: :mango }], orders: books }, :player)
}

// Makes a cut, and takes the first thing that fits.
pub fn snip(edit state: Game, at: Int, side: Side, depth: Int) {
  state.play(state.moves_for(at, Cut { side, depth })[0])
}

// Random cuts alone would seldom finish a garment, so this usually takes a panel if it can.
pub fn random_move(state: Game, edit rng: random.Rng) -> Move {
  moves = state.moves()
  takes = moves.filter(move => move.pick is not none)
  rng.choice(if takes.is_empty() or rng.below(4) == 0 { moves } else { takes })
    else panic("a tailor has no move")
}

// Returns every position of one random duel, from the whole bolt to the bare table.
pub fn positions(seed: Int) -> List<Game> {
  var state = Game(orders.deal(seed), :player), rng = random.new(seed)
  var seen: List<Game> = [state]
  while not state.is_over() {
    state.play(random_move(state, edit rng))
    seen.push(state)
  }

  seen
}
