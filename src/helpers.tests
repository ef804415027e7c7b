// Ways for tests to set up a duel and play it.
import ./cloth { Cut, Side }
import ./fitting { Spot }
import ./game { Game }
import ./orders { Deal, Garment, Order }

// Starts a duel with the player on turn. The bolt's only motif is a mango near its top left corner.
pub fn duel(player: [Garment], rival: [Garment]) -> Game {
  books = player.map(garment => Order { tailor: :player, garment })
    + rival.map(garment => Order { tailor: :rival, garment })
  Game(Deal { print: [Spot { x: 1, y: 1, motif: :mango }], orders: books }, :player)
}

// Makes a cut, and takes the first thing that fits.
pub fn snip(edit state: Game, at: Int, side: Side, depth: Int) {
  state.play(state.moves_for(at, Cut { side, depth })[0])
}
