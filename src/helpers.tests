// Ways for tests to set up a duel and play it.
import random
import ./cloth { Cut, Height, Piece, Side, Width }
import ./fitting { Spot }
import ./game { Game, Move }
import ./orders { Deal, Garment, Order, Tailor }
import ./report

// A piece in the top left corner of the bolt.
pub fn corner(width: Width, height: Height) -> Piece { Piece { x: 0, y: 0, width, height } }

// Starts a duel with the player on turn. The bolt's only motif is a mango near its top left corner.
pub fn duel(player: [Garment], rival: [Garment]) -> Game {
  books = player.map(garment => Order { tailor: :player, garment })
    + rival.map(garment => Order { tailor: :rival, garment })
  Game(Deal { print: [Spot { x: 1, y: 1, motif: :mango }], orders: books }, :player)
}

// The move that makes this cut, and takes the first thing that fits.
pub fn cut_move(state: Game, at: Int, side: Side, depth: Int) -> Move {
  state.moves_for(at, Cut { side, depth })[0]
}

pub fn snip(edit state: Game, at: Int, side: Side, depth: Int) {
  state.play(cut_move(state, at, side, depth))
}

// Returns the position after a legal move, which is played on a copy.
pub fn played(take state: Game, move: Move) -> Game {
  state.play(move) catch _ { panic("the game refused a move that it had listed") }
  state
}

// Plays a move, and returns its report.
pub fn play_and_tell(edit state: Game, move: Move) -> List<Text> {
  before = copy state
  state.play(move)
  report.turn(before, move, state)
}

// Random cuts alone would seldom finish a garment, so this usually takes a panel if it can.
pub fn random_move(state: Game, edit rng: random.Rng) -> Move {
  moves = state.moves()
  takes = moves.filter(move => move.pick is not none)
  rng.choice(if takes.is_empty() or rng.below(4) == 0 { moves } else { takes })
    else panic("a tailor has no move")
}

// Returns every position of one random duel, from the whole bolt to the bare table.
pub fn positions(seed: Int) -> List<Game> {
  var state = Game(orders.deal(seed), :player), rng = random.new(seed)
  var seen: List<Game> = [state]
  while not state.is_over() {
    state.play(random_move(state, edit rng))
    seen.push(state)
  }

  seen
}
