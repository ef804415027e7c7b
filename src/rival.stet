// How the computer chooses a move: it looks a few turns ahead, and compares the two order books.
import random
import ./game { Game, Move }
import ./valuation { book_worth }

pub table Skill | turns_ahead: Int {
  apprentice    | 1
  journeyman    | 2
  master        | 4
}

// This is beyond any lead, and unlike the ends of Int, it can be negated.
const unbounded = 1_000_000_000

// Returns the best move for the tailor on turn. `rng` decides among moves that are equally good.
pub fn choose(state: Game, skill: Skill, edit rng: random.Rng) -> Move {
  require not state.is_over()

  claim succeeds and state.allows(result)
  claim terminates

  var moves = state.moves()
  rng.shuffle(edit moves)

  var best: Move? = none, best_lead = -unbounded
  for (move, next) in likeliest_first(state, moves) {
    lead = -lead_after(next, skill.turns_ahead - 1, -unbounded, -best_lead)
    if lead > best_lead {
      best = move
      best_lead = lead
    }
  }

  best else panic("any offcut on the table can be cut")
}

// Returns how far the tailor on turn will be ahead after this many turns, if both play well.
// This is an alpha-beta search: an answer at or beyond `floor` or `ceiling` is only a bound.
fn lead_after(state: Game, turns: Int, floor: Int, ceiling: Int) -> Int {
  proved require turns >= 0
  decreases turns

  claim never fails

  if turns == 0 or state.is_over() { return lead(state) }

  var best = floor
  if turns == 1 {
    // Sorting these would value them all, so it could save nothing.
    for move in state.moves() {
      best = max(best, -lead(after(copy state, move)))
      if best >= ceiling { break }
    }
  } else {
    for (_, next) in likeliest_first(state, state.moves()) {
      best = max(best, -lead_after(next, turns - 1, -ceiling, -best))
      if best >= ceiling { break }
    }
  }

  best
}

fn lead(state: Game) -> Int {
  book_worth(state, state.turn) - book_worth(state, state.turn.other())
}

// Pairs each move with what it leads to. Trying the good ones first lets the search skip more.
fn likeliest_first(state: Game, moves: [Move]) -> List<(Move, Game)> {
  claim every pair in result { moves.has(pair.0) }

  var scored = moves.map(move => {
    next = after(copy state, move)
    (lead(next), move, next)
  })

  scored.sort_by(entry => entry.0)
  scored.map(((_, move, next)) => (move, next))
}

fn after(take state: Game, move: Move) -> Game {
  state.play(move) catch _ { panic("the game refused a move that it had listed") }
  state
}
