// How the computer chooses a move: it takes a win if there is one, and otherwise looks a few turns
// ahead, and compares the two order books.
import random
import ./game { Game, Move }
import ./orders { Tailor }
import ./rough_valuation { rough_book_worth }

pub table Skill | turns_ahead: Int {
  apprentice    | 1
  journeyman    | 2
  master        | 4
}

// This is beyond any lead, and unlike the ends of Int, it can be negated.
const unbounded = 1_000_000_000

// The latest move to do well, for each number of turns that the search has left. These only change
// the order in which later turns are tried, and never which move is chosen.
type Killers = Map<Int, Move>

// Returns the best move for the tailor on turn. `rng` decides among moves that are equally good.
pub fn choose(state: Game, skill: Skill, edit rng: random.Rng) -> Move {
  require not state.is_over()

  claim succeeds and state.allows(result)
  claim terminates

  // If a move would win the duel at once, the one that's chosen does, by at least as much.
  claim succeeds and every move in state.moves() {
    could_be = after(copy state, move)
    will_be = after(copy state, result)
    if could_be.is_over() and could_be.leader() == state.turn {
      will_be.is_over() and margin(will_be, state.turn) >= margin(could_be, state.turn)
    }
  }

  var moves = state.moves()
  rng.shuffle(edit moves)

  // The search goes by estimates, which can rate open orders above a win that's certain.
  if widest_win(state, moves) is some(win) { return win }

  var best: Move? = none, best_lead = -unbounded, killers = Killers()
  for move in likeliest_first(state, moves) {
    next = after(copy state, move)
    lead = -lead_after(next, skill.turns_ahead - 1, -unbounded, -best_lead, edit killers)
    if lead > best_lead {
      best = move
      best_lead = lead
    }
  }

  best else panic("any offcut on the table can be cut")
}

// Of the moves that end the duel with the tailor on turn ahead, returns the first of the widest.
fn widest_win(state: Game, moves: [Move]) -> Move? {
  moves
    .filter(move => {
      end = after(copy state, move)
      end.is_over() and end.leader() == state.turn
    })
    .max_by(move => margin(after(copy state, move), state.turn))
}

// Returns how much more this tailor has earned than the other.
fn margin(state: Game, tailor: Tailor) -> Int {
  state.earned(tailor) - state.earned(tailor.other())
}

// Returns how far the tailor on turn will be ahead after this many turns, if both play well.
// This is an alpha-beta search: an answer at or beyond `floor` or `ceiling` is only a bound.
fn lead_after(state: Game, turns: Int, floor: Int, ceiling: Int, edit killers: Killers) -> Int {
  proved require turns >= 0
  decreases turns

  claim never fails

  if turns == 0 or state.is_over() { return lead(state) }

  var best = floor, moves = state.moves()

  // A move that did well in one position often does well in the next, and may spare us the rest.
  if killers.get(turns) is some(killer) and moves.find(killer) is some(at) {
    next = after(copy state, moves.remove(at))
    best = max(best, -lead_after(next, turns - 1, -ceiling, -best, edit killers))
    if best >= ceiling { return best }
  }

  // Sorting the last turn's moves would value them all, so it could save nothing.
  if turns > 1 { moves = likeliest_first(state, moves) }
  for move in moves {
    reached = -lead_after(after(copy state, move), turns - 1, -ceiling, -best, edit killers)
    if reached <= best { continue }
    best = reached
    killers[turns] = move
    if best >= ceiling { break }
  }

  best
}

fn lead(state: Game) -> Int {
  rough_book_worth(state, state.turn) - rough_book_worth(state, state.turn.other())
}

// Trying the good moves first lets the search skip more.
fn likeliest_first(state: Game, moves: [Move]) -> List<Move> {
  claim every move in result { moves.has(move) }

  var scored = moves.map(move => (lead(after(copy state, move)), move))
  scored.sort_by(entry => entry.0)
  scored.map(entry => entry.1)
}

fn after(take state: Game, move: Move) -> Game {
  state.play(move) catch _ { panic("the game refused a move that it had listed") }
  state
}
