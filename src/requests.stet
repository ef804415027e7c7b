// Finds the legal moves that a typed request could mean, or the reason that there are none.
import ./cloth { Cut, Misfit }
import ./commands { Request, TypedSize }
import ./game { Game, Move }
import ./picture { label }

// Why a request names no legal move. `at` is the offcut that it named.
pub type Refused =
  | no_such_offcut(label: Text)
  | no_such_choice(Int)
  | cut_misses(at: Size)
  | does_not_fit(at: Size)
  | bad_size(at: Size, TypedSize, Misfit)

// Lists the moves that a request could mean. There are several if it leaves a choice of what to
// take. `choices` is the list that's waiting, which a number chooses from.
pub fn moves_for(state: Game, choices: [Move], take request: Request) -> List<Move> {
  match take request {
    :cut(name, cut) => moves_on(state, offcut_named(state, name), cut)
    :cut_to(name, size) => moves_to_size(state, offcut_named(state, name), size)
    :pick_up(name) => moves_on(state, offcut_named(state, name), none)
    :choose(number) if 1 <= number <= choices.size => [choices[number - 1]]
    :choose(number) => fail Refused.no_such_choice(number)
  }
}

// This is a legal move, and one that the request could mean.
pub spec fn could_mean(state: Game, choices: [Move], request: Request, move: Move) -> Bool {
  state.allows(move) and match request {
    :cut(name, cut) => find(state, name) == move.at and move.cut == cut
    :cut_to(name, typed) => find(state, name) == move.at
      and typed.dimensions is some(size)
      and cloth.frees_corner(state.bolt.offcuts[move.at], move.cut, size)
    :pick_up(name) => find(state, name) == move.at and move.cut is none
    :choose(number) => choices.get(number - 1) == move
  }
}

pub fn offcut_named(state: Game, take name: Text) -> Size {
  find(state, name) else fail Refused.no_such_offcut(name)
}

fn find(state: Game, name: Str) -> Size? {
  claim if result is some(at) { at < state.bolt.offcuts.size and label(at) == name }
  claim if result is none {
    every at in 0..state.bolt.offcuts.size { label(at) != name }
  }

  // The claims on `Session.respond` assume that this returns. `label` recurses once for each
  // letter.
  claim terminates
  claim never panics except ["deep recursion"]

  for at in 0..state.bolt.offcuts.size {
    if label(at) == name { return at }
  }

  none
}

fn moves_to_size(state: Game, at: Size, take typed: TypedSize) -> List<Move> {
  size = typed.dimensions else fail Refused.bad_size(at, typed, :out_of_range)
  cut = state.bolt.offcuts[at].cut_to(size) catch misfit {
    fail Refused.bad_size(at, typed, misfit)
  }

  moves_on(state, at, cut)
}

fn moves_on(state: Game, at: Size, cut: Cut?) -> List<Move> {
  state.moves_for(at, cut) catch refusal {
    match refusal {
      :cut_misses => fail Refused.cut_misses(at)
      :does_not_fit => fail Refused.does_not_fit(at)
      :no_such_piece | :must_take => panic("the offcut was found, and no pick was named")
    }
  }
}
