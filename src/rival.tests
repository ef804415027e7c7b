import ./helpers { duel, played, snip }
import ./orders { Order }

fn reply(edit state: Game, skill: Skill) {
  var rng = random.new(0)
  state.play(choose(state, skill, edit rng))
}

test "finishes a garment that it's handed" {
  var state = duel([:sash], [:cap])
  snip(edit state, 0, :left, 3)
  reply(edit state, each(Skill.all))
  expect state.earned(:rival) == 26
}

test "spoils a rich panel that's one cut away" {
  var state = duel([:cap], [:trousers])
  snip(edit state, 0, :left, 3)
  reply(edit state, each(Skill.all))
  expect not state.is_open(Order { tailor: :player, garment: :cap })
}

// Tries every line of play, with no shortcuts.
fn plain_lead(state: Game, turns: Int) -> Int {
  if turns == 0 or state.is_over() {
    return rough_book_worth(state, state.turn) - rough_book_worth(state, state.turn.other())
  }

  state.moves().map(move => plain_worth(state, move, turns)).max() else panic("no move")
}

fn plain_worth(state: Game, move: Move, turns: Int) -> Int {
  -plain_lead(played(state, move), turns - 1)
}

test "with no win at hand, the search finds as good a move as trying everything does" {
  skill = each(Skill.all)
  var compared = 0
  for seed in 0..4 {
    var state = Game(orders.deal(seed), :player), rng = random.new(seed)
    while not state.is_over() {
      can_win = state.moves().any(move => final_lead(state, move) > 0)

      // Trying everything four turns deep is only quick when little cloth is left.
      if not can_win and (skill is not :master or state.moves().size <= 20) {
        move = choose(state, skill, edit rng)
        expect plain_worth(state, move, skill.turns_ahead) == plain_lead(state, skill.turns_ahead)
        compared += 1
      }

      state.play(choose(state, :apprentice, edit rng))
    }
  }

  expect compared >= 5
}

test "a journeyman beats an apprentice in most duels, and both finish garments" {
  var wins = 0, apprentice_fees = 0
  for seed in 0..20 {
    var state = Game(orders.deal(seed), :player), rng = random.new(seed)
    while not state.is_over() {
      state.play(
        choose(state, if state.turn is :player { :apprentice } else { :journeyman }, edit rng)
      )
    }

    if state.leader() == :rival { wins += 1 }
    apprentice_fees += state.earned(:player)
  }

  expect wins > 10 and apprentice_fees > 20 * 15
}

test "spoils a skirt by leaving room for just one of its panels" {
  var state = duel([:skirt], [])
  snip(edit state, 0, :left, 3)
  snip(edit state, 1, :top, 1)
  snip(edit state, 0, :left, 1)
  snip(edit state, 0, :top, 3)
  snip(edit state, 0, :top, 3)
  expect state.bolt.offcuts.map(piece => piece.size_text()) == ["3x8"]

  // Any cut across a 3x8 leaves one 2x4, but only some leave two.
  reply(edit state, each(Skill.all))
  expect state.is_over() and state.earned(:player) == 0
}

// Returns the lead of the tailor who makes this move, or 0 if the duel goes on after it.
fn final_lead(state: Game, move: Move) -> Int {
  end = played(state, move)
  if not end.wanted.is_empty() { return 0 }
  mine = end.earned(:player) - end.earned(:rival)
  if state.turn is :player { mine } else { -mine }
}

test "at every level, either tailor takes the widest win that there is, as luck orders them" (
  seed: Int,
) {
  for state in helpers.positions(seed) {
    var moves = state.moves(), luck = random.new(seed)
    luck.shuffle(edit moves)
    leads = moves.map(move => final_lead(state, move))
    widest = leads.max() else continue
    if widest <= 0 { continue }

    for skill in Skill.all {
      var rng = random.new(seed)
      expect moves.find(choose(state, skill, edit rng)) == leads.find(widest)
    }
  }
}
