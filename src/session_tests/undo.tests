// The `undo` command.
import random
import ../commands
import ../game { Move }
import ../helpers { random_move }
import ../orders { Tailor }
import ../picture { label }
import ../session { Replay, after_typing, is_same, quick_skills, start, type_move }

test "undo shows the table as it was, and an order that was lost is open again" {
  var Replay { sitting, answer: shown, .. } = after_typing(21, "a l 8,b l 4,a r 4")
  before = copy sitting
  table = shown[..=shown.find_last_where(line => line.is_empty()) else panic("no news")]
  expect sitting.respond("a l 3").any(line => line.starts_with(" 12 trousers   lost"))

  expect sitting.respond("undo") == table + ["You take back your last move.", "Your cut?"]
  expect is_same(sitting, before, more_undone: 1)
  expect sitting.respond("value C").has(" 3.5 trousers, 1 cut: the left leg, 5x2↔")
}

test "I can undo as far as Ama's opening cut, and get the same hint and replies again" {
  var sitting = start(7, each(quick_skills), :rival).0
  opening = copy sitting
  lines = ["hint", "cut A left 5", "cut A top 1"]
  first_time = lines.map(line => sitting.respond(line))

  for _ in 0..2 {
    expect sitting.respond("undo").has("You take back your last move.")
  }

  expect sitting.respond("undo") == ["There's no move to take back."]
  expect is_same(sitting, opening, more_undone: 2)
  expect sitting.state.bolt.offcuts.size == 2
  expect lines.map(line => sitting.respond(line)) == first_time
}

test "while a list is waiting, undo only drops it" {
  var sitting = after_typing(1, "cut A top 2").sitting
  before = copy sitting
  list = sitting.respond("cut C right 3")
  expect sitting.respond("undo") == ["You put that cut aside.", "Your cut?"]
  expect is_same(sitting, before)
  expect sitting.respond("cut C right 3") == list
}

test "taking back a choice doesn't bring back its list" {
  expect after_typing(1, "a t 2,c r 3,2,undo,2").answer == ["There's no choice 2.", "Your cut?"]
}

test "the verdict counts the moves that I took back, and not the lists that I dropped" {
  typed = "undo,a t 2,c r 3,undo,2,c r 3,2,undo,2,c r 3,2,a t 1,a b 1,c b 1,a l 3,b r 3"
  expect after_typing(1, typed).answer.last_items(3) == [
    "The table is bare. Of 162 squares, 42 became panels and 120 scraps.",
    "You took back 1 move.",
    "Ama wins, 46 to 26.",
  ]

  twice = "a t 2,c b 3,a t 2,a t 2,undo,undo,a t 2,a t 2,a t 1,b b 1"
  expect after_typing(38, twice).answer.last_items(2)
    == ["You took back 2 moves.", "It's a draw, at 0 each."]
}

// A move that stands, with the hint before it and the answer to it.
data Standing { move: Move, hint: List<Text>, answer: List<Text> }

test "a duel runs as if I'd typed only the moves that stand" (seed: Int, first: Tailor) {
  skill = each(quick_skills)
  var sitting = start(seed, skill, first).0, rng = random.new(seed)
  var standing = List<Standing>(), undone = 0
  while not sitting.is_finished() {
    move = random_move(sitting.state, edit rng)
    typed = commands.spell(label(move.at), move.cut)
    for line in ["cuts", "try {typed}"] { _ = sitting.respond(line) }

    if rng.below(3) > 0 {
      hint = sitting.respond("hint")
      standing.push(Standing { move, hint, answer: type_move(edit sitting, move) })
    } else if sitting.state.moves_for(move.at, move.cut).size > 1 {
      _ = sitting.respond(typed)
      expect sitting.respond("undo")[0] == "You put that cut aside."
    } else if standing.pop() is none {
      expect sitting.respond("undo") == ["There's no move to take back."]
    } else {
      expect sitting.respond("undo").has("You take back your last move.")
      undone += 1
    }
  }

  var straight = start(seed, skill, first).0
  for step in standing {
    expect straight.respond("hint") == step.hint
    var answer = type_move(edit straight, step.move)
    if straight.is_finished() and undone > 0 {
      answer.insert(
        answer.size - 1,
        "You took back {undone} move{if undone > 1 { "s" } else { "" }}.",
      )
    }

    expect answer == step.answer
  }

  expect is_same(sitting, straight, more_undone: undone)
}
