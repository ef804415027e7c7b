// The `hint` command.
import ../bolt { Taken }
import ../report
import ../session {
  after_typing, as_seen, choices_after, do_as_advised, gained, her_move, is_list_waiting, start,
  turns_of,
}

test "a hint to halve an offcut says which half to take" {
  var sitting = after_typing(1, "cut A left 3").sitting
  expect sitting.respond("hint")
    == ["Hint: cut B top 3, to get the bottom 3x3 as the crown of the cap."]
  expect choices_after(edit sitting, "cut B top 3") == [
    "  1. the top 3x3 as the back of the waistcoat",
    "  2. the bottom 3x3 as the back of the waistcoat",
    "  3. the bottom 3x3 as the crown of the cap",
  ]
}

test "a hint gives the cut that wins me the duel, though it takes nothing" {
  var sitting = after_typing(374, "a r 2,b t 4,3,a b 3,c r 2,c l 4,c l 2,2,b t 1,c l 1").sitting
  expect sitting.respond("hint") == ["Hint: cut A top 1."]
  expect sitting.respond("cut A top 1").last() == "You win, 24 to 19."
}

test "following the hints plays a duel to its verdict, within 80 columns" (seed: Int) {
  var sitting = start(seed, :apprentice, :player).0, answer = List<Text>()
  while not sitting.is_finished() {
    hint = sitting.respond("hint")[0]
    advice = hint.trim_prefix("Hint: ").trim_suffix(".")
    before = copy sitting.state
    answer = sitting.respond(advice.cut(',').0)
    if is_list_waiting(sitting) { answer = sitting.respond("1") }
    expect sitting.state != before
    expect hint.char_count() <= 80 and answer.all(line => line.char_count() <= 80)
  }

  expect answer.last_items(2) == report.verdict(sitting.state)
}

test "doing as a hint says gets me the very piece that Ama would take" (seed: Int) {
  for sitting in turns_of(seed) {
    meant = her_move(sitting)
    pick = meant.pick else continue

    var follower = copy sitting
    hint = follower.respond("hint")[0]
    offer = do_as_advised(edit follower, hint.trim_prefix("Hint: "))
    taken = gained(sitting.state, follower.state)
    expect taken == Taken { piece: pick.piece, need: pick.need }
    expect offer == as_seen(taken, sitting.state.bolt.offcuts[meant.at])
  }
}
