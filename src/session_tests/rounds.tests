// A move, Ama's reply, and what is told of them.
import random
import ../commands
import ../game { Game }
import ../helpers { duel, play_and_tell, random_move, snip }
import ../orders { Tailor }
import ../report
import ../rival
import ../session { after_typing, news, quick_skills, seated_at, start, type_move }

test "an offcut that fits can be picked up" {
  var state = duel([:headwrap, :sash], [:shirt])
  snip(edit state, 0, :left, 5)
  snip(edit state, 1, :top, 2)
  var sitting = seated_at(state)
  expect sitting.respond("take c").has("  Your headwrap order is finished, and earns 5!")
}

test "Ama picks up the panel that wins her the duel" {
  typed = "a l 2,b t 5,1,a l 2,d l 3,d l 5,b l 8,d l 2,d t 1,a l 10,c l 2,a l 2"
  expect after_typing(44, typed).answer.last_items(7).join("\n") == """
    Ama takes the 4x2 as the right front of the waistcoat.
      Ama's apron order is lost: not enough cloth is left for it.
      Your dress order is lost: not enough cloth is left for it.
      Ama's waistcoat order is finished, and earns 19!
      To the scrap basket: 5x1.
    The table is bare. Of 162 squares, 117 became panels and 45 scraps.
    Ama wins, 57 to 50.
    """
}

test "the journeyman takes a win too, though it costs her a richer order" {
  typed = "a b 3,b r 3,2,c r 1,c t 1,c l 5,c l 4,1,b r 3,a t 1,b t 1"
  expect news(after_typing(27, typed, :journeyman).answer) == """
    You cut 1 off the top of the 5x3.
      To the scrap basket: 5x1.
    Ama takes the 5x2 as the cloth of the headwrap.
      Ama's headwrap order is finished, and earns 5!
      Ama's dress order is lost: not enough cloth is left for it.
      Your waistcoat order is lost: not enough cloth is left for it.
      To the scrap basket: 12x1, 12x1.
    The table is bare. Of 162 squares, 100 became panels and 62 scraps.
    Ama wins, 62 to 41.
    """
}

test "a long list of scraps goes on to the next line" {
  typed = "a r 1,a r 6,c r 1,a l 1,d l 2,c l 2,f b 4,a t 3,h b 3,g l 1,c b 2,c t 1"
  expect news(after_typing(921, typed).answer) == """
    You cut 1 off the top of the 1x5.
      To the scrap basket: 1x1.
    Ama cuts 1 off the left of the 2x5.
      Your headwrap order is lost: not enough cloth is left for it.
      Your dress order is lost: not enough cloth is left for it.
      To the scrap basket: 1x5, 1x9, 1x6, 2x3, 3x3, 1x4, 1x6, 3x3, 1x5, 1x4, 1x7,
      3x3.
    The table is bare. Of 162 squares, 48 became panels and 114 scraps.
    Ama wins, 58 to 0.
    """
}

test "a turn that sweeps up 19 offcuts is told within 80 columns" {
  // Both tailors' cuts are given, so that the table doesn't depend on how Ama plays.
  cuts = """
    a r 1,a r 3,c l 1,a r 1,c l 1,a r 3,g l 1,a b 2,a r 4,j r 1
    j l 1,a r 1,b b 4,a b 3,g l 1,o r 2,a l 1,a b 1,i l 1,h r 3
    """
  var state = Game(orders.deal(50), :player)
  for line in cuts.split_in(ascii_set(",\n")) {
    some(:play(:cut(name, cut))) = commands.parse(line) else panic("not a cut")
    state.play(state.moves_for(name[0] - 'A', cut).last() else panic("no move"))
  }

  var sitting = seated_at(state)
  expect sitting.respond("h t 1").last_items(4).join("\n") == """
      To the scrap basket: 7x1, 1x7, 4x1, 1x4, 2x3, 1x9, 1x4, 1x7, 1x7, 1x7, 1x7,
      7x1, 1x9, 1x9, 1x9, 1x9, 1x9, 1x9, 1x5.
    The table is bare. Of 162 squares, 27 became panels and 135 scraps.
    Ama wins, 38 to 0.
    """
}

test "each round shows the new table, both turns, and then the prompt or the verdict" (
  seed: Int,
  first: Tailor,
) {
  skill = each(quick_skills)
  var (sitting, answer) = start(seed, skill, first)
  var state = Game(orders.deal(seed), first), my_rng = random.new(seed), her_rng = random.new(seed)
  var told = List<Text>()
  loop {
    if state.turn is :rival and not state.is_over() {
      reply = rival.choose(state, skill, edit her_rng)
      told += play_and_tell(edit state, reply)
    }

    var expected: List<Text> = [""]
    expected += report.overview(state) + [""] + told
    expected += if state.is_over() { report.verdict(state) } else { ["Your cut?"] }
    expect sitting.state == state and answer.last_items(expected.size) == expected
    expect expected.all(line => line.char_count() <= 80)
    if state.is_over() { break }

    move = random_move(state, edit my_rng)
    answer = type_move(edit sitting, move)
    told = play_and_tell(edit state, move)
  }

  expect sitting.is_finished()
}
