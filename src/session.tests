// The helpers for typing into a session, and then the tests that are about no one command.
import ./bolt { Taken }
import ./cloth { Piece, Side }
import ./helpers { duel, play_and_tell, random_move, snip }

// Two levels show that the one that I chose is used. The master is too slow for so many duels.
pub const quick_skills = [Skill.apprentice, Skill.journeyman]

// A duel that's under way, with the answer to the last line typed, and to all of them.
pub data Replay { sitting: Session, answer: List<Text>, all_answers: List<Text> }

// Starts a duel, and types these lines. Commas or line breaks part them.
pub fn after_typing(
  seed: Int,
  lines: Str,
  skill: Skill = :apprentice,
  first: Tailor = :player,
) -> Replay {
  var replay = Replay { sitting: start(seed, skill, first).0, answer: [], all_answers: [] }
  for line in lines.split_in(ascii_set(",\n")) {
    replay.answer = replay.sitting.respond(line)
    replay.all_answers += replay.answer
  }

  replay
}

// Sits the player down at this position, against the apprentice.
pub fn seated_at(take state: Game) -> Session {
  Session { state, skill: :apprentice, rng: random.new(0) }
}

// The player is on turn, and B is a 5x9 whose top would do for a headwrap or a trouser leg.
pub fn with_a_strip() -> Session {
  var state = duel([:headwrap, :trousers], [:shirt])
  snip(edit state, 0, :left, 5)
  snip(edit state, 0, :right, 1)
  seated_at(state)
}

// A is a 7x2 with the only mango for my dress's collar, and any 4x2 of it would ruin that.
pub fn with_one_place_for_a_collar() -> Replay {
  after_typing(1224, "a t 6,b l 7,b l 4,d t 3,1,c t 1,a l 3,c l 3,b t 3,take e")
}

// Returns the session at each of the player's turns in one duel. The player cuts at random, which
// leaves more kinds of offcut about than good play does.
pub fn turns_of(seed: Int) -> List<Session> {
  var sitting = start(seed, :apprentice, :player).0, rng = random.new(seed)
  var turns = List<Session>()
  while not sitting.is_finished() {
    turns.push(sitting)
    _ = sitting.play_round(rng.choice(sitting.state.moves()) else panic("no move"))
  }

  turns
}

// Types a move, and then its number if a list comes up. Returns the last answer.
pub fn type_move(edit sitting: Session, move: Move) -> List<Text> {
  offcut = sitting.state.bolt.offcuts[move.at]
  answer = sitting.respond(commands.spell(label(move.at), move.cut))
  if not is_list_waiting(sitting) { return answer }

  Pick { piece, need } = move.pick else panic("a list came up with nothing to take")
  index = offers(sitting).find(as_seen(Taken { piece, need }, offcut)) else panic("it isn't listed")
  sitting.respond("{index + 1}")
}

// Types an advised move, and then its choice if a list comes up. Returns what it said I'd get.
pub fn do_as_advised(edit sitting: Session, advice: Str) -> Text {
  (command, some(offer)) =
    advice.trim_suffix(".").cut_text(", to get ") else panic("the advice doesn't say what to get")
  _ = sitting.respond(command)
  if is_list_waiting(sitting) {
    lines = offers(sitting)
    expect lines.count(line => line == offer) == 1
    _ = sitting.respond("{(lines.find_where(line => line == offer) else panic("counted")) + 1}")
  }

  offer
}

// Returns the order books that an answer shows: their heading, and a row for each of the five fees.
pub fn books(answer: [Text]) -> Text {
  heading = answer.find_where(line => line.starts_with("Your orders")) else panic("no books")
  answer[heading..heading + 6].join("\n")
}

// Returns what an answer says below the table.
pub fn news(answer: [Text]) -> Text {
  gap = answer.find_last_where(line => line.is_empty()) else panic("no table")
  answer[gap + 1..].join("\n")
}

pub fn choices_after(edit sitting: Session, cut: Str) -> List<Text> {
  sitting.respond(cut)[0].lines()[1..].map(line => "{line}")
}

// Returns what each line of the list offers, without its number.
pub fn offers(sitting: Session) -> List<Text> {
  sitting.prompt().lines()[1..].map(line => "{line.cut_text(". ").1 else panic("no number")}")
}

pub fn is_list_waiting(sitting: Session) -> Bool { not sitting.choices.is_empty() }

// Returns the move that Ama would make in the player's place.
pub fn her_move(sitting: Session) -> Move {
  var rng = copy sitting.rng
  rival.choose(sitting.state, sitting.skill, edit rng)
}

// Returns the panel that the player took between two positions.
pub fn gained(before: Game, after: Game) -> Taken {
  after.bolt.panels[before.bolt.panels.size..].first_where(taken => taken.need.tailor == :player)
    else panic("the player took nothing")
}

// Says what was taken from an offcut, going just by where the two lie in the picture.
pub fn as_seen(taken: Taken, offcut: Piece) -> Text {
  Taken { piece, need } = taken
  half = if 2 * piece.area() != offcut.area() {
    ""
  } else if piece.width < offcut.width {
    if piece.x == offcut.x { "left " } else { "right " }
  } else {
    if piece.y == offcut.y { "top " } else { "bottom " }
  }

  size = "{piece.width}x{piece.height}"
  "the {half}{size} as the {need.panel.title} of the {need.panel.garment.name}"
}

// Says whether two sessions are the same, except that `a` has taken back `more_undone` more moves.
// Generators can't be compared, so this compares the next number that each would give.
pub fn is_same(a: Session, b: Session, more_undone: Int = 0) -> Bool {
  var a_rng = copy a.rng, b_rng = copy b.rng
  a.state == b.state
    and a.choices == b.choices
    and a.earlier.map(point => point.state) == b.earlier.map(point => point.state)
    and a.moves_taken_back == b.moves_taken_back + more_undone
    and a.has_quit == b.has_quit
    and a_rng.float() == b_rng.float()
}

test "an offcut that fits can be picked up" {
  var state = duel([:headwrap, :sash], [:shirt])
  snip(edit state, 0, :left, 5)
  snip(edit state, 1, :top, 2)
  var sitting = seated_at(state)
  expect sitting.respond("take c").has("  Your headwrap order is finished, and earns 5!")
}

test "asking questions doesn't change the duel" (seed: Int) {
  var quiet = start(seed, :apprentice, :player).0
  var curious = copy quiet
  for line in ["hint", "look", "cuts", "try a t 2", "value a", "help", ""] {
    _ = curious.respond(line)
  }

  expect curious.respond("a l 9") == quiet.respond("a l 9")
}

// Few labels and small numbers, so that many of these lines are real moves.
type Small = Int where 0 <= it <= 6
type Typed = cut(Small, Side, Small) | pick_up(Small) | choose(Small) | other(Text)

test "whatever I type, it's my turn again or the duel is over" (seed: Int, typed: List<Typed>) {
  var sitting = start(seed, :apprentice, :rival).0
  for entry in typed {
    if sitting.is_finished() { break }
    answer = sitting.respond(match entry {
      :cut(at, side, depth) => "{label(at)} {side.name} {depth}"
      :pick_up(at) => "take {label(at)}"
      :choose(number) => "{number}"
      :other(text) => text
    })

    expect sitting.is_finished() or (sitting.state.turn == :player and not answer.is_empty())
  }
}

test "each round shows the new table, both turns, and then the prompt or the verdict" (
  seed: Int,
  first: Tailor,
) {
  skill = each(quick_skills)
  var (sitting, answer) = start(seed, skill, first)
  var state = Game(orders.deal(seed), first), my_rng = random.new(seed), her_rng = random.new(seed)
  var told = List<Text>()
  loop {
    if state.turn is :rival and not state.is_over() {
      reply = rival.choose(state, skill, edit her_rng)
      told += play_and_tell(edit state, reply)
    }

    var expected: List<Text> = [""]
    expected += report.overview(state) + [""] + told
    expected += if state.is_over() { report.verdict(state) } else { ["Your cut?"] }
    expect sitting.state == state and answer.last_items(expected.size) == expected
    expect expected.all(line => line.char_count() <= 80)
    if state.is_over() { break }

    move = random_move(state, edit my_rng)
    answer = type_move(edit sitting, move)
    told = play_and_tell(edit state, move)
  }

  expect sitting.is_finished()
}

test "a question is answered for this table, the offcut that I named and the rival that I chose" (
  seed: Int,
) {
  skill = each(quick_skills)
  for turn in turns_of(seed) {
    var sitting = Session { ..turn, skill }, rng = copy turn.rng
    state = turn.state
    expect sitting.respond("look")[1..] == report.overview(state) + ["", "Your cut?"]
    for at in 0..state.bolt.offcuts.size {
      expect sitting.respond("value {label(at)}") == report.uses(state, at)
    }

    meant = rival.choose(state, skill, edit rng)
    expect sitting.respond("hint")[0].trim_suffix(".").cut(',').0
      == "Hint: {commands.spell(label(meant.at), meant.cut)}"
  }
}

test "a turn that sweeps up 19 offcuts is told within 80 columns" {
  // Both tailors' cuts are given, so that the table doesn't depend on how Ama plays.
  cuts = """
    a r 1,a r 3,c l 1,a r 1,c l 1,a r 3,g l 1,a b 2,a r 4,j r 1
    j l 1,a r 1,b b 4,a b 3,g l 1,o r 2,a l 1,a b 1,i l 1,h r 3
    """
  var state = Game(orders.deal(50), :player)
  for line in cuts.split_in(ascii_set(",\n")) {
    some(:play(:cut(name, cut))) = commands.parse(line) else panic("not a cut")
    state.play(state.moves_for(name[0] - 'A', cut).last() else panic("no move"))
  }

  var sitting = seated_at(state)
  expect sitting.respond("h t 1").last_items(4).join("\n") == """
      To the scrap basket: 7x1, 1x7, 4x1, 1x4, 2x3, 1x9, 1x4, 1x7, 1x7, 1x7, 1x7,
      7x1, 1x9, 1x9, 1x9, 1x9, 1x9, 1x9, 1x5.
    The table is bare. Of 162 squares, 27 became panels and 135 scraps.
    Ama wins, 38 to 0.
    """
}

test "my trousers are lost when the only cloth for them would give just one leg" {
  var Replay { sitting, answer, .. } = after_typing(21, "a l 8,b l 4,a r 4,a l 3")
  expect answer.last_items(5).join("\n") == """
    You cut 3 off the left of the 6x6.
      Your trousers order is lost: not enough cloth is left for it.
    Ama cuts 2 off the top of the 3x6.
    Ama takes the 3x4 as the body of the shirt.
    Your cut?
    """
  expect answer.any(line => line.starts_with(" 12 trousers   lost"))

  values = sitting.respond("value C")
  expect values[0] == "C, the 5x3, could give you:"
  expect not values.any(line => line.contains("trousers"))
}

test "one round can lose orders from both books, on either tailor's cut" {
  answer = after_typing(297, "a l 2,a t 2,d r 6,a t 2").answer
  expect books(answer) == """
    Your orders: 0 earned                 Ama's orders: 0 earned
      5 sash       6x2:A                    5 apron      4x2:A
     12 blouse     lost                    12 skirt      lost
     15 dress      4x2:A  3x1@             15 kaftan     ✓  3x1*
     19 shirt      lost                    19 waistcoat  ✓  4x2↔:A  4x2↔:A
     26 bib        lost                    26 cap        3x3@:E
    """
  expect news(answer) == """
    You cut 2 off the top of the 16x4.
      Ama's skirt order is lost: not enough cloth is left for it.
    Ama cuts 1 off the top of the 10x3.
      Your blouse order is lost: not enough cloth is left for it.
      Your shirt order is lost: not enough cloth is left for it.
      Your bib order is lost: not enough cloth is left for it.
      To the scrap basket: 10x1.
    Your cut?
    """
}

test "a 3x6 has the squares for my skirt, but can't give both of its panels" {
  answer = after_typing(253, "a l 3,b b 3,a b 2").answer
  expect books(answer) == """
    Your orders: 0 earned                 Ama's orders: 0 earned
      5 apron      4x2:A                    5 sash       6x2:A
     12 skirt      lost                    12 trousers   5x2↔:A  5x2↔:A
     15 dress      4x2:A  3x1@             15 kaftan     5x2:A  3x1*:C
     19 waistcoat  ✓  4x2↔:A  4x2↔:A       19 shirt      ✓  2x3↕:C  2x3↕:C
     26 bib        3x3*                    26 cap        3x3@:C
    """
  expect news(answer) == """
    You cut 2 off the bottom of the 15x6.
    Ama cuts 2 off the top of the 15x4.
      Your skirt order is lost: not enough cloth is left for it.
    Your cut?
    """
}

test "Ama's cut loses two of my orders as it finishes one of hers" {
  answer = after_typing(124, "a r 7,a l 5,b l 3,a l 3").answer
  expect books(answer) == """
    Your orders: 0 earned                 Ama's orders: 5 earned
      5 apron      4x2:B                    5 sash       ✓ sewn
     12 trousers   lost                    12 skirt      2x4↕:B  2x4↕:B
     15 dress      4x2:B  3x1@             15 kaftan     5x2:B  3x1*
     19 waistcoat  lost                    19 shirt      ✓  2x3↕:B  2x3↕:B
     26 cap        3x3@                    26 bib        3x3*:C
    """
  expect news(answer) == """
    You cut 3 off the left of the 6x6.
    Ama cuts 2 off the left of the 5x6.
    Ama takes the 2x6 as the band of the sash.
      Ama's sash order is finished, and earns 5!
      Your trousers order is lost: not enough cloth is left for it.
      Your waistcoat order is lost: not enough cloth is left for it.
    Your cut?
    """
}

test "a 4x4 keeps Ama's skirt open, as an exact fit" {
  answer = after_typing(714, "a t 4,a t 2").answer
  expect books(answer) == """
    Your orders: 0 earned                 Ama's orders: 0 earned
      5 headwrap   5x2:D                    5 sash       6x2:D
     12 blouse     4x3:A  3x2↔:D           12 skirt      2x4↕:C  2x4↕:C
     15 dress      4x2:C  3x1@             15 kaftan     5x2:D  3x1*:A
     19 shirt      4x3:A  2x3↕:A  2x3↕:A   19 waistcoat  3x3:A  4x2↔:C  4x2↔:C
     26 cap        3x3@                    26 bib        3x3*:B
    """
  expect news(answer) == """
    You cut 2 off the top of the 18x5.
    Ama cuts 1 off the bottom of the 14x4.
    Your cut?
    """
}

test "a 5x4 keeps my trousers open, though other orders want the same cloth" {
  answer = after_typing(447, "a l 8,b b 4,a r 4,b r 3,a l 3,b l 3").answer
  expect books(answer) == """
    Your orders: 0 earned                 Ama's orders: 26 earned
      5 sash       6x2:C                    5 headwrap   5x2:A
     12 trousers   5x2↔:B  5x2↔:B          12 blouse     ✓  3x2↔:A
     15 dress      4x2:B  3x1@             15 kaftan     ✓  3x1*:E
     19 waistcoat  3x3:A  4x2↔:C  4x2↔:C   19 shirt      ✓  2x3↕:E  2x3↕:E
     26 bib        3x3*                    26 cap        ✓ sewn
    """
  expect news(answer) == """
    You cut 3 off the left of the 8x4.
    Ama cuts 2 off the left of the 5x5.
    Ama takes the 2x5 as the body of the kaftan.
    Your cut?
    """
}

test "an order is lost once its body and its collar both need the same cloth" {
  typed = "a l 9,c r 3,a r 3,a t 1,b l 4,a l 3,f l 1,c r 1,b t 3,a t 4,b l 2,c l 1"
  answer = after_typing(218, typed).answer
  expect books(answer) == """
    Your orders: 5 earned                 Ama's orders: 46 earned
      5 headwrap   ✓ sewn                   5 apron      ✓ sewn
     12 skirt      lost                    12 trousers   lost
     15 dress      lost                    15 kaftan     ✓ sewn
     19 waistcoat  lost                    19 shirt      ✓  ✓  2x3↕:B
     26 bib        lost                    26 cap        ✓ sewn
    """
  expect news(answer) == """
    You cut 1 off the left of the 2x3.
      To the scrap basket: 1x3, 1x3.
    Ama cuts 1 off the right of the 3x3.
    Ama takes the 2x3 as the left sleeve of the shirt.
      Your dress order is lost: not enough cloth is left for it.
      To the scrap basket: 1x3.
    Your cut?
    """
}

test "the duel ends in the turn that loses the last open order" {
  typed = "a l 7,c b 4,b b 1,a l 4,a t 2,c l 1,a r 1,d t 3,a t 2,a b 2,b t 1"
  answer = after_typing(49, typed).answer
  expect books(answer) == """
    Your orders: 20 earned                Ama's orders: 65 earned
      5 sash       ✓ sewn                   5 apron      ✓ sewn
     12 trousers   lost                    12 skirt      lost
     15 dress      ✓ sewn                  15 kaftan     ✓ sewn
     19 shirt      lost                    19 waistcoat  ✓ sewn
     26 bib        lost                    26 cap        ✓ sewn
    """
  expect news(answer) == """
    You cut 1 off the top of the 3x4.
      Ama's skirt order is lost: not enough cloth is left for it.
      To the scrap basket: 3x1.
    Ama cuts 1 off the left of the 3x4.
    Ama takes the 2x4 as the front of the apron.
      Ama's apron order is finished, and earns 5!
      Your shirt order is lost: not enough cloth is left for it.
      To the scrap basket: 1x4, 4x2, 3x3, 4x2.
    The table is bare. Of 162 squares, 90 became panels and 72 scraps.
    Ama wins, 65 to 20.
    """
}

test "the help lists the commands" {
  expect after_typing(21, "help").answer.join("\n").ends_with("""
      cut A left 3   cut a strip 3 deep off offcut A's left, right, top or bottom
      cut B 6x2      cut a piece 6 wide and 2 high from offcut B's top left corner
      take B         pick up an offcut that fits as it lies, in place of a cut
      value B        list all that an offcut could give to each order book
      cuts           list the moves that would give you a panel now
      try A left 3   see what a move would do, and what Ama could take next
      undo           take back your last move, and Ama's reply
      hint           ask what Ama would do in your place
      look           show the table again
      help, quit
    """)
}

test "Ama picks up the panel that wins her the duel" {
  typed = "a l 2,b t 5,1,a l 2,d l 3,d l 5,b l 8,d l 2,d t 1,a l 10,c l 2,a l 2"
  expect after_typing(44, typed).answer.last_items(7).join("\n") == """
    Ama takes the 4x2 as the right front of the waistcoat.
      Ama's apron order is lost: not enough cloth is left for it.
      Your dress order is lost: not enough cloth is left for it.
      Ama's waistcoat order is finished, and earns 19!
      To the scrap basket: 5x1.
    The table is bare. Of 162 squares, 117 became panels and 45 scraps.
    Ama wins, 57 to 50.
    """
}

test "the journeyman takes a win too, though it costs her a richer order" {
  typed = "a b 3,b r 3,2,c r 1,c t 1,c l 5,c l 4,1,b r 3,a t 1,b t 1"
  expect news(after_typing(27, typed, :journeyman).answer) == """
    You cut 1 off the top of the 5x3.
      To the scrap basket: 5x1.
    Ama takes the 5x2 as the cloth of the headwrap.
      Ama's headwrap order is finished, and earns 5!
      Ama's dress order is lost: not enough cloth is left for it.
      Your waistcoat order is lost: not enough cloth is left for it.
      To the scrap basket: 12x1, 12x1.
    The table is bare. Of 162 squares, 100 became panels and 62 scraps.
    Ama wins, 62 to 41.
    """
}

test "a long list of scraps goes on to the next line" {
  typed = "a r 1,a r 6,c r 1,a l 1,d l 2,c l 2,f b 4,a t 3,h b 3,g l 1,c b 2,c t 1"
  expect news(after_typing(921, typed).answer) == """
    You cut 1 off the top of the 1x5.
      To the scrap basket: 1x1.
    Ama cuts 1 off the left of the 2x5.
      Your headwrap order is lost: not enough cloth is left for it.
      Your dress order is lost: not enough cloth is left for it.
      To the scrap basket: 1x5, 1x9, 1x6, 2x3, 3x3, 1x4, 1x6, 3x3, 1x5, 1x4, 1x7,
      3x3.
    The table is bare. Of 162 squares, 48 became panels and 114 scraps.
    Ama wins, 58 to 0.
    """
}
