// The helpers for typing into a session, and then the tests that are about no one command. The
// others are in session_tests/, with a file for each command or subject.
import ./bolt { Taken }
import ./cloth { Piece, Side }
import ./helpers { duel, snip }
import ./picture { label }

// Two levels show that the one that I chose is used. The master is too slow for so many duels.
pub const quick_skills = [Skill.apprentice, Skill.journeyman]

// A duel that's under way, with the answer to the last line typed, and to all of them.
pub data Replay { sitting: Session, answer: List<Text>, all_answers: List<Text> }

// Starts a duel, and types these lines. Commas or line breaks part them.
pub fn after_typing(
  seed: Int,
  lines: Str,
  skill: Skill = :apprentice,
  first: Tailor = :player,
) -> Replay {
  var replay = Replay { sitting: start(seed, skill, first).0, answer: [], all_answers: [] }
  for line in lines.split_in(ascii_set(",\n")) {
    replay.answer = replay.sitting.respond(line)
    replay.all_answers += replay.answer
  }

  replay
}

// Sits the player down at this position, against the apprentice.
pub fn seated_at(take state: Game) -> Session {
  Session { state, skill: :apprentice, rng: random.new(0) }
}

// The player is on turn, and B is a 5x9 whose top would do for a headwrap or a trouser leg.
pub fn with_a_strip() -> Session {
  var state = duel([:headwrap, :trousers], [:shirt])
  snip(edit state, 0, :left, 5)
  snip(edit state, 0, :right, 1)
  seated_at(state)
}

// A is a 7x2 with the only mango for my dress's collar, and any 4x2 of it would ruin that.
pub fn with_one_place_for_a_collar() -> Replay {
  after_typing(1224, "a t 6,b l 7,b l 4,d t 3,1,c t 1,a l 3,c l 3,b t 3,take e")
}

// Returns the session at each of the player's turns in one duel. The player cuts at random, which
// leaves more kinds of offcut about than good play does.
pub fn turns_of(seed: Int) -> List<Session> {
  var sitting = start(seed, :apprentice, :player).0, rng = random.new(seed)
  var turns = List<Session>()
  while not sitting.is_finished() {
    turns.push(sitting)
    _ = sitting.play_round(rng.choice(sitting.state.moves()) else panic("no move"))
  }

  turns
}

// Types a move, and then its number if a list comes up. Returns the last answer.
pub fn type_move(edit sitting: Session, move: Move) -> List<Text> {
  offcut = sitting.state.bolt.offcuts[move.at]
  answer = sitting.respond(commands.spell(label(move.at), move.cut))
  if not is_list_waiting(sitting) { return answer }

  Pick { piece, need } = move.pick else panic("a list came up with nothing to take")
  index = offers(sitting).find(as_seen(Taken { piece, need }, offcut)) else panic("it isn't listed")
  sitting.respond("{index + 1}")
}

// Types an advised move, and then its choice if a list comes up. Returns what it said I'd get.
pub fn do_as_advised(edit sitting: Session, advice: Str) -> Text {
  (command, some(offer)) =
    advice.trim_suffix(".").cut_text(", to get ") else panic("the advice doesn't say what to get")
  _ = sitting.respond(command)
  if is_list_waiting(sitting) {
    lines = offers(sitting)
    expect lines.count(line => line == offer) == 1
    _ = sitting.respond("{(lines.find_where(line => line == offer) else panic("counted")) + 1}")
  }

  offer
}

// Returns the order books that an answer shows: their heading, and a row for each of the five fees.
pub fn books(answer: [Text]) -> Text {
  heading = answer.find_where(line => line.starts_with("Your orders")) else panic("no books")
  answer[heading..heading + 6].join("\n")
}

// Returns what an answer says below the table.
pub fn news(answer: [Text]) -> Text {
  gap = answer.find_last_where(line => line.is_empty()) else panic("no table")
  answer[gap + 1..].join("\n")
}

pub fn choices_after(edit sitting: Session, cut: Str) -> List<Text> {
  sitting.respond(cut)[0].lines()[1..].map(line => "{line}")
}

// Returns what each line of the list offers, without its number.
pub fn offers(sitting: Session) -> List<Text> {
  report.prompt(sitting.state, sitting.choices)
    .lines()[1..]
    .map(line => "{line.cut_text(". ").1 else panic("no number")}")
}

pub fn is_list_waiting(sitting: Session) -> Bool { not sitting.choices.is_empty() }

// Returns the move that Ama would make in the player's place.
pub fn her_move(sitting: Session) -> Move {
  var rng = copy sitting.rng
  rival.choose(sitting.state, sitting.skill, edit rng)
}

// Returns the panel that the player took between two positions.
pub fn gained(before: Game, after: Game) -> Taken {
  after.bolt.panels[before.bolt.panels.size..].first_where(taken => taken.need.tailor == :player)
    else panic("the player took nothing")
}

// Says what was taken from an offcut, going just by where the two lie in the picture.
pub fn as_seen(taken: Taken, offcut: Piece) -> Text {
  Taken { piece, need } = taken
  half = if 2 * piece.area() != offcut.area() {
    ""
  } else if piece.width < offcut.width {
    if piece.x == offcut.x { "left " } else { "right " }
  } else {
    if piece.y == offcut.y { "top " } else { "bottom " }
  }

  size = "{piece.width}x{piece.height}"
  "the {half}{size} as the {need.panel.title} of the {need.panel.garment.name}"
}

// Says whether two sessions are the same, except that `a` has taken back `more_undone` more moves.
// Generators can't be compared, so this compares the next number that each would give.
pub fn is_same(a: Session, b: Session, more_undone: Int = 0) -> Bool {
  var a_rng = copy a.rng, b_rng = copy b.rng
  a.state == b.state
    and a.choices == b.choices
    and a.earlier.map(point => point.state) == b.earlier.map(point => point.state)
    and a.moves_taken_back == b.moves_taken_back + more_undone
    and a.has_quit == b.has_quit
    and a_rng.float() == b_rng.float()
}

test "asking questions doesn't change the duel" (seed: Int) {
  var quiet = start(seed, :apprentice, :player).0
  var curious = copy quiet
  for line in ["hint", "look", "cuts", "try a t 2", "value a", "help", ""] {
    _ = curious.respond(line)
  }

  expect curious.respond("a l 9") == quiet.respond("a l 9")
}

// Few labels and small numbers, so that many of these lines are real moves.
type Small = Int where 0 <= it <= 6
type Typed = cut(Small, Side, Small) | pick_up(Small) | choose(Small) | other(Text)

test "whatever I type, it's my turn again or the duel is over" (seed: Int, typed: List<Typed>) {
  var sitting = start(seed, :apprentice, :rival).0
  for entry in typed {
    if sitting.is_finished() { break }
    answer = sitting.respond(match entry {
      :cut(at, side, depth) => "{label(at)} {side.name} {depth}"
      :pick_up(at) => "take {label(at)}"
      :choose(number) => "{number}"
      :other(text) => text
    })

    expect sitting.is_finished() or (sitting.state.turn == :player and not answer.is_empty())
  }
}

test "a question is answered for this table, the offcut that I named and the rival that I chose" (
  seed: Int,
) {
  skill = each(quick_skills)
  for turn in turns_of(seed) {
    var sitting = Session { ..turn, skill }, rng = copy turn.rng
    state = turn.state
    expect sitting.respond("look")[1..] == report.overview(state) + ["", "Your cut?"]
    for at in 0..state.bolt.offcuts.size {
      expect sitting.respond("value {label(at)}") == report.uses(state, at)
    }

    meant = rival.choose(state, skill, edit rng)
    expect sitting.respond("hint")[0].trim_suffix(".").cut(',').0
      == "Hint: {commands.spell(label(meant.at), meant.cut)}"
  }
}

test "the help lists the commands" {
  expect after_typing(21, "help").answer.join("\n").ends_with("""
      cut A left 3   cut a strip 3 deep off offcut A's left, right, top or bottom
      cut B 6x2      cut a piece 6 wide and 2 high from offcut B's top left corner
      take B         pick up an offcut that fits as it lies, in place of a cut
      value B        list all that an offcut could give to each order book
      cuts           list the moves that would give you a panel now
      try A left 3   see what a move would do, and what Ama could take next
      undo           take back your last move, and Ama's reply
      hint           ask what Ama would do in your place
      look           show the table again
      help, quit
    """)
}
