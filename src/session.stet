// One sitting at the table: answers each of the player's lines, and plays Ama's turns. It
// decides what is said, and leaves the words to report.stet.
part session_terms

import random
import ./bolt { Taken }
import ./commands { Command, Request }
import ./game { Game, Move, Pick, most_turns, turns_left }
import ./orders { Tailor }
import ./report
import ./requests { could_mean }
import ./rival { Skill }

// How things stood before one of the player's moves. The generator is kept too, so that the same
// move gets the same reply again.
type Checkpoint { state: Game, rng: random.Rng }
  claim @state.turn is :player and not @state.is_over()

pub type Session {
  pub readonly state: Game,
  skill: Skill,
  rng: random.Rng,
  choices: List<Move> = [],  // The ways to finish a cut that's waiting for the player to choose.
  earlier: List<Checkpoint> = [],  // One for each of the player's moves that stands, oldest first.
  moves_taken_back: Int = 0,
  has_quit: Bool = false,
}
  // Whenever a line is read, it's my turn.
  claim @state.turn is :player or @state.is_over()

  // A list that's waiting is never stale: each of its choices is a legal take from this table.
  claim every move in @choices { @state.allows(move) and move.pick is not none }

  // The duel comes to an end: each move that stands has used up some of the turns that the bolt
  // had.
  claim @earlier.size + turns_left(@state.bolt.offcuts) <= most_turns
  claim every moves, point in @earlier {
    moves + turns_left(point.state.bolt.offcuts) <= most_turns
  }

// Deals a duel, and returns it with what to print first.
pub fn start(seed: Int, skill: Skill, first: Tailor) -> (Session, List<Text>) {
  // There's nothing to take back yet, so a cut that Ama opens with stays.
  claim succeeds and result.0.earlier.is_empty() and result.0.moves_taken_back == 0

  var state = Game(orders.deal(seed), first), rng = random.new(seed)
  told = if first is :rival { play_rival(edit state, skill, edit rng) } else { [] }
  session = Session { state, skill, rng }
  lines = report.welcome(seed, skill) + session.show(told)
  (session, lines)
}

pub fn Session.is_finished(self) -> Bool { @has_quit or @state.is_over() }

// Returns the lines to print in answer.
pub fn Session.respond(edit self, line: Str) -> List<Text> {
  require not @is_finished()

  // Only a legal move, `undo` and `quit` change anything.
  spec asked = commands.parse(line)
  claim if not (old self).is_asked_to_change(asked) { has_stood_still(old self, self) }
  claim if asked is some(:undo) { has_undone(old self, self) }
  claim @has_quit == (asked is some(:quit))

  // A legal move is played, or else its choices are listed. A number gets me its very piece.
  claim every move: Move {
    if (old self).is_asked_for(asked, move) {
      Session.play_round called
        or (has_listed(old self, self, asked) and @choices == @state.moves_for(move.at, move.cut))
    }
  }

  claim if asked is some(:play(:choose(number))) { has_got_choice(old self, self, number) }

  // At most one move is played. It's one that I asked for, and it can be taken back.
  claim Session.play_round.calls.size <= 1
  claim if Session.play_round called { has_moved_on(old self, self) }
  claim before Session.play_round(sitting, move) {
    identical(sitting, old self) and (old self).is_asked_for(asked, move)
  }

  // A line leads to the same moves, in the same order, whether it's tried or played.
  claim before Session.preview(sitting, moves) {
    identical(sitting, old self)
      and asked is some(:preview(request))
      and moves == sitting.moves_for(request)
  }

  claim before Session.play_or_ask(sitting, moves) {
    identical(sitting, old self)
      and asked is some(:play(request))
      and moves == sitting.moves_for(request)
  }

  // These answer at once, since they never wait for Ama's search.
  claim if asked is some(:cuts | :preview(_) | :undo) { rival.choose never called }

  command = commands.parse(line) else return [report.not_a_command]
  match take command {
    :play(request) => @play_or_ask(@moves_for(request))
    :preview(request) => @preview(@moves_for(request))
    :value(name) => report.uses(@state, requests.offcut_named(@state, name))
    :cuts => report.takes(@state)
    :undo => @undo()
    :hint => [@hint()]
    :look => @show([])
    :help => report.help()
    :blank => [report.prompt(@state, @choices)]
    :quit => {
      @has_quit = true
      []
    }
  } catch requests.Refused(refused) {
    report.refusal(@state, @choices, refused)
  }
}

fn Session.moves_for(self, take request: Request) -> List<Move> {
  // Whether it's then tried or played, each is a legal move that the request could mean.
  claim if succeeds {
    every move in result { could_mean(@state, @choices, old request, move) }
  }

  requests.moves_for(@state, @choices, request)
}

// Plays the move if there's just one, and otherwise asks which to play.
fn Session.play_or_ask(edit self, take moves: List<Move>) -> List<Text> {
  proved require every move in moves {
    @state.allows(move) and (moves.size == 1 or move.pick is not none)
  }

  if moves is [only] { return @play_round(only) }
  @choices = moves
  [report.prompt(@state, @choices)]
}

// Tells what each of these moves would do, by playing it on a copy. They all make the same cut.
fn Session.preview(self, moves: [Move]) -> List<Text> {
  proved require not moves.is_empty() and every move in moves { @state.allows(move) }

  var lines = List<Text>()
  first = moves[0]
  if first.cut is some(cut) { lines.push(report.parts(@state.bolt.offcuts[first.at], cut)) }
  for move in moves {
    var after = copy @state
    _ = play(edit after, move)
    lines += report.forecast(@state, move, after)
  }

  lines
}

// Drops a list that's waiting, or else takes back the player's last move and Ama's reply.
fn Session.undo(edit self) -> List<Text> {
  if not @choices.is_empty() {
    @choices.clear()
    return [report.list_dropped, report.prompt(@state, @choices)]
  }

  Checkpoint { state, rng } = @earlier.pop() else return [report.nothing_to_undo]
  @state = state
  @rng = rng
  @moves_taken_back += 1
  @show([report.move_undone])
}

// It draws from a copy of the generator, so that asking doesn't change what Ama does later.
fn Session.hint(self) -> Text {
  var rng = copy @rng
  move = rival.choose(@state, @skill, edit rng)
  report.hint(@state, move)
}

// Shows the table and this news, and then the prompt or the verdict.
fn Session.show(self, news: [Text]) -> List<Text> {
  ending: List<Text> = if @state.is_over() {
    report.verdict(@state, @moves_taken_back)
  } else {
    [report.prompt(@state, @choices)]
  }

  report.screen(@state, news) + ending
}

fn Session.play_round(edit self, move: Move) -> List<Text> {
  proved require @state.allows(move)

  // This move and no other is played as my turn, and then no list is waiting.
  claim any play(_, played) returned _ { played == move }
  claim before play(state, played) {
    if state.turn is :player { identical(state, old @state) and played == move }
  }

  claim if move.pick is some(pick) { has_gained(old @state, @state, pick) }
  claim @choices.is_empty()
  claim has_moved_on(old self, self)

  // Nothing that was taken back has any bearing on how the round goes.
  claim identical((@state, @rng), after_round(old @state, old @skill, old @rng, move))

  @choices.clear()
  @earlier.push(Checkpoint { state: @state, rng: @rng })
  var told = play(edit @state, move)
  if not @state.is_over() { told += play_rival(edit @state, @skill, edit @rng) }
  @show(told)
}

fn play_rival(edit state: Game, skill: Skill, edit rng: random.Rng) -> List<Text> {
  claim succeeds and state.turn != old state.turn

  move = rival.choose(state, skill, edit rng)
  play(edit state, move)
}

fn play(edit state: Game, move: Move) -> List<Text> {
  proved require state.allows(move)

  claim Game.play.calls.size == 1 and any Game.play(_, played) returned _ { played == move }
  claim state.turn != old state.turn

  before = copy state
  state.play(move) catch _ { panic("the game refused a move that it had listed") }
  report.turn(before, move, state)
}
