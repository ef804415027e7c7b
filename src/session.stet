// One sitting at the table: answers each of the player's lines, and plays Ama's turns.
import random
import ./cloth { Cut }
import ./commands
import ./game { Game, Move }
import ./orders { Tailor }
import ./picture { label }
import ./report
import ./rival { Skill }

const rules = """
  You and Ama have bought one bolt of cloth, and you take turns to cut it.
  Make one straight cut right across an offcut. If either part then fits one of
  your orders exactly, you take it. Whatever you leave, Ama may cut next.

  Sizes are width x height, and the grain runs from left to right. A panel marked
  ↔ or ↕ has to lie as it's written, and any other may be turned. One marked
  @ (mango) or * (star) needs that motif on its center square.

  A garment pays its fee when you have all of its panels. Cloth that no order can
  use goes to the scraps (░). When the table is bare, the higher fees win.
  """

pub type Session {
  pub readonly state: Game,
  skill: Skill,
  rng: random.Rng,
  choices: List<Move> = [],  // The ways to finish a cut that's waiting for the player to choose.
  has_quit: Bool = false,
}

// Deals a duel, and returns it with what to print first.
pub fn start(seed: Int, skill: Skill, first: Tailor) -> (Session, List<Text>) {
  var session = Session { state: Game(orders.deal(seed), first), skill, rng: random.new(seed) }
  var lines: List<Text> = ["TAILORS SHARING A BOLT: deal {seed}, against Ama the {skill.name}", ""]
  lines += [rules, "", commands.summary]
  told = if first is :rival { session.play_rival() } else { [] }
  lines += session.show(told)
  (session, lines)
}

pub fn Session.is_finished(self) -> Bool { @has_quit or @state.is_over() }

// Returns the lines to print in answer.
pub fn Session.respond(edit self, line: Str) -> List<Text> {
  require not @is_finished()

  command =
    commands.parse(line) else return ["That isn't a command. Try \"cut A left 3\", or \"help\"."]

  match command {
    :cut(name, cut) => @with_offcut(name, cut)
    :pick_up(name) => @with_offcut(name, none)
    :value(name) => report.uses(@state, @find(name) else return no_such_offcut(name))
    :choose(number) => @choose(number)
    :hint => [@hint()]
    :look => @show([])
    :help => [rules, "", commands.summary]
    :blank => [@prompt()]
    :quit => {
      @has_quit = true
      []
    }
  }
}

fn Session.find(self, name: Str) -> Size? {
  for at in 0..@state.bolt.offcuts.size {
    if label(at) == name { return at }
  }

  none
}

fn no_such_offcut(name: Str) -> List<Text> { ["There's no offcut {name} on the table."] }

// Plays a cut or a pick-up, or asks first if it leaves a choice of what to take.
fn Session.with_offcut(edit self, name: Str, cut: Cut?) -> List<Text> {
  at = @find(name) else return no_such_offcut(name)
  piece = "{name} is {@state.bolt.offcuts[at].size_text()}"
  moves = @state.moves_for(at, cut) catch refusal {
    return match refusal {
      :cut_misses => ["{piece}, so that cut would miss it. Leave some cloth on both sides."]
      :does_not_fit => ["{piece}, and doesn't fit any of your orders as it lies."]
      :no_such_piece | :must_take => panic("the offcut was found, and no pick was named")
    }
  }

  if moves is [only] { return @play_round(only) }
  @choices = moves
  [@prompt()]
}

fn Session.choose(edit self, number: Int) -> List<Text> {
  if not (1 <= number <= @choices.size) { return ["There's no choice {number}.", @prompt()] }
  @play_round(@choices[number - 1])
}

// It draws from a copy of the generator, so that asking doesn't change what Ama does later.
fn Session.hint(self) -> Text {
  var rng = copy @rng
  move = rival.choose(@state, @skill, edit rng)
  offcut = @state.bolt.offcuts[move.at]
  taking = if move.pick is some(pick) { ", to get {report.offer_text(pick, offcut)}" } else { "" }
  "Hint: {commands.spell(label(move.at), move.cut)}{taking}."
}

fn Session.play_round(edit self, move: Move) -> List<Text> {
  @choices.clear()
  var told = @play(move)
  if not @state.is_over() { told += @play_rival() }
  @show(told)
}

fn Session.play_rival(edit self) -> List<Text> { @play(rival.choose(@state, @skill, edit @rng)) }

fn Session.play(edit self, move: Move) -> List<Text> {
  before = copy @state
  @state.play(move) catch _ { panic("the game refused a move that it had listed") }
  report.turn(before, move, @state)
}

// The news comes after the picture, so that it's still in view on a short screen.
fn Session.show(self, news: [Text]) -> List<Text> {
  var lines: List<Text> = [""]
  lines += report.overview(@state) + [""]
  lines.extend(news)
  if @state.is_over() { lines += report.verdict(@state) } else { lines.push(@prompt()) }
  lines
}

fn Session.prompt(self) -> Text {
  if @choices.is_empty() { return "Your cut?" }
  var text = "Which will you take? Type its number, or make a different cut."
  for index, move in @choices {
    pick = move.pick else panic("a choice is always between picks")
    text.add("\n  {index + 1}. {report.offer_text(pick, @state.bolt.offcuts[move.at])}")
  }

  text
}
