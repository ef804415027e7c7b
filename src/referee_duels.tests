// Checks the game, and what it prints, against the referee in referee.tests.
import random
import ./cloth { Cut, Side }
import ./game { Game }
import ./helpers { random_move }
import ./layout
import ./orders { Garment, Tailor }
import ./picture { label }
import ./referee { Outcome, Rect, Referee, cut_for, divide, news, typed, written }
import ./report
import ./session

fn rect(piece: cloth.Piece) -> Rect {
  Rect { left: piece.x, top: piece.y, right: piece.x + piece.width, bottom: piece.y + piece.height }
}

fn outcome_of(state: Game, move: game.Move) -> Outcome {
  from = rect(state.bolt.offcuts[move.at])
  taken = move.pick.map(pick => (rect(pick.piece), pick.need))
  Outcome { from, parts: divide(from, move.cut), taken }
}

// A referee who joins a duel that's under way.
fn referee_for(state: Game) -> Referee {
  Referee {
    deal: state.deal,
    turn: state.turn,
    table: state.bolt.offcuts.map(piece => rect(piece)),
    held: state.bolt.panels.map(taken => taken.need),
  }
}

// A position, as the game and the referee each have it.
data Position { state: Game, referee: Referee }
data Turn { before: Position, move: game.Move, after: Position }

// Plays a random duel to its end, with the referee following each move.
fn refereed_duel(seed: Int, first: Tailor) -> List<Turn> {
  deal = orders.deal(seed)
  var now = Position { state: Game(deal, first), referee: Referee { deal, turn: first } }
  var turns = List<Turn>(), rng = random.new(seed)
  while not now.state.is_over() {
    before = copy now
    move = random_move(now.state, edit rng)
    now.referee.apply(outcome_of(now.state, move))
    now.state.play(move)
    turns.push(Turn { before, move, after: now })
  }

  expect not turns.is_empty()
  turns
}

fn single_spaced(lines: [Text]) -> List<Text> { lines.map(line => line.words().list().join(" ")) }

// Reads the sizes off the lines about the scraps, in no special order.
fn sizes_in(lines: [Text]) -> List<Text> {
  line = lines.join("\n").replace("\n  ", " ")
  sizes =
    line.strip_prefix("  To the scrap basket: ")?.strip_suffix(".") else panic("not about scraps")
  sizes.split_text(", ").map(size => "{size}").sorted()
}

// The picture has a row for each row of squares, and one above and below each for the cuts.
const picture_rows = 2 * cloth.bolt_height + 1

fn expect_books(state: Game, referee: Referee) {
  // The books come just below the picture. The referee doesn't letter the offcuts itself.
  offcuts = state.bolt.offcuts.map(piece => rect(piece))
  (mine, hers) = (referee.book(:player, offcuts), referee.book(:rival, offcuts))
  shown = report.overview(state)
  expect shown[..picture_rows] == picture.draw(state.bolt, referee.deal.print)
  for row, line in single_spaced(shown[picture_rows..picture_rows + mine.size]) {
    expect line == "{mine[row]} {hers[row]}"
  }
}

fn expect_values(state: Game, referee: Referee) {
  wanted = referee.wanted()
  var rows: List<Text> = ["Offcut Worth to you Worth to Ama"]
  for at, piece in state.bolt.offcuts {
    r = rect(piece)
    var row = "{label(at)} {r.size()}", listed = List<Text>()
    for (tailor, whom) in [(Tailor.player, "you"), (Tailor.rival, "Ama")] {
      best_first = wanted
        .filter(need => need.tailor == tailor)
        .filter_map(need => referee.use_for(r, need))
        .sorted_by(use => -use.cents)
      row += " {best_first.first()?.text else "-"}"
      ending = if best_first.is_empty() { " nothing." } else { ":" }
      listed.push("{label(at)}, the {r.size()}, could give {whom}{ending}")
      listed += best_first.map(use => "{use.text}: the {use.panel.title}, {written(use.panel)}")
    }

    rows.push(row)
    expect single_spaced(report.uses(state, at)) == listed
  }

  expect single_spaced(report.overview(state).last_items(rows.size)) == rows
}

// The same line, measured from the opposite side.
fn mirrored(cut: Cut, piece: cloth.Piece) -> Cut {
  side: Side = match cut.side {
    :left => :right
    :right => :left
    :top => :bottom
    :bottom => :top
  }

  Cut { side, depth: piece.extent(side) - cut.depth }
}

// Types a move, and takes the first choice if a list comes up.
fn type_and_choose(edit sitting: session.Session, line: Str) {
  if sitting.respond(line)[0].starts_with("Which will you take?") { _ = sitting.respond("1") }
}

test "a whole duel goes as the referee says" (seed: Int, first: Tailor) {
  for turn in refereed_duel(seed, first) {
    moves = turn.before.state.moves()
    outcomes = turn.before.referee.outcomes()
    expect moves.size == outcomes.size
    expect Set.of(moves.map(move => outcome_of(turn.before.state, move))) == outcomes

    Position { state, referee } = turn.after
    expect state.turn == referee.turn and state.wanted == referee.wanted()
    expect Set.of(state.bolt.offcuts.map(piece => rect(piece))) == Set.of(referee.table)
    for tailor in Tailor.all { expect state.earned(tailor) == referee.fees(tailor) }
    expect state.is_over() == referee.table.is_empty()
  }
}

// Random duels seldom leave a whole garment to one tight offcut, so this tries every small one.
test "an offcut has a layout for a garment just when straight cuts can free its panels" {
  panels = each(Garment.all).panels()
  referee = Referee { deal: orders.deal(1), turn: :player }
  for width in 1..=10 {
    for height in 1..=9 {
      piece = cloth.Piece { x: 0, y: 0, width, height }
      expect layout.can_lay_out(referee.deal.print, [piece], panels)
        == referee.could_give_all(rect(piece), panels)
    }
  }
}

test "each turn, the books and the verdict are told as the referee saw them" (
  seed: Int,
  first: Tailor,
) {
  for turn in refereed_duel(seed, first) {
    Turn { before, move, after } = turn
    Position { state, referee } = after
    var told = report.turn(before.state, move, state)
    if not referee.swept.is_empty() {
      at = told.find_where(line => line.contains("scrap basket")) else panic("no scraps are told")
      expect sizes_in(told.split_off(at)) == referee.swept.map(r => r.size()).sorted()
    }

    expect told == news(before.referee, move.cut, outcome_of(before.state, move), referee)
    expect_books(state, referee)
    if state.is_over() { expect report.verdict(state) == referee.verdict() }
  }
}

test "each offcut is valued for both books as the referee works it out" (seed: Int) {
  for turn in refereed_duel(seed, :player) { expect_values(turn.before.state, turn.before.referee) }
}

test "cuts lists just the panels that the referee would let me take, in order" (
  seed: Int,
  first: Tailor,
) {
  for turn in refereed_duel(seed, first) {
    Position { state, referee } = turn.before
    if state.turn is :player {
      expect report.takes(state) == referee.listing(state.bolt.offcuts.map(piece => rect(piece)))
    }
  }
}

// The panels of one order seldom compete for cloth in the duels above. Here motifs are scarce, and
// the tailors take nothing that they can avoid, so whole orders are left to small offcuts.
test "when cloth is tight, the books, the values and cuts go by what keeps the order" (seed: Int) {
  var rng = random.new(seed), deal = orders.deal(seed)
  deal.print.retain(_ => rng.below(4) == 0)
  var state = Game(deal, :player)
  while not state.is_over() {
    referee = referee_for(state)
    expect_books(state, referee)
    expect_values(state, referee)
    expect report.takes(state) == referee.listing(referee.table)

    var moves = state.moves()
    rng.shuffle(edit moves)
    state.play(moves.first_where(move => move.pick is none) else moves[0])
  }
}

test "try tells of a move, and of each choice's number, as the referee sees it" (
  seed: Int,
  first: Tailor,
) {
  var sitting = session.start(seed, :apprentice, first).0, rng = random.new(seed)
  while not sitting.is_finished() {
    state = copy sitting.state
    referee = referee_for(state)

    // The last move that's tried is played.
    for round in 1..=4 {
      move = random_move(state, edit rng)
      offcut = state.bolt.offcuts[move.at]
      cut = move.cut.map(line => if round % 2 == 0 { line } else { mirrored(line, offcut) })
      (heading, blocks) = referee.preview(rect(offcut), cut)
      expect sitting.respond("try {typed(move.at, cut)}") == heading + blocks.flat_map(all => all)

      if blocks.size > 1 or round == 4 { _ = sitting.respond(typed(move.at, cut)) }
      if blocks.size == 1 { continue }
      for index, block in blocks { expect sitting.respond("try {index + 1}") == heading + block }
      if round == 4 { _ = sitting.respond("{rng.below(blocks.size) + 1}") }
    }
  }
}

test "a cut by size frees just that corner, and does what try said it would" (
  seed: Int,
  first: Tailor,
) {
  var sitting = session.start(seed, :apprentice, first).0, rng = random.new(seed)
  while not sitting.is_finished() {
    state = copy sitting.state
    referee = referee_for(state)
    move = random_move(state, edit rng)
    Outcome { from, parts, .. } = outcome_of(state, move)
    corner = parts[0]
    line = "{label(move.at)} {corner.size()}"
    cut = cut_for(corner, from)

    (heading, blocks) = referee.preview(from, cut)
    expect sitting.respond("try {line}") == heading + blocks.flat_map(all => all)

    choices = referee.choices(from, cut)
    var answer = sitting.respond(line)
    chosen = rng.below(choices.size)
    if choices.size > 1 { answer = sitting.respond("{chosen + 1}") }

    outcome = choices[chosen]
    var after = copy referee
    after.apply(outcome)
    told = news(referee, cut, outcome, after)
    gap = answer.find_last_where(row => row.is_empty()) else panic("no table is shown")
    expect answer[gap + 1..].first_items(told.size) == told
    if outcome.taken is some((part, need)) {
      taken = sitting.state.bolt.panels[state.bolt.panels.size]
      expect rect(taken.piece) == part and taken.need == need
    }
  }
}

// No panel has a side longer than 6, so this covers every size that could be suggested.
test "a refusal suggests the turned size just when that gets me a panel" (seed: Int) {
  sizes = List.filled_by(64, n => (n / 8, n % 8))
  var sitting = session.start(seed, :apprentice, :player).0, rng = random.new(seed)
  while not sitting.is_finished() {
    referee = referee_for(sitting.state)
    outcomes = referee.outcomes().keys()
    for at, from in referee.table {
      corners = outcomes.filter_map(outcome => {
        (part, _) = try outcome.taken
        if outcome.from == from and part == outcome.parts[0] { part.size() } else { none }
      })

      for (width, height) in sizes {
        answer = sitting.respond("try {label(at)} {width}x{height}")
        if not answer[0].contains("can't be cut to") { continue }
        expect sitting.respond("{label(at)} {width}x{height}") == answer

        turned = "{height}x{width}"
        command = "cut {label(at)} {turned}"
        suggestions = answer.filter(line => line.starts_with("Turned"))
        expect suggestions.size == Int(corners.has(turned))
        if suggestions.is_empty() { continue }
        expect answer.last() == "Turned, it would give you a panel: {command}."

        var follower = copy sitting
        type_and_choose(edit follower, command)
        taken = follower.state.bolt.panels[referee.held.size]
        expect taken.need.tailor == :player and rect(taken.piece).size() == turned
      }
    }

    move = random_move(sitting.state, edit rng)
    type_and_choose(edit sitting, typed(move.at, move.cut))
  }
}
