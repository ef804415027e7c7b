// A slow, plain referee, written from the rules, that follows whole duels beside the real game.
// It uses the deal and the pattern tables, and none of the game's code.
import random
import ./cloth { Cut, Side }
import ./game { Game }
import ./helpers { random_move }
import ./layout
import ./orders { Deal, Garment, Need, Order, Panel, Tailor }
import ./picture { label }
import ./report
import ./session

// The edges of a rectangle. `right` and `bottom` are just past it.
data Rect { left: Int, top: Int, right: Int, bottom: Int }

// What a turn comes to: the piece that it works on, the parts that it leaves, and what it takes.
data Outcome { from: Rect, parts: List<Rect>, taken: (Rect, Need)? }

type Referee {
  deal: Deal,
  turn: Tailor,
  table: List<Rect> = [Rect { left: 0, top: 0, right: 18, bottom: 9 }],
  held: List<Need> = [],
  swept: List<Rect> = [],  // What went to the scraps in the last turn.
}

fn rect(piece: cloth.Piece) -> Rect {
  Rect { left: piece.x, top: piece.y, right: piece.x + piece.width, bottom: piece.y + piece.height }
}

fn Referee.suits(self, r: Rect, panel: Panel) -> Bool {
  shape = panel.shape
  size = (r.right - r.left, r.bottom - r.top)
  is_along = shape.grain != :across and size == (shape.long, shape.short)
  is_across = shape.grain != :along and size == (shape.short, shape.long)
  (is_along or is_across)
    and (shape.motif is none
      or @deal.print.any(
        spot => shape.motif == spot.motif
          and 2 * spot.x + 1 == r.left + r.right
          and 2 * spot.y + 1 == r.top + r.bottom
      ))
}

// Tries the panel in every place in the rectangle, until one that suits it is accepted.
fn Referee.any_place(self, r: Rect, panel: Panel, accepts: fn(Rect) -> Bool) -> Bool {
  shape = panel.shape
  for (width, height) in [(shape.long, shape.short), (shape.short, shape.long)] {
    for left in r.left..=r.right - width {
      for top in r.top..=r.bottom - height {
        place = Rect { left, top, right: left + width, bottom: top + height }
        if @suits(place, panel) and accepts(place) { return true }
      }
    }
  }

  false
}

fn Referee.could_give(self, r: Rect, panel: Panel) -> Bool { @any_place(r, panel, _ => true) }

// Lists every way to deal the panels into two heaps.
fn heaps(panels: [Panel]) -> List<(List<Panel>, List<Panel>)> {
  panel = panels.last() else return [([], [])]
  var ways = List<(List<Panel>, List<Panel>)>()
  for (one, other) in heaps(panels[..panels.size - 1]) {
    ways.push((one + [panel], other))
    ways.push((one, other + [panel]))
  }

  ways
}

// Tries every cut across the rectangle that leaves some of the panels on each side.
fn Referee.could_give_all(self, r: Rect, panels: [Panel]) -> Bool {
  if panels.size < 2 { return panels.all(panel => @could_give(r, panel)) }
  divisions(r)[1..].any(
    parts => heaps(panels).any(
      ((one, other)) => not one.is_empty()
        and not other.is_empty()
        and @could_give_all(parts[0], one)
        and @could_give_all(parts[1], other)
    )
  )
}

// Tries every way to share the panels out among the offcuts.
fn Referee.could_supply(self, offcuts: [Rect], panels: [Panel]) -> Bool {
  first = offcuts.first() else return panels.is_empty()
  heaps(panels).any(
    ((here, elsewhere)) => @could_give_all(first, here) and @could_supply(offcuts[1..], elsewhere)
  )
}

fn Rect.contains(self, inner: Rect) -> Bool {
  @left <= inner.left and inner.right <= @right and @top <= inner.top and inner.bottom <= @bottom
}

// Like `could_give_all`, by cuts that leave this place in the rectangle whole and unused.
fn Referee.could_give_around(self, r: Rect, place: Rect, panels: [Panel]) -> Bool {
  panels.is_empty() or divisions(r)[1..].any(parts => {
    at = parts.find_where(part => part.contains(place)) else return false
    heaps(panels).any(
      ((far, near)) => not far.is_empty()
        and @could_give_all(parts[1 - at], far)
        and @could_give_around(parts[at], place, near)
    )
  })
}

// With this panel in this place of an offcut, the rest of its order could still be cut.
fn Referee.could_finish_with(self, from: Rect, place: Rect, need: Need) -> Bool {
  rest = @lacks(need.order()).filter(other => other != need).map(other => other.panel)
  heaps(rest).any(
    ((elsewhere, here)) => @could_give_around(from, place, here)
      and @could_supply(@table.filter(r => r != from), elsewhere)
  )
}

fn Referee.could_finish(self, order: Order) -> Bool {
  @could_supply(@table, @lacks(order).map(need => need.panel))
}

fn Referee.lacks(self, order: Order) -> List<Need> {
  Panel.all
    .map(panel => Need { tailor: order.tailor, panel })
    .filter(need => need.panel.garment == order.garment and not @held.has(need))
}

fn Referee.wanted(self) -> List<Need> {
  @deal.orders.filter(order => @could_finish(order)).flat_map(order => @lacks(order))
}

fn Referee.fees(self, tailor: Tailor) -> Int {
  @deal.orders
    .filter(order => order.tailor == tailor and @lacks(order).is_empty())
    .sum(order => order.garment.fee)
}

// The rectangle as it lies, and the two parts of each cut across it.
fn divisions(from: Rect) -> List<List<Rect>> {
  var ways: List<List<Rect>> = [[from]]
  for x in from.left + 1..from.right {
    ways.push([Rect { ..from, right: x }, Rect { ..from, left: x }])
  }

  for y in from.top + 1..from.bottom {
    ways.push([Rect { ..from, bottom: y }, Rect { ..from, top: y }])
  }

  ways
}

fn Referee.outcomes(self) -> Set<Outcome> {
  mine = @wanted().filter(need => need.tailor == @turn)
  var outcomes = Set<Outcome>()
  for from in @table {
    for parts in divisions(from) {
      var can_take = false
      for part in parts {
        for need in mine {
          if not @suits(part, need.panel) { continue }
          can_take = true
          is_second_twin = mine[..mine.find(need) else 0].any(
            twin => twin.panel.garment == need.panel.garment
              and twin.panel.shape == need.panel.shape
          )
          if not is_second_twin { outcomes.add(Outcome { from, parts, taken: (part, need) }) }
        }
      }

      if parts.size == 2 and not can_take { outcomes.add(Outcome { from, parts, taken: none }) }
    }
  }

  outcomes
}

// Makes the cut and takes the panel, and leaves the scraps lying.
fn Referee.make(edit self, outcome: Outcome) {
  @table = @table.filter(r => r != outcome.from) + outcome.parts
  if outcome.taken is some((part, need)) {
    @table.retain(r => r != part)
    @held.push(need)
  }
}

fn Referee.apply(edit self, outcome: Outcome) {
  @make(outcome)
  wanted = @wanted()
  @swept = @table.filter(r => not wanted.any(need => @could_give(r, need.panel)))
  @table = @table.filter(r => not @swept.has(r))
  @turn = if @turn == :player { :rival } else { :player }
}

fn divide(r: Rect, cut: Cut?) -> List<Rect> {
  Cut { side, depth } = cut else return [r]
  x = if side is :left { r.left + depth } else { r.right - depth }
  y = if side is :top { r.top + depth } else { r.bottom - depth }
  match side {
    :left | :right => [Rect { ..r, right: x }, Rect { ..r, left: x }]
    :top | :bottom => [Rect { ..r, bottom: y }, Rect { ..r, top: y }]
  }
}

fn outcome_of(state: Game, move: game.Move) -> Outcome {
  from = rect(state.bolt.offcuts[move.at])
  taken = move.pick.map(pick => (rect(pick.piece), pick.need))
  Outcome { from, parts: divide(from, move.cut), taken }
}

// A position, as the game and the referee each have it.
data Position { state: Game, referee: Referee }
data Turn { before: Position, move: game.Move, after: Position }

// Plays a random duel to its end, with the referee following each move.
fn refereed_duel(seed: Int, first: Tailor) -> List<Turn> {
  deal = orders.deal(seed)
  var now = Position { state: Game(deal, first), referee: Referee { deal, turn: first } }
  var turns = List<Turn>(), rng = random.new(seed)
  while not now.state.is_over() {
    before = copy now
    move = random_move(now.state, edit rng)
    now.referee.apply(outcome_of(now.state, move))
    now.state.play(move)
    turns.push(Turn { before, move, after: now })
  }

  expect not turns.is_empty()
  turns
}

test "a whole duel goes as the referee says" (seed: Int, first: Tailor) {
  for turn in refereed_duel(seed, first) {
    moves = turn.before.state.moves()
    outcomes = turn.before.referee.outcomes()
    expect moves.size == outcomes.size
    expect Set.of(moves.map(move => outcome_of(turn.before.state, move))) == outcomes

    Position { state, referee } = turn.after
    expect state.turn == referee.turn and state.wanted == referee.wanted()
    expect Set.of(state.bolt.offcuts.map(piece => rect(piece))) == Set.of(referee.table)
    for tailor in Tailor.all { expect state.earned(tailor) == referee.fees(tailor) }
    expect state.is_over() == referee.table.is_empty()
  }
}

// Random duels seldom leave a whole garment to one tight offcut, so this tries every small one.
test "an offcut has a layout for a garment just when straight cuts can free its panels" {
  panels = each(Garment.all).panels()
  referee = Referee { deal: orders.deal(1), turn: :player }
  for width in 1..=10 {
    for height in 1..=9 {
      piece = cloth.Piece { x: 0, y: 0, width, height }
      expect layout.can_lay_out(referee.deal.print, [piece], panels)
        == referee.could_give_all(rect(piece), panels)
    }
  }
}

fn Rect.size(self) -> Text { "{@right - @left}x{@bottom - @top}" }

type Standing = open | sewn | lost

fn Referee.standing(self, order: Order) -> Standing {
  if @lacks(order).is_empty() { return :sewn }
  if @could_finish(order) { :open } else { :lost }
}

// What the report of a turn should say, apart from its lines about the scraps.
fn news(before: Referee, cut: Cut?, outcome: Outcome, after: Referee) -> List<Text> {
  (who, s) = if before.turn is :player { ("You", "") } else { ("Ama", "s") }
  var lines = List<Text>()
  if cut is some(Cut { side, depth }) {
    lines.push("{who} cut{s} {depth} off the {side.name} of the {outcome.from.size()}.")
  }

  if outcome.taken is some((part, Need { panel, .. })) {
    lines.push("{who} take{s} the {part.size()} as the {panel.title} of the {panel.garment.name}.")
  }

  for order in before.deal.orders {
    name = "{if order.tailor is :player { "Your" } else { "Ama's" }} {order.garment.name} order"
    match (before.standing(order), after.standing(order)) {
      (:open, :sewn) => lines.push("  {name} is finished, and earns {order.garment.fee}!")
      (:open, :lost) => lines.push("  {name} is lost: not enough cloth is left for it.")
      (was, now) => expect was == now
    }
  }

  lines
}

// A panel's size, grain and motif, as the books write them.
fn written(panel: Panel) -> Text {
  shape = panel.shape
  size = match shape.grain {
    :either => "{shape.long}x{shape.short}"
    :along => "{shape.long}x{shape.short}↔"
    :across => "{shape.short}x{shape.long}↕"
  }

  motif = match shape.motif {
    none => ""
    some(:mango) => "@"
    some(:star) => "*"
  }

  size + motif
}

// A panel in the books, and the first offcut that's at most one cut from giving it without losing
// the order.
fn Referee.entry(self, need: Need, offcuts: [Rect]) -> Text {
  if @held.has(need) { return "✓" }
  near = offcuts.find_where(
    from => divisions(from).any(
      parts => parts.any(part => @suits(part, need.panel) and @could_finish_with(from, part, need))
    )
  )
  written(need.panel) + if near is some(at) { ":{label(at)}" } else { "" }
}

// One tailor's column of the order books, with single spaces.
fn Referee.book(self, tailor: Tailor, offcuts: [Rect]) -> List<Text> {
  owner = if tailor is :player { "Your" } else { "Ama's" }
  var lines: List<Text> = ["{owner} orders: {@fees(tailor)} earned"]
  for order in @deal.orders.filter(order => order.tailor == tailor) {
    progress: Text = match @standing(order) {
      :sewn => "✓ sewn"
      :lost => "lost"
      :open => Panel.all
        .filter(panel => panel.garment == order.garment)
        .map(panel => @entry(Need { tailor, panel }, offcuts))
        .join(" ")
    }

    lines.push("{order.garment.fee} {order.garment.name} {progress}")
  }

  lines
}

fn Referee.verdict(self) -> List<Text> {
  (mine, hers) = (@fees(:player), @fees(:rival))
  used = @held.sum(need => need.panel.shape.long * need.panel.shape.short)
  [
    "The table is bare. Of 162 squares, {used} became panels and {162 - used} scraps.",
    if mine > hers {
      "You win, {mine} to {hers}."
    } else if hers > mine {
      "Ama wins, {hers} to {mine}."
    } else {
      "It's a draw, at {mine} each."
    },
  ]
}

// Reads the sizes off the lines about the scraps, in no special order.
fn sizes_in(lines: [Text]) -> List<Text> {
  line = lines.join("\n").replace("\n  ", " ")
  sizes =
    line.strip_prefix("  To the scrap basket: ")?.strip_suffix(".") else panic("not about scraps")
  sizes.split_text(", ").map(size => "{size}").sorted()
}

// The picture has a row for each row of squares, and one above and below each for the cuts.
const picture_rows = 2 * cloth.bolt_height + 1

fn expect_books(state: Game, referee: Referee) {
  // The books come just below the picture. The referee doesn't letter the offcuts itself.
  offcuts = state.bolt.offcuts.map(piece => rect(piece))
  (mine, hers) = (referee.book(:player, offcuts), referee.book(:rival, offcuts))
  shown = report.overview(state)
  expect shown[..picture_rows] == picture.draw(state.bolt, referee.deal.print)
  for row, line in single_spaced(shown[picture_rows..picture_rows + mine.size]) {
    expect line == "{mine[row]} {hers[row]}"
  }
}

test "each turn, the books and the verdict are told as the referee saw them" (
  seed: Int,
  first: Tailor,
) {
  for turn in refereed_duel(seed, first) {
    Turn { before, move, after } = turn
    Position { state, referee } = after
    var told = report.turn(before.state, move, state)
    if not referee.swept.is_empty() {
      at = told.find_where(line => line.contains("scrap basket")) else panic("no scraps are told")
      expect sizes_in(told.split_off(at)) == referee.swept.map(r => r.size()).sorted()
    }

    expect told == news(before.referee, move.cut, outcome_of(before.state, move), referee)
    expect_books(state, referee)
    if state.is_over() { expect report.verdict(state) == referee.verdict() }
  }
}

data Place { rect: Rect, cuts: Int }

// Lists every place for the panel, and counts its sides that aren't on the edge.
fn Referee.places(self, r: Rect, panel: Panel) -> List<Place> {
  var places = List<Place>()
  _ = @any_place(r, panel, place => {
    Rect { left, top, right, bottom } = place
    inside = [left != r.left, top != r.top, right != r.right, bottom != r.bottom]
    places.push(Place { rect: place, cuts: inside.count(is_inside => is_inside) })
    false
  })

  places
}

// One use for an offcut: its worth in cents, how that's written, and the panel that it's for.
data Use { cents: Int, text: Text, panel: Panel }

fn Rect.overlaps(self, other: Rect) -> Bool {
  max(@left, other.left) < min(@right, other.right)
    and max(@top, other.top) < min(@bottom, other.bottom)
}

// The order's fee is reduced for this panel, and then for the nearest source of each other one
// that's clear of it.
fn Referee.cents_at(self, place: Place, need: Need) -> Int {
  percent = [80, 65, 45, 35, 30]
  var cents = need.panel.garment.fee * percent[place.cuts]
  for other in @lacks(need.order()).filter(other => other != need) {
    sources = @table
      .flat_map(from => @places(from, other.panel))
      .filter(source => not source.rect.overlaps(place.rect))
    nearest = sources.map(source => source.cuts).min() else panic("it's lost")
    cents = cents * percent[nearest] / 100
  }

  cents
}

// Goes by the best of the nearest places that keep the order.
fn Referee.use_for(self, r: Rect, need: Need) -> Use? {
  by_cuts = @places(r, need.panel).sorted_by(place => place.cuts)
  cuts = try by_cuts.first_where(place => @could_finish_with(r, place.rect, need))?.cuts
  cents = try by_cuts
    .filter(place => place.cuts == cuts and @could_finish_with(r, place.rect, need))
    .map(place => @cents_at(place, need))
    .max()

  distance = ["fits now", "1 cut", "2 cuts", "3 cuts", "4 cuts"][cuts]
  text = "{(F64(cents) / 100.0).to_fixed(1)} {need.panel.garment.name}, {distance}"
  Use { cents, text, panel: need.panel }
}

fn single_spaced(lines: [Text]) -> List<Text> { lines.map(line => line.words().list().join(" ")) }

fn expect_values(state: Game, referee: Referee) {
  wanted = referee.wanted()
  var rows: List<Text> = ["Offcut Worth to you Worth to Ama"]
  for at, piece in state.bolt.offcuts {
    r = rect(piece)
    var row = "{label(at)} {r.size()}", listed = List<Text>()
    for (tailor, whom) in [(Tailor.player, "you"), (Tailor.rival, "Ama")] {
      best_first = wanted
        .filter(need => need.tailor == tailor)
        .filter_map(need => referee.use_for(r, need))
        .sorted_by(use => -use.cents)
      row += " {best_first.first()?.text else "-"}"
      ending = if best_first.is_empty() { " nothing." } else { ":" }
      listed.push("{label(at)}, the {r.size()}, could give {whom}{ending}")
      listed += best_first.map(use => "{use.text}: the {use.panel.title}, {written(use.panel)}")
    }

    rows.push(row)
    expect single_spaced(report.uses(state, at)) == listed
  }

  expect single_spaced(report.overview(state).last_items(rows.size)) == rows
}

test "each offcut is valued for both books as the referee works it out" (seed: Int) {
  for turn in refereed_duel(seed, :player) { expect_values(turn.before.state, turn.before.referee) }
}

// Which side of the offcut a part of it lies against, and how deep it is. It's none for the whole.
fn cut_for(part: Rect, from: Rect) -> Cut? {
  (width, height) = (part.right - part.left, part.bottom - part.top)
  if part.right < from.right { return Cut { side: :left, depth: width } }
  if part.left > from.left { return Cut { side: :right, depth: width } }
  if part.bottom < from.bottom { return Cut { side: :top, depth: height } }
  if part.top > from.top { return Cut { side: :bottom, depth: height } }
  none
}

// What's taken, in the words of a list of choices.
fn offer(outcome: Outcome) -> Text {
  (part, Need { panel, .. }) = outcome.taken else return "nothing"
  is_half = outcome.parts is [one, other] and one.size() == other.size()
  half = if is_half and cut_for(part, outcome.from) is some(cut) { "{cut.side.name} " } else { "" }
  "the {half}{part.size()} as the {panel.title} of the {panel.garment.name}"
}

// What `cuts` should say. To see whether a take loses its order, it plays that take.
fn Referee.listing(self, offcuts: [Rect]) -> List<Text> {
  var rows = List<((Int, Int, Int, Int), List<Text>)>()
  for outcome in @outcomes() {
    (part, Need { panel, .. }) = outcome.taken else continue
    at = offcuts.find(outcome.from) else panic("it isn't on the table")
    place = Panel.all.filter(other => other.garment == panel.garment).find(panel) else panic("gone")
    cut = cut_for(part, outcome.from)
    side = ["", "left", "right", "top", "bottom"].find(cut?.side.name else "") else panic("no side")
    var lines: List<Text> = ["{typed(at, cut)}, to get {offer(outcome)}."], next = copy self
    next.make(outcome)
    if next.standing(Order { tailor: @turn, garment: panel.garment }) is :lost {
      lines.push("  But then the {panel.garment.name} couldn't be finished.")
    }

    rows.push(((-panel.garment.fee, place, at, side), lines))
  }

  if rows.is_empty() { return ["No move would give you a panel now."] }
  rows.sorted().flat_map(row => row.1)
}

fn typed(at: Size, cut: Cut?) -> Text {
  Cut { side, depth } = cut else return "take {label(at)}"
  "cut {label(at)} {side.name} {depth}"
}

test "cuts lists just the panels that the referee would let me take, in order" (
  seed: Int,
  first: Tailor,
) {
  for turn in refereed_duel(seed, first) {
    Position { state, referee } = turn.before
    if state.turn is :player {
      expect report.takes(state) == referee.listing(state.bolt.offcuts.map(piece => rect(piece)))
    }
  }
}

// What `try` should say of one choice. To find Ama's chances, it plays each take that she has.
fn Referee.forecast(self, outcome: Outcome) -> List<Text> {
  var next = copy self, lines: List<Text> = ["You would take {offer(outcome)}."]
  next.apply(outcome)
  for order in @deal.orders {
    name = "{if order.tailor is :player { "Your" } else { "Ama's" }} {order.garment.name} order"
    match (@standing(order), next.standing(order)) {
      (:open, :sewn) => lines.push("  {name} would be finished, and earn {order.garment.fee}.")
      (:open, :lost) => lines.push("  {name} would be lost.")
      else => {}
    }
  }

  if next.table.is_empty() {
    return lines + ["  The duel would end: you {next.fees(:player)}, Ama {next.fees(:rival)}."]
  }

  her_takes = next.outcomes().filter_map(reply => reply.taken?.1)
  var finished = List<Text>(), helped = List<Text>()
  for order in @deal.orders.sorted_by(order => -order.garment.fee) {
    need = her_takes.first_where(need => need.order() == order) else continue
    is_sewn = Referee { ..next, held: next.held + [need] }.standing(order) is :sewn
    if is_sewn { finished.push(order.garment.name) } else { helped.push(order.garment.name) }
  }

  if her_takes.is_empty() { lines.push("  Ama could then take nothing.") }
  if not finished.is_empty() {
    lines.push("  Ama could then finish: {finished.join(", ")}.")
  }

  if not helped.is_empty() {
    lines.push("  Ama could then take a panel for: {helped.join(", ")}.")
  }

  lines
}

// The parts of a cut, starting with the one on the side that it names.
fn named_first(from: Rect, cut: Cut?) -> List<Rect> {
  parts = divide(from, cut)
  if cut?.side is some(:right | :bottom) { parts.reversed() } else { parts }
}

// The ways to finish a cut or a pick-up. Those that take the part on the named side come first.
fn Referee.choices(self, from: Rect, cut: Cut?) -> List<Outcome> {
  (parts, named) = (divide(from, cut), named_first(from, cut)[0])
  @outcomes()
    .keys()
    .filter(outcome => outcome.from == from and outcome.parts == parts)
    .sorted_by(outcome => outcome.taken?.0 != named)
}

// What `try` should say of a cut or a pick-up: a line about the cut, and then one block per choice.
fn Referee.preview(self, from: Rect, cut: Cut?) -> (List<Text>, List<List<Text>>) {
  var heading = List<Text>()
  if named_first(from, cut) is [named, other] {
    heading.push("That cuts the {from.size()} into {named.size()} and {other.size()}.")
  }

  (heading, @choices(from, cut).map(outcome => @forecast(outcome)))
}

// The same line, measured from the opposite side.
fn mirrored(cut: Cut, piece: cloth.Piece) -> Cut {
  side: Side = match cut.side {
    :left => :right
    :right => :left
    :top => :bottom
    :bottom => :top
  }

  Cut { side, depth: piece.extent(side) - cut.depth }
}

// A referee who joins a duel that's under way.
fn referee_for(state: Game) -> Referee {
  Referee {
    deal: state.deal,
    turn: state.turn,
    table: state.bolt.offcuts.map(piece => rect(piece)),
    held: state.bolt.panels.map(taken => taken.need),
  }
}

// The panels of one order seldom compete for cloth in the duels above. Here motifs are scarce, and
// the tailors take nothing that they can avoid, so whole orders are left to small offcuts.
test "when cloth is tight, the books, the values and cuts go by what keeps the order" (seed: Int) {
  var rng = random.new(seed), deal = orders.deal(seed)
  deal.print.retain(_ => rng.below(4) == 0)
  var state = Game(deal, :player)
  while not state.is_over() {
    referee = referee_for(state)
    expect_books(state, referee)
    expect_values(state, referee)
    expect report.takes(state) == referee.listing(referee.table)

    var moves = state.moves()
    rng.shuffle(edit moves)
    state.play(moves.first_where(move => move.pick is none) else moves[0])
  }
}

test "try tells of a move, and of each choice's number, as the referee sees it" (
  seed: Int,
  first: Tailor,
) {
  var sitting = session.start(seed, :apprentice, first).0, rng = random.new(seed)
  while not sitting.is_finished() {
    state = copy sitting.state
    referee = referee_for(state)

    // The last move that's tried is played.
    for round in 1..=4 {
      move = random_move(state, edit rng)
      offcut = state.bolt.offcuts[move.at]
      cut = move.cut.map(line => if round % 2 == 0 { line } else { mirrored(line, offcut) })
      (heading, blocks) = referee.preview(rect(offcut), cut)
      expect sitting.respond("try {typed(move.at, cut)}") == heading + blocks.flat_map(all => all)

      if blocks.size > 1 or round == 4 { _ = sitting.respond(typed(move.at, cut)) }
      if blocks.size == 1 { continue }
      for index, block in blocks { expect sitting.respond("try {index + 1}") == heading + block }
      if round == 4 { _ = sitting.respond("{rng.below(blocks.size) + 1}") }
    }
  }
}

test "a cut by size frees just that corner, and does what try said it would" (
  seed: Int,
  first: Tailor,
) {
  var sitting = session.start(seed, :apprentice, first).0, rng = random.new(seed)
  while not sitting.is_finished() {
    state = copy sitting.state
    referee = referee_for(state)
    move = random_move(state, edit rng)
    Outcome { from, parts, .. } = outcome_of(state, move)
    corner = parts[0]
    line = "{label(move.at)} {corner.size()}"
    cut = cut_for(corner, from)

    (heading, blocks) = referee.preview(from, cut)
    expect sitting.respond("try {line}") == heading + blocks.flat_map(all => all)

    choices = referee.choices(from, cut)
    var answer = sitting.respond(line)
    chosen = rng.below(choices.size)
    if choices.size > 1 { answer = sitting.respond("{chosen + 1}") }

    outcome = choices[chosen]
    var after = copy referee
    after.apply(outcome)
    told = news(referee, cut, outcome, after)
    gap = answer.find_last_where(row => row.is_empty()) else panic("no table is shown")
    expect answer[gap + 1..].first_items(told.size) == told
    if outcome.taken is some((part, need)) {
      taken = sitting.state.bolt.panels[state.bolt.panels.size]
      expect rect(taken.piece) == part and taken.need == need
    }
  }
}

// No panel has a side longer than 6, so this covers every size that could be suggested.
test "a refusal suggests the turned size just when that gets me a panel" (seed: Int) {
  sizes = List.filled_by(64, n => (n / 8, n % 8))
  var sitting = session.start(seed, :apprentice, :player).0, rng = random.new(seed)
  while not sitting.is_finished() {
    referee = referee_for(sitting.state)
    outcomes = referee.outcomes().keys()
    for at, from in referee.table {
      corners = outcomes.filter_map(outcome => {
        (part, _) = try outcome.taken
        if outcome.from == from and part == outcome.parts[0] { part.size() } else { none }
      })

      for (width, height) in sizes {
        answer = sitting.respond("try {label(at)} {width}x{height}")
        if not answer[0].contains("can't be cut to") { continue }
        expect sitting.respond("{label(at)} {width}x{height}") == answer

        turned = "{height}x{width}"
        command = "cut {label(at)} {turned}"
        suggestions = answer.filter(line => line.starts_with("Turned"))
        expect suggestions.size == Int(corners.has(turned))
        if suggestions.is_empty() { continue }
        expect answer.last() == "Turned, it would give you a panel: {command}."

        var follower = copy sitting
        type_and_choose(edit follower, command)
        taken = follower.state.bolt.panels[referee.held.size]
        expect taken.need.tailor == :player and rect(taken.piece).size() == turned
      }
    }

    move = random_move(sitting.state, edit rng)
    type_and_choose(edit sitting, typed(move.at, move.cut))
  }
}

// Types a move, and takes the first choice if a list comes up.
fn type_and_choose(edit sitting: session.Session, line: Str) {
  if sitting.respond(line)[0].starts_with("Which will you take?") { _ = sitting.respond("1") }
}
