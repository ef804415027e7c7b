// A slow, plain referee, written from the rules. referee_duels.tests has it follow the real game.
//
// It shares only the game's data: a cut, the deal, and the tables of garments and panels. First
// come rectangles, then the rules of a turn, what cloth could give, and last what should be
// printed.
import ./cloth { Cut }
import ./orders { Deal, Need, Order, Panel, Tailor }

// The edges of a rectangle. `right` and `bottom` are just past it.
pub data Rect { left: Int, top: Int, right: Int, bottom: Int }

pub fn Rect.size(self) -> Text { "{@right - @left}x{@bottom - @top}" }

fn Rect.contains(self, inner: Rect) -> Bool {
  @left <= inner.left and inner.right <= @right and @top <= inner.top and inner.bottom <= @bottom
}

fn Rect.overlaps(self, other: Rect) -> Bool {
  max(@left, other.left) < min(@right, other.right)
    and max(@top, other.top) < min(@bottom, other.bottom)
}

// The rectangle as it lies, and the two parts of each cut across it.
fn divisions(from: Rect) -> List<List<Rect>> {
  var ways: List<List<Rect>> = [[from]]
  for x in from.left + 1..from.right {
    ways.push([Rect { ..from, right: x }, Rect { ..from, left: x }])
  }

  for y in from.top + 1..from.bottom {
    ways.push([Rect { ..from, bottom: y }, Rect { ..from, top: y }])
  }

  ways
}

pub fn divide(r: Rect, cut: Cut?) -> List<Rect> {
  Cut { side, depth } = cut else return [r]
  x = if side is :left { r.left + depth } else { r.right - depth }
  y = if side is :top { r.top + depth } else { r.bottom - depth }
  match side {
    :left | :right => [Rect { ..r, right: x }, Rect { ..r, left: x }]
    :top | :bottom => [Rect { ..r, bottom: y }, Rect { ..r, top: y }]
  }
}

// The parts of a cut, starting with the one on the side that it names.
fn named_first(from: Rect, cut: Cut?) -> List<Rect> {
  parts = divide(from, cut)
  if cut?.side is some(:right | :bottom) { parts.reversed() } else { parts }
}

// Which side of the offcut a part of it lies against, and how deep it is. It's none for the whole.
pub fn cut_for(part: Rect, from: Rect) -> Cut? {
  (width, height) = (part.right - part.left, part.bottom - part.top)
  if part.right < from.right { return Cut { side: :left, depth: width } }
  if part.left > from.left { return Cut { side: :right, depth: width } }
  if part.bottom < from.bottom { return Cut { side: :top, depth: height } }
  if part.top > from.top { return Cut { side: :bottom, depth: height } }
  none
}

// Lists every way to deal the panels into two heaps.
fn heaps(panels: [Panel]) -> List<(List<Panel>, List<Panel>)> {
  panel = panels.last() else return [([], [])]
  var ways = List<(List<Panel>, List<Panel>)>()
  for (one, other) in heaps(panels[..panels.size - 1]) {
    ways.push((one + [panel], other))
    ways.push((one, other + [panel]))
  }

  ways
}

// What a turn comes to: the piece that it works on, the parts that it leaves, and what it takes.
pub data Outcome { from: Rect, parts: List<Rect>, taken: (Rect, Need)? }

pub data Referee {
  deal: Deal,
  turn: Tailor,
  table: List<Rect> = [Rect { left: 0, top: 0, right: 18, bottom: 9 }],
  held: List<Need> = [],
  swept: List<Rect> = [],  // What went to the scraps in the last turn.
}

fn order_of(need: Need) -> Order { Order { tailor: need.tailor, garment: need.panel.garment } }

fn Referee.lacks(self, order: Order) -> List<Need> {
  Panel.all
    .map(panel => Need { tailor: order.tailor, panel })
    .filter(need => need.panel.garment == order.garment and not @held.has(need))
}

pub fn Referee.wanted(self) -> List<Need> {
  @deal.orders.filter(order => @could_finish(order)).flat_map(order => @lacks(order))
}

pub fn Referee.fees(self, tailor: Tailor) -> Int {
  @deal.orders
    .filter(order => order.tailor == tailor and @lacks(order).is_empty())
    .sum(order => order.garment.fee)
}

type Standing = open | sewn | lost

fn Referee.standing(self, order: Order) -> Standing {
  if @lacks(order).is_empty() { return :sewn }
  if @could_finish(order) { :open } else { :lost }
}

pub fn Referee.outcomes(self) -> Set<Outcome> {
  mine = @wanted().filter(need => need.tailor == @turn)
  var outcomes = Set<Outcome>()
  for from in @table {
    for parts in divisions(from) {
      var can_take = false
      for part in parts {
        for need in mine {
          if not @suits(part, need.panel) { continue }
          can_take = true
          is_second_twin = mine[..mine.find(need) else 0].any(
            twin => twin.panel.garment == need.panel.garment
              and twin.panel.shape == need.panel.shape
          )
          if not is_second_twin { outcomes.add(Outcome { from, parts, taken: (part, need) }) }
        }
      }

      if parts.size == 2 and not can_take { outcomes.add(Outcome { from, parts, taken: none }) }
    }
  }

  outcomes
}

// The ways to finish a cut or a pick-up. Those that take the part on the named side come first.
pub fn Referee.choices(self, from: Rect, cut: Cut?) -> List<Outcome> {
  (parts, named) = (divide(from, cut), named_first(from, cut)[0])
  @outcomes()
    .keys()
    .filter(outcome => outcome.from == from and outcome.parts == parts)
    .sorted_by(outcome => outcome.taken?.0 != named)
}

// Makes the cut and takes the panel, and leaves the scraps lying.
fn Referee.make(edit self, outcome: Outcome) {
  @table = @table.filter(r => r != outcome.from) + outcome.parts
  if outcome.taken is some((part, need)) {
    @table.retain(r => r != part)
    @held.push(need)
  }
}

pub fn Referee.apply(edit self, outcome: Outcome) {
  @make(outcome)
  wanted = @wanted()
  @swept = @table.filter(r => not wanted.any(need => @could_give(r, need.panel)))
  @table = @table.filter(r => not @swept.has(r))
  @turn = if @turn == :player { :rival } else { :player }
}

fn Referee.suits(self, r: Rect, panel: Panel) -> Bool {
  shape = panel.shape
  size = (r.right - r.left, r.bottom - r.top)
  is_along = shape.grain != :across and size == (shape.long, shape.short)
  is_across = shape.grain != :along and size == (shape.short, shape.long)
  (is_along or is_across)
    and (shape.motif is none
      or @deal.print.any(
        spot => shape.motif == spot.motif
          and 2 * spot.x + 1 == r.left + r.right
          and 2 * spot.y + 1 == r.top + r.bottom
      ))
}

// Tries the panel in every place in the rectangle, until one that suits it is accepted.
fn Referee.any_place(self, r: Rect, panel: Panel, accepts: fn(Rect) -> Bool) -> Bool {
  shape = panel.shape
  for (width, height) in [(shape.long, shape.short), (shape.short, shape.long)] {
    for left in r.left..=r.right - width {
      for top in r.top..=r.bottom - height {
        place = Rect { left, top, right: left + width, bottom: top + height }
        if @suits(place, panel) and accepts(place) { return true }
      }
    }
  }

  false
}

fn Referee.could_give(self, r: Rect, panel: Panel) -> Bool { @any_place(r, panel, _ => true) }

data Place { rect: Rect, cuts: Int }

// Lists every place for the panel, and counts its sides that aren't on the edge.
fn Referee.places(self, r: Rect, panel: Panel) -> List<Place> {
  var places = List<Place>()
  _ = @any_place(r, panel, place => {
    Rect { left, top, right, bottom } = place
    inside = [left != r.left, top != r.top, right != r.right, bottom != r.bottom]
    places.push(Place { rect: place, cuts: inside.count(is_inside => is_inside) })
    false
  })

  places
}

// Tries every cut across the rectangle that leaves some of the panels on each side.
pub fn Referee.could_give_all(self, r: Rect, panels: [Panel]) -> Bool {
  if panels.size < 2 { return panels.all(panel => @could_give(r, panel)) }
  divisions(r)[1..].any(
    parts => heaps(panels).any(
      ((one, other)) => not one.is_empty()
        and not other.is_empty()
        and @could_give_all(parts[0], one)
        and @could_give_all(parts[1], other)
    )
  )
}

// Tries every way to share the panels out among the offcuts.
fn Referee.could_supply(self, offcuts: [Rect], panels: [Panel]) -> Bool {
  first = offcuts.first() else return panels.is_empty()
  heaps(panels).any(
    ((here, elsewhere)) => @could_give_all(first, here) and @could_supply(offcuts[1..], elsewhere)
  )
}

fn Referee.could_finish(self, order: Order) -> Bool {
  @could_supply(@table, @lacks(order).map(need => need.panel))
}

// Like `could_give_all`, by cuts that leave this place in the rectangle whole and unused.
fn Referee.could_give_around(self, r: Rect, place: Rect, panels: [Panel]) -> Bool {
  panels.is_empty() or divisions(r)[1..].any(parts => {
    at = parts.find_where(part => part.contains(place)) else return false
    heaps(panels).any(
      ((far, near)) => not far.is_empty()
        and @could_give_all(parts[1 - at], far)
        and @could_give_around(parts[at], place, near)
    )
  })
}

// With this panel in this place of an offcut, the rest of its order could still be cut.
fn Referee.could_finish_with(self, from: Rect, place: Rect, need: Need) -> Bool {
  rest = @lacks(order_of(need)).filter(other => other != need).map(other => other.panel)
  heaps(rest).any(
    ((elsewhere, here)) => @could_give_around(from, place, here)
      and @could_supply(@table.filter(r => r != from), elsewhere)
  )
}

// The letters that name an offcut: A to Z, and then AA, AB and so on.
fn letter(at: Size) -> Text {
  alphabet = "ABCDEFGHIJKLMNOPQRSTUVWXYZ".char_list()
  if at < 26 { "{alphabet[at]}" } else { "{alphabet[at / 26 - 1]}{alphabet[at % 26]}" }
}

// What the report of a turn should say, apart from its lines about the scraps.
pub fn news(before: Referee, cut: Cut?, outcome: Outcome, after: Referee) -> List<Text> {
  (who, s) = if before.turn is :player { ("You", "") } else { ("Ama", "s") }
  var lines = List<Text>()
  if cut is some(Cut { side, depth }) {
    lines.push("{who} cut{s} {depth} off the {side.name} of the {outcome.from.size()}.")
  }

  if outcome.taken is some((part, Need { panel, .. })) {
    lines.push("{who} take{s} the {part.size()} as the {panel.title} of the {panel.garment.name}.")
  }

  for order in before.deal.orders {
    name = "{if order.tailor is :player { "Your" } else { "Ama's" }} {order.garment.name} order"
    match (before.standing(order), after.standing(order)) {
      (:open, :sewn) => lines.push("  {name} is finished, and earns {order.garment.fee}!")
      (:open, :lost) => lines.push("  {name} is lost: not enough cloth is left for it.")
      (was, now) => expect was == now
    }
  }

  lines
}

// A panel's size, grain and motif, as the books write them.
pub fn written(panel: Panel) -> Text {
  shape = panel.shape
  size = match shape.grain {
    :either => "{shape.long}x{shape.short}"
    :along => "{shape.long}x{shape.short}↔"
    :across => "{shape.short}x{shape.long}↕"
  }

  motif = match shape.motif {
    none => ""
    some(:mango) => "@"
    some(:star) => "*"
  }

  size + motif
}

// A panel in the books, and the first offcut that's at most one cut from giving it without losing
// the order.
fn Referee.entry(self, need: Need, offcuts: [Rect]) -> Text {
  if @held.has(need) { return "✓" }
  near = offcuts.find_where(
    from => divisions(from).any(
      parts => parts.any(part => @suits(part, need.panel) and @could_finish_with(from, part, need))
    )
  )
  written(need.panel) + if near is some(at) { ":{letter(at)}" } else { "" }
}

// One tailor's column of the order books, with single spaces.
pub fn Referee.book(self, tailor: Tailor, offcuts: [Rect]) -> List<Text> {
  owner = if tailor is :player { "Your" } else { "Ama's" }
  var lines: List<Text> = ["{owner} orders: {@fees(tailor)} earned"]
  for order in @deal.orders.filter(order => order.tailor == tailor) {
    progress: Text = match @standing(order) {
      :sewn => "✓ sewn"
      :lost => "lost"
      :open => Panel.all
        .filter(panel => panel.garment == order.garment)
        .map(panel => @entry(Need { tailor, panel }, offcuts))
        .join(" ")
    }

    lines.push("{order.garment.fee} {order.garment.name} {progress}")
  }

  lines
}

pub fn Referee.verdict(self) -> List<Text> {
  (mine, hers) = (@fees(:player), @fees(:rival))
  used = @held.sum(need => need.panel.shape.long * need.panel.shape.short)
  [
    "The table is bare. Of 162 squares, {used} became panels and {162 - used} scraps.",
    if mine > hers {
      "You win, {mine} to {hers}."
    } else if hers > mine {
      "Ama wins, {hers} to {mine}."
    } else {
      "It's a draw, at {mine} each."
    },
  ]
}

// One use for an offcut: its worth in cents, how that's written, and the panel that it's for.
pub data Use { cents: Int, text: Text, panel: Panel }

// The order's fee is reduced for this panel, and then for the nearest source of each other one
// that's clear of it.
fn Referee.cents_at(self, place: Place, need: Need) -> Int {
  percent = [80, 65, 45, 35, 30]
  var cents = need.panel.garment.fee * percent[place.cuts]
  for other in @lacks(order_of(need)).filter(other => other != need) {
    sources = @table
      .flat_map(from => @places(from, other.panel))
      .filter(source => not source.rect.overlaps(place.rect))
    nearest = sources.map(source => source.cuts).min() else panic("it's lost")
    cents = cents * percent[nearest] / 100
  }

  cents
}

// Goes by the best of the nearest places that keep the order.
pub fn Referee.use_for(self, r: Rect, need: Need) -> Use? {
  by_cuts = @places(r, need.panel).sorted_by(place => place.cuts)
  cuts = try by_cuts.first_where(place => @could_finish_with(r, place.rect, need))?.cuts
  cents = try by_cuts
    .filter(place => place.cuts == cuts and @could_finish_with(r, place.rect, need))
    .map(place => @cents_at(place, need))
    .max()

  distance = ["fits now", "1 cut", "2 cuts", "3 cuts", "4 cuts"][cuts]
  text = "{(F64(cents) / 100.0).to_fixed(1)} {need.panel.garment.name}, {distance}"
  Use { cents, text, panel: need.panel }
}

// What's taken, in the words of a list of choices.
fn offer(outcome: Outcome) -> Text {
  (part, Need { panel, .. }) = outcome.taken else return "nothing"
  is_half = outcome.parts is [one, other] and one.size() == other.size()
  half = if is_half and cut_for(part, outcome.from) is some(cut) { "{cut.side.name} " } else { "" }
  "the {half}{part.size()} as the {panel.title} of the {panel.garment.name}"
}

// What `cuts` should say. To see whether a take loses its order, it plays that take.
pub fn Referee.listing(self, offcuts: [Rect]) -> List<Text> {
  var rows = List<((Int, Int, Int, Int), List<Text>)>()
  for outcome in @outcomes() {
    (part, Need { panel, .. }) = outcome.taken else continue
    at = offcuts.find(outcome.from) else panic("it isn't on the table")
    place = Panel.all.filter(other => other.garment == panel.garment).find(panel) else panic("gone")
    cut = cut_for(part, outcome.from)
    side = ["", "left", "right", "top", "bottom"].find(cut?.side.name else "") else panic("no side")
    var lines: List<Text> = ["{typed(at, cut)}, to get {offer(outcome)}."], next = copy self
    next.make(outcome)
    if next.standing(Order { tailor: @turn, garment: panel.garment }) is :lost {
      lines.push("  But then the {panel.garment.name} couldn't be finished.")
    }

    rows.push(((-panel.garment.fee, place, at, side), lines))
  }

  if rows.is_empty() { return ["No move would give you a panel now."] }
  rows.sorted().flat_map(row => row.1)
}

pub fn typed(at: Size, cut: Cut?) -> Text {
  Cut { side, depth } = cut else return "take {letter(at)}"
  "cut {letter(at)} {side.name} {depth}"
}

// What `try` should say of one choice. To find Ama's chances, it plays each take that she has.
fn Referee.forecast(self, outcome: Outcome) -> List<Text> {
  var next = copy self, lines: List<Text> = ["You would take {offer(outcome)}."]
  next.apply(outcome)
  for order in @deal.orders {
    name = "{if order.tailor is :player { "Your" } else { "Ama's" }} {order.garment.name} order"
    match (@standing(order), next.standing(order)) {
      (:open, :sewn) => lines.push("  {name} would be finished, and earn {order.garment.fee}.")
      (:open, :lost) => lines.push("  {name} would be lost.")
      else => {}
    }
  }

  if next.table.is_empty() {
    return lines + ["  The duel would end: you {next.fees(:player)}, Ama {next.fees(:rival)}."]
  }

  her_takes = next.outcomes().filter_map(reply => reply.taken?.1)
  var finished = List<Text>(), helped = List<Text>()
  for order in @deal.orders.sorted_by(order => -order.garment.fee) {
    need = her_takes.first_where(need => order_of(need) == order) else continue
    is_sewn = Referee { ..next, held: next.held + [need] }.standing(order) is :sewn
    if is_sewn { finished.push(order.garment.name) } else { helped.push(order.garment.name) }
  }

  if her_takes.is_empty() { lines.push("  Ama could then take nothing.") }
  if not finished.is_empty() {
    lines.push("  Ama could then finish: {finished.join(", ")}.")
  }

  if not helped.is_empty() {
    lines.push("  Ama could then take a panel for: {helped.join(", ")}.")
  }

  lines
}

// What `try` should say of a cut or a pick-up: a line about the cut, and then one block per choice.
pub fn Referee.preview(self, from: Rect, cut: Cut?) -> (List<Text>, List<List<Text>>) {
  var heading = List<Text>()
  if named_first(from, cut) is [named, other] {
    heading.push("That cuts the {from.size()} into {named.size()} and {other.size()}.")
  }

  (heading, @choices(from, cut).map(outcome => @forecast(outcome)))
}
