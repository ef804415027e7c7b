// A slow, plain referee, written from the rules, that follows whole duels beside the real game.
// It uses the deal and the pattern tables, and none of the game's code.
import random
import ./cloth { Cut }
import ./game { Game }
import ./helpers { random_move }
import ./orders { Deal, Need, Order, Panel, Tailor }

// The edges of a rectangle. `right` and `bottom` are just past it.
data Rect { left: Int, top: Int, right: Int, bottom: Int }

// What a turn comes to: the piece that it works on, the parts that it leaves, and what it takes.
data Outcome { from: Rect, parts: List<Rect>, taken: (Rect, Need)? }

type Referee { deal: Deal, turn: Tailor, table: List<Rect>, held: List<Need> = [] }

fn rect(piece: cloth.Piece) -> Rect {
  Rect { left: piece.x, top: piece.y, right: piece.x + piece.width, bottom: piece.y + piece.height }
}

fn Referee.suits(self, r: Rect, panel: Panel) -> Bool {
  shape = panel.shape
  size = (r.right - r.left, r.bottom - r.top)
  is_along = shape.grain != :across and size == (shape.long, shape.short)
  is_across = shape.grain != :along and size == (shape.short, shape.long)
  (is_along or is_across)
    and (shape.motif is none
      or @deal.print.any(
        spot => shape.motif == spot.motif
          and 2 * spot.x + 1 == r.left + r.right
          and 2 * spot.y + 1 == r.top + r.bottom
      ))
}

fn Referee.could_give(self, r: Rect, panel: Panel) -> Bool {
  shape = panel.shape
  for (width, height) in [(shape.long, shape.short), (shape.short, shape.long)] {
    for left in r.left..=r.right - width {
      for top in r.top..=r.bottom - height {
        if @suits(Rect { left, top, right: left + width, bottom: top + height }, panel) {
          return true
        }
      }
    }
  }

  false
}

fn Referee.lacks(self, order: Order) -> List<Need> {
  Panel.all
    .map(panel => Need { tailor: order.tailor, panel })
    .filter(need => need.panel.garment == order.garment and not @held.has(need))
}

fn Referee.wanted(self) -> List<Need> {
  @deal.orders
    .map(order => @lacks(order))
    .filter(needs => needs.all(need => @table.any(r => @could_give(r, need.panel))))
    .join([])
}

fn Referee.fees(self, tailor: Tailor) -> Int {
  @deal.orders
    .filter(order => order.tailor == tailor and @lacks(order).is_empty())
    .sum(order => order.garment.fee)
}

fn Referee.outcomes(self) -> Set<Outcome> {
  mine = @wanted().filter(need => need.tailor == @turn)
  var outcomes = Set<Outcome>()
  for from in @table {
    var divisions: List<List<Rect>> = [[from]]
    for x in from.left + 1..from.right {
      divisions.push([Rect { ..from, right: x }, Rect { ..from, left: x }])
    }

    for y in from.top + 1..from.bottom {
      divisions.push([Rect { ..from, bottom: y }, Rect { ..from, top: y }])
    }

    for parts in divisions {
      var can_take = false
      for part in parts {
        for need in mine {
          if not @suits(part, need.panel) { continue }
          can_take = true
          is_second_twin = mine[..mine.find(need) else 0].any(
            twin => twin.panel.garment == need.panel.garment
              and twin.panel.shape == need.panel.shape
          )
          if not is_second_twin { outcomes.add(Outcome { from, parts, taken: (part, need) }) }
        }
      }

      if parts.size == 2 and not can_take { outcomes.add(Outcome { from, parts, taken: none }) }
    }
  }

  outcomes
}

fn Referee.apply(edit self, outcome: Outcome) {
  @table = @table.filter(r => r != outcome.from) + outcome.parts
  if outcome.taken is some((part, need)) {
    @table.retain(r => r != part)
    @held.push(need)
  }

  wanted = @wanted()
  @table = @table.filter(r => wanted.any(need => @could_give(r, need.panel)))
  @turn = if @turn == :player { :rival } else { :player }
}

fn divide(r: Rect, cut: Cut?) -> List<Rect> {
  Cut { side, depth } = cut else return [r]
  x = if side is :left { r.left + depth } else { r.right - depth }
  y = if side is :top { r.top + depth } else { r.bottom - depth }
  match side {
    :left | :right => [Rect { ..r, right: x }, Rect { ..r, left: x }]
    :top | :bottom => [Rect { ..r, bottom: y }, Rect { ..r, top: y }]
  }
}

fn outcome_of(state: Game, move: game.Move) -> Outcome {
  from = rect(state.bolt.offcuts[move.at])
  taken = move.pick.map(pick => (rect(pick.piece), pick.need))
  Outcome { from, parts: divide(from, move.cut), taken }
}

test "a whole duel goes as the referee says" (seed: Int, first: Tailor) {
  deal = orders.deal(seed)
  var state = Game(deal, first), rng = random.new(seed)
  var referee = Referee {
    deal,
    turn: first,
    table: [Rect { left: 0, top: 0, right: 18, bottom: 9 }],
  }

  while not referee.table.is_empty() {
    expect not state.is_over()
    moves = state.moves()
    outcomes = referee.outcomes()
    expect moves.size == outcomes.size
    expect Set.of(moves.map(move => outcome_of(state, move))) == outcomes

    move = random_move(state, edit rng)
    referee.apply(outcome_of(state, move))
    state.play(move)

    expect state.turn == referee.turn and state.wanted == referee.wanted()
    expect Set.of(state.bolt.offcuts.map(piece => rect(piece))) == Set.of(referee.table)
    for tailor in Tailor.all { expect state.earned(tailor) == referee.fees(tailor) }
  }

  expect state.is_over()
}
