// The rules of the duel: what a tailor may do in a turn, and what it earns.
//
// `Game.allows` states the rule for a turn, and `Game.play` carries it out. After those come the
// lists of legal moves, the score, and the tidying up that ends each turn.
part game_proofs

import ./bolt { Bolt, Taken, pieces_of }
import ./cloth { Cut, Piece }
import ./fitting { Spot, holds, is_within, matches }
import ./layout { can_lay_out, can_supply }
import ./orders { Deal, Garment, Need, Order, Panel, Tailor }

// A piece, and the panel that it's taken as.
pub data Pick { piece: Piece, need: Need }

// One turn, which works on the offcut at index `at`. With no cut, the offcut is taken as it lies.
pub data Move { at: Int, cut: Cut?, pick: Pick? }

pub type Refusal = no_such_piece | cut_misses | does_not_fit | must_take

pub type Game {
  pub readonly deal: Frozen<Deal>,
  pub readonly bolt: Bolt,
  pub readonly wanted: List<Need>,  // The panels that the open orders still lack.
  pub readonly turn: Tailor,
}
  // A panel is only ever taken for an order in its taker's book, and it matches that order.
  claim every taken in @bolt.panels {
    @deal.orders.has(taken.need.order())
      and matches(@deal.print, taken.piece, taken.need.panel.shape)
  }

  // No panel of an order is taken twice.
  claim @bolt.panels.all_distinct(taken => taken.need)

  // The held, wanted and lost panels make up the two books, and no panel is two of those.
  claim every need: Need { @wanted.has(need) == is_wanted(@deal, @bolt, need) }

  // No scrap has a panel in it that an open order lacks.
  claim every scrap in @bolt.scraps, need in @wanted {
    not holds(@deal.print, scrap, need.panel.shape)
  }

  // An order that's lost doesn't stay open: the table can supply all that it lacks, together.
  claim every need in @wanted {
    can_supply(@deal.print, @bolt.offcuts, lacked_by(@bolt.panels, need.order()))
  }

  // So each panel that's wanted can still be cut.
  claim every need in @wanted { can_give(@deal.print, @bolt.offcuts, need.panel) }

  // Useless cloth doesn't stay on the table: each offcut has a panel in it that's wanted.
  claim every piece in @bolt.offcuts { is_useful(@deal.print, piece, @wanted) }

// A panel in the books is wanted unless it's held, or its order is lost.
spec fn is_wanted(deal: Deal, bolt: Bolt, need: Need) -> Bool {
  deal.orders.has(need.order())
    and not is_held(bolt.panels, need)
    and not is_lost(deal.print, bolt, need.order())
}

pub spec fn is_held(panels: [Taken], need: Need) -> Bool {
  any taken in panels { taken.need == need }
}

pub spec fn lacked_by(panels: [Taken], order: Order) -> [Panel] {
  opaque
  Panel.all.filter(
    panel => panel.garment == order.garment
      and not is_held(panels, Need { tailor: order.tailor, panel })
  )
}

// The loose cloth can't supply all the panels that the order lacks. The scraps count too, so an
// order can only be lost by a cut or a take, and never because its cloth was thrown away.
spec fn is_lost(print: [Spot], bolt: Bolt, order: Order) -> Bool {
  opaque
  not can_supply(print, bolt.offcuts + bolt.scraps, lacked_by(bolt.panels, order))
}

spec fn can_give(print: [Spot], pieces: [Piece], panel: Panel) -> Bool {
  any piece in pieces { holds(print, piece, panel.shape) }
}

spec fn is_useful(print: [Spot], piece: Piece, wanted: [Need]) -> Bool {
  any need in wanted { holds(print, piece, need.panel.shape) }
}

pub fn Game.new(take deal: Deal, first: Tailor) -> Game {
  claim result.deal == deal and result.turn == first
  claim turns_left(result.bolt.offcuts) <= most_turns
  claim result.bolt.panels.is_empty()
    and is_permutation(pieces_of(result.bolt), [cloth.whole_bolt()])

  var bolt = Bolt(), wanted = deal.orders.flat_map(order => order.needs())

  // A real deal loses nothing here, but the rules above have to hold for any.
  prove every need: Need { wanted.has(need) == deal.orders.has(need.order()) }
  tidy_up(edit bolt, edit wanted, deal)
  Game { deal: Frozen.of(deal), bolt, wanted, turn: first }
}

// The rule for a turn. It makes a cut or picks up an offcut, and has to take a panel if it can.
pub spec fn Game.allows(self, move: Move) -> Bool {
  parts = parts_of(@bolt.offcuts, move.at, move.cut)
  if move.pick is some(pick) {
    return parts.has(pick.piece) and @may_take(pick.piece, pick.need)
  }

  parts.size == 2 and every part in parts, need in @wanted { not @may_take(part, need) }
}

// The tailor on turn wants this panel, and the piece would do for it.
pub spec fn Game.may_take(self, piece: Piece, need: Need) -> Bool {
  need.tailor == @turn and @wanted.has(need) and matches(@deal.print, piece, need.panel.shape)
}

// The two parts of a cut, or with no cut, the offcut as it lies. There are none if there's no such
// offcut, or the cut misses it.
pub spec fn parts_of(offcuts: [Piece], at: Int, cut: Cut?) -> [Piece] {
  offcut = offcuts.get(at) else return []
  line = cut else return [offcut]
  (strip, rest) = offcut.split(line) else return []
  [strip, rest]
}

pub fn Game.play(edit self, move: Move) {
  // Every legal move is played, and any other is refused and changes nothing.
  claim succeeds == (old self).allows(move)
  claim never panics
  claim if fails { identical(self, old self) }

  claim if succeeds { @turn != old @turn and @deal == old @deal }
  claim if succeeds {
    0 <= turns_left(@bolt.offcuts) < turns_left(old @bolt.offcuts)
  }

  // The tailor gets the very piece that the move names, and no other.
  claim if succeeds {
    @bolt.panels
      == if move.pick is some(pick) {
        old @bolt.panels + [Taken { piece: pick.piece, need: pick.need }]
      } else {
        old @bolt.panels
      }
  }

  // It goes to the tailor on turn.
  claim if succeeds and move.pick is some(pick) { pick.need.tailor == old @turn }

  // The offcut that's named gives way to the parts of the cut that's named. Every other piece stays
  // whole, and nothing comes back from the scraps.
  claim if succeeds {
    is_permutation(
      pieces_of(@bolt) + [(old @bolt.offcuts)[move.at]],
      pieces_of(old @bolt) + parts_of(old @bolt.offcuts, move.at, move.cut),
    ) and (old @bolt.scraps).is_prefix_of(@bolt.scraps)
  }

  picks = @picks(move.at, move.cut)
  if move.pick is some(pick) {
    if not picks.has(pick) { fail Refusal.does_not_fit }
  } else if not picks.is_empty() {
    fail Refusal.must_take
  } else if move.cut is none {
    fail Refusal.does_not_fit
  }

  if move.cut is some(cut) {
    @bolt.cut(move.at, cut)
    prove turns_left(@bolt.offcuts) == turns_left(old @bolt.offcuts) - 1
  }

  spec after_cut = pieces_of(@bolt)
  spec offcut = (old @bolt.offcuts)[move.at]
  spec with_parts = pieces_of(old @bolt) + parts_of(old @bolt.offcuts, move.at, move.cut)
  prove is_permutation(after_cut + [offcut], with_parts)

  if move.pick is some(pick) {
    at = @bolt.offcuts.find(pick.piece) else panic("a pick is a part that's on the table")
    prove (old @wanted).has(pick.need)
    prove not is_held(@bolt.panels, pick.need)
    proof distinct_push(
      @bolt.panels,
      Taken { piece: pick.piece, need: pick.need },
      taken => taken.need,
    )
    @bolt.take_panel(at, pick.need)
    @wanted.retain(need => need != pick.need)
  }

  prove turns_left(@bolt.offcuts) < turns_left(old @bolt.offcuts)
  proof books_stay_whole(@deal, old @bolt, old @wanted, @bolt, @wanted)
  prove is_permutation(pieces_of(@bolt), after_cut)
  tidy_up(edit @bolt, edit @wanted, @deal)
  prove is_permutation(pieces_of(@bolt), after_cut)
  proof counts_carry_over(pieces_of(@bolt), after_cut, [offcut], with_parts)

  @turn = @turn.other()
}

// The most turns that these pieces could last: cut into single squares, and each of those taken.
pub spec fn turns_left(offcuts: [Piece]) -> Int { offcuts.sum(piece => 2 * piece.area() - 1) }

pub const most_turns = 2 * cloth.bolt_width * cloth.bolt_height - 1

pub fn Game.moves(self) -> List<Move> {
  // An unfinished duel always has a move.
  claim succeeds and result.is_empty() == @is_over()
  claim if succeeds {
    every move in result { @allows(move) }
  }

  claim never panics

  var moves = List<Move>()
  for at, piece in @bolt.offcuts {
    moves += @moves_for(at, none) catch :does_not_fit { [] }
    for cut in piece.cuts() { moves += @moves_for(at, cut) }
  }

  moves
}

// Lists the turns that begin with this cut, or with no cut. There's more than one if the tailor has
// a choice of what to take.
pub fn Game.moves_for(self, at: Int, cut: Cut?) -> List<Move> {
  // It's refused only if no legal turn begins this way, and it gives the true reason.
  claim if fails {
    every pick: Pick? { not @allows(Move { at, cut, pick }) }
  }

  claim if not (0 <= at < @bolt.offcuts.size) {
    fails :no_such_piece
  } else if cut is none {
    succeeds or fails :does_not_fit
  } else if parts_of(@bolt.offcuts, at, cut).is_empty() {
    fails :cut_misses
  } else {
    succeeds
  }

  claim terminates
  claim never panics

  claim if succeeds {
    not result.is_empty() and every move in result {
      move.at == at
        and move.cut == cut
        and @allows(move)
        and (result.size == 1 or move.pick is not none)
    }
  }

  // Nothing that could be taken is left out, unless its twin is listed.
  claim every pick: Pick {
    if succeeds and @allows(Move { at, cut, pick }) {
      any move in result { move.pick is some(listed) and is_same_choice(listed, pick) }
    }
  }

  var picks = @picks(at, cut)
  if picks.is_empty() {
    if cut is none { fail Refusal.does_not_fit }
    return [Move { at, cut, pick: none }]
  }

  // Twin panels aren't a real choice.
  picks.dedup_by(pick => (pick.piece, pick.need.panel.garment, pick.need.panel.shape))
  picks.map(pick => Move { at, cut, pick })
}

pub spec fn is_same_choice(a: Pick, b: Pick) -> Bool {
  a.piece == b.piece
    and a.need.order() == b.need.order()
    and a.need.panel.shape == b.need.panel.shape
}

// Lists what the tailor on turn could take after this cut, or with no cut, as the offcut lies.
// Where a piece would do for twin panels, such as two sleeves, both are listed.
fn Game.picks(self, at: Int, cut: Cut?) -> List<Pick> {
  spec parts = parts_of(@bolt.offcuts, at, cut)
  claim fails == parts.is_empty()
  claim if succeeds {
    every pick: Pick {
      result.has(pick) == (parts.has(pick.piece) and @may_take(pick.piece, pick.need))
    }
  }

  piece = @bolt.offcuts.get(at) else fail Refusal.no_such_piece
  line = cut else return @picks_of(piece)
  (strip, rest) = piece.split(line) else fail Refusal.cut_misses
  @picks_of(strip) + @picks_of(rest)
}

pub fn Game.picks_of(self, piece: Piece) -> List<Pick> {
  claim every pick: Pick {
    result.has(pick) == (pick.piece == piece and @may_take(piece, pick.need))
  }

  @wanted
    .filter(need => need.tailor == @turn and fitting.fits(@deal.print, piece, need.panel.shape))
    .map(need => Pick { piece, need })
}

pub fn Game.has_panel(self, need: Need) -> Bool { @bolt.panels.any(taken => taken.need == need) }

pub fn Game.is_sewn(self, order: Order) -> Bool {
  Panel.all.all(
    panel => panel.garment != order.garment or @has_panel(Need { tailor: order.tailor, panel })
  )
}

pub fn Game.is_open(self, order: Order) -> Bool { @wanted.any(need => need.order() == order) }

pub fn Game.is_over(self) -> Bool {
  // The duel goes on for just as long as an order is open.
  claim result == @wanted.is_empty()

  @bolt.offcuts.is_empty()
}

// Returns the tailor who has earned more, or none if they're level.
pub fn Game.leader(self) -> Tailor? {
  claim (result == :player) == (@earned(:player) > @earned(:rival))
  claim (result == :rival) == (@earned(:rival) > @earned(:player))

  Tailor.all.first_where(tailor => @earned(tailor) > @earned(tailor.other()))
}

pub fn Game.earned(self, tailor: Tailor) -> Int {
  claim result == Garment.all.sum(garment => fee_due(@bolt.panels, tailor, garment))

  Garment.all.sum(garment => if @is_sewn(Order { tailor, garment }) { garment.fee } else { 0 })
}

// A garment pays all of its fee if this tailor holds every one of its panels, and otherwise
// nothing.
spec fn fee_due(panels: [Taken], tailor: Tailor, garment: Garment) -> Int {
  lacks_one = any panel in Panel.all {
    panel.garment == garment
      and every taken in panels { taken.need.tailor != tailor or taken.need.panel != panel }
  }

  if lacks_one { 0 } else { garment.fee }
}

// Closes the orders that can't be finished any more, and then clears away what's of no use.
fn tidy_up(edit bolt: Bolt, edit wanted: List<Need>, deal: Deal) {
  proved require lists_whole_orders(deal, bolt, wanted)
  proved require every need in wanted { not can_give(deal.print, bolt.scraps, need.panel) }

  claim bolt.panels == old bolt.panels and (old bolt.scraps).is_prefix_of(bolt.scraps)
  claim is_permutation(pieces_of(bolt), pieces_of(old bolt))
  claim turns_left(bolt.offcuts) <= turns_left(old bolt.offcuts)
  claim every need: Need { wanted.has(need) == is_wanted(deal, bolt, need) }

  claim every need in wanted {
    can_supply(deal.print, bolt.offcuts, lacked_by(bolt.panels, need.order()))
      and can_give(deal.print, bolt.offcuts, need.panel)
      and not can_give(deal.print, bolt.scraps, need.panel)
  }

  claim every piece in bolt.offcuts { is_useful(deal.print, piece, wanted) }

  close_lost_orders(edit wanted, deal, bolt)
  sweep_scraps(edit bolt, deal.print, wanted)
  proof sweeping_loses_nothing(deal, old bolt, bolt, wanted)
}

// An order is lost once the panels that it lacks can't all be cut from the table together.
fn close_lost_orders(edit wanted: List<Need>, deal: Deal, bolt: Bolt) {
  proved require lists_whole_orders(deal, bolt, wanted)
  proved require every need in wanted { not can_give(deal.print, bolt.scraps, need.panel) }

  claim every need: Need { wanted.has(need) == is_wanted(deal, bolt, need) }
  claim every need in wanted { (old wanted).has(need) }

  prove every need in wanted {
    can_lay_out(deal.print, bolt.offcuts, still_wanted(wanted, need.order()))
      == not is_lost(deal.print, bolt, need.order())
  } by {
    prove still_wanted(wanted, need.order()) == lacked_by(bolt.panels, need.order())
    scraps_are_no_help(deal.print, bolt, lacked_by(bolt.panels, need.order()))
  }

  lost = deal.orders.filter(
    order => not can_lay_out(deal.print, bolt.offcuts, still_wanted(wanted, order))
  )
  wanted.retain(need => not lost.has(need.order()))
}

// Lists the panels that an order still wants. There are none once it's sewn or lost.
pub fn still_wanted(wanted: [Need], order: Order) -> List<Panel> {
  claim every panel: Panel {
    result.has(panel)
      == (panel.garment == order.garment and wanted.has(Need { tailor: order.tailor, panel }))
  }

  // They're few enough to lay out, and are fewer still if one of the garment's panels is left out.
  claim result.size <= layout.most_panels
  claim every panel: Panel {
    if panel.garment == order.garment and not result.has(panel) { result.size < layout.most_panels }
  }

  Panel.all.filter(
    panel => panel.garment == order.garment and wanted.has(Need { tailor: order.tailor, panel })
  )
}

// Useless pieces leave the table, so that nobody can stall by snipping at them.
fn sweep_scraps(edit bolt: Bolt, print: [Spot], wanted: [Need]) {
  claim bolt.panels == old bolt.panels and (old bolt.scraps).is_prefix_of(bolt.scraps)
  claim is_permutation(pieces_of(bolt), pieces_of(old bolt))
  claim every piece: Piece {
    was_on_table = (old bolt.offcuts).has(piece)
    is_kept = is_useful(print, piece, wanted)
    bolt.offcuts.has(piece) == (was_on_table and is_kept)
      and bolt.scraps.has(piece) == ((old bolt.scraps).has(piece) or (was_on_table and not is_kept))
  }

  claim turns_left(bolt.offcuts) <= turns_left(old bolt.offcuts)

  for at in reverse 0..bolt.offcuts.size {
    invariant bolt.offcuts
      == (old bolt.offcuts)[..at]
        + (old bolt.offcuts)[at..].filter(piece => is_useful(print, piece, wanted))
    invariant every piece: Piece {
      bolt.scraps.has(piece)
        == ((old bolt.scraps).has(piece)
          or ((old bolt.offcuts)[at..].has(piece) and not is_useful(print, piece, wanted)))
    }

    piece = bolt.offcuts[at]
    if wanted.all(need => fitting.cuts_needed(print, piece, need.panel.shape) is none) {
      bolt.scrap(at)
    }
  }
}
