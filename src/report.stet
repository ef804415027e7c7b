// Every sentence that the player reads in a duel is worded here, and no other module has any. This
// one changes nothing. It has the picture drawn by picture.stet, and a move spelled by
// commands.stet.
//
// First come the help and the fixed answers, then the table, the advice, the turns and the verdict,
// and last the prompt and the refusals.
import unicode/wrapping
import ./cloth { Cut, Dimensions, Misfit, Piece, bolt_height, bolt_width }
import ./commands { TypedSize }
import ./fitting { CutCount, Shape }
import ./game { Game, Move, Pick }
import ./orders { Garment, Need, Order, Tailor }
import ./picture { label }
import ./planning
import ./requests { Refused }
import ./rival { Skill }
import ./valuation { Appraisal, cents_per_coin }

const rules = """
  You and Ama have bought one bolt of cloth, and you take turns to cut it.
  Make one straight cut right across an offcut. If either part then fits one of
  your orders exactly, you take it. Whatever you leave, Ama may cut next.

  Sizes are width x height, and the grain runs from left to right. A panel marked
  ↔ or ↕ has to lie as it's written, and any other may be turned. One marked
  @ (mango) or * (star) needs that motif on its center square.

  A garment pays its fee when you have all of its panels. Cloth that no order can
  use goes to the scraps (░). When the table is bare, the higher fees win.
  """

const command_list = """
  Commands (a side may be just its first letter, and "cut" may be left out):
    cut A left 3   cut a strip 3 deep off offcut A's left, right, top or bottom
    cut B 6x2      cut a piece 6 wide and 2 high from offcut B's top left corner
    take B         pick up an offcut that fits as it lies, in place of a cut
    value B        list all that an offcut could give to each order book
    cuts           list the moves that would give you a panel now
    try A left 3   see what a move would do, and what Ama could take next
    undo           take back your last move, and Ama's reply
    hint           ask what Ama would do in your place
    look           show the table again
    help, quit
  """

pub const not_a_command: Text = "That isn't a command. Try \"cut A left 3\", or \"help\"."
pub const list_dropped: Text = "You put that cut aside."
pub const move_undone: Text = "You take back your last move."
pub const nothing_to_undo: Text = "There's no move to take back."
pub const left_unfinished: Text = "You put down your shears, and leave the duel unfinished."

pub fn welcome(seed: Int, skill: Skill) -> List<Text> {
  ["TAILORS SHARING A BOLT: deal {seed}, against Ama the {skill.name}", ""] + help()
}

pub fn help() -> List<Text> { [rules, "", command_list] }

// The news comes after the picture, so that it's still in view on a short screen.
pub fn screen(state: Game, news: [Text]) -> List<Text> {
  var lines: List<Text> = [""]
  lines += overview(state) + [""]
  lines.extend(news)
  lines
}

// The table and both order books.
pub fn overview(state: Game) -> List<Text> {
  var lines = picture.draw(state.bolt, state.deal.print) + books(state)
  if not state.is_over() { lines += [legend, ""] + offcuts(state) }
  lines
}

const legend: Text = "(↔ ↕ can't be turned   @ * centered motif   :B within one cut of B   ✓ taken)"
const screen_width = 80
const column_width = 38

fn side_by_side(left: Str, right: Str) -> Text {
  "{left.pad_end(column_width - 1)} {right}".trim_end()
}

fn books(state: Game) -> List<Text> {
  mine = book(state, :player)
  hers = book(state, :rival)
  List.filled_by(
    max(mine.size, hers.size),
    row => side_by_side(mine.get(row) else "", hers.get(row) else ""),
  )
}

fn book(state: Game, tailor: Tailor) -> List<Text> {
  owner = if tailor is :player { "Your" } else { "Ama's" }
  var lines: List<Text> = ["{owner} orders: {state.earned(tailor)} earned"]
  for order in state.deal.book(tailor) {
    fee = "{order.garment.fee}".pad_start(3)
    lines.push("{fee} {order.garment.name.pad_end(10)} {progress(state, order)}")
  }

  lines
}

fn progress(state: Game, order: Order) -> Text {
  if state.is_sewn(order) { return "✓ sewn" }
  if not state.is_open(order) { return "lost" }
  order.needs().map(need => need_text(state, need)).join("  ")
}

// An offcut's row shows only its best use, so this is where the player sees what's within reach.
fn need_text(state: Game, need: Need) -> Text {
  if state.has_panel(need) { return "✓" }
  shape = shape_text(need.panel.shape)
  near =
    state.bolt.offcuts.find_where(piece => valuation.cuts_away(state, piece, need) is some(0 | 1))
  if near is some(at) { "{shape}:{label(at)}" } else { shape }
}

// Sizes are width by height, so a panel that goes across the grain has its short side first.
fn shape_text(shape: Shape) -> Text {
  outline = match shape.grain {
    :along => "{shape.long}x{shape.short}↔"
    :across => "{shape.short}x{shape.long}↕"
    :either => "{shape.long}x{shape.short}"
  }

  if shape.motif is some(motif) { outline + picture.symbol(motif) } else { outline }
}

fn offcuts(state: Game) -> List<Text> {
  var lines: List<Text> = [side_by_side("Offcut  Worth to you", "Worth to Ama")]
  for at, piece in state.bolt.offcuts {
    name = "{label(at)} {piece.size_text()}".pad_end(8)
    mine = valuation.best_use(state, piece, :player).map(best => appraisal_text(best))
    hers = valuation.best_use(state, piece, :rival).map(best => appraisal_text(best))
    lines.push(side_by_side(name + (mine else "   -"), hers else "   -"))
  }

  lines
}

// Lists every panel that one offcut could give, for each tailor.
pub fn uses(state: Game, at: Size) -> List<Text> {
  piece = state.bolt.offcuts[at]
  var lines = List<Text>()
  for tailor in Tailor.all {
    whom = if tailor is :player { "you" } else { "Ama" }
    appraisals = valuation.uses_for(state, piece, tailor).sorted_by(each => -each.cents)
    offer = if appraisals.is_empty() { " nothing." } else { ":" }
    lines.push("{label(at)}, the {piece.size_text()}, could give {whom}{offer}")
    for appraisal in appraisals {
      panel = appraisal.need.panel
      lines.push("{appraisal_text(appraisal)}: the {panel.title}, {shape_text(panel.shape)}")
    }
  }

  lines
}

fn appraisal_text(appraisal: Appraisal) -> Text {
  coins = (F64(appraisal.cents) / F64(cents_per_coin)).to_fixed(1).pad_start(4)
  "{coins} {appraisal.need.panel.garment.name}, {distance_text(appraisal.cuts)}"
}

fn distance_text(cuts: CutCount) -> Text {
  if cuts == 0 { "fits now" } else { cuts.with_noun("cut", "cuts") }
}

// Lists the moves that would give the player a panel, with the richest order's first.
pub fn takes(state: Game) -> List<Text> {
  var moves = planning.takes(state)
  if moves.is_empty() { return ["No move would give you a panel now."] }

  // The sort is stable, so each panel's moves stay in order of offcut and side.
  moves.sort_by(move => {
    panel = move.pick?.need.panel else panic("a take has a pick")
    (-panel.garment.fee, Int(panel))
  })

  var lines = List<Text>()
  for move in moves {
    lines.push(advice(state, move))
    if move.pick is some(Pick { piece, need }) and not planning.leaves_room(state, piece, need) {
      lines.push("  But then the {need.panel.garment.name} couldn't be finished.")
    }
  }

  lines
}

pub fn hint(state: Game, move: Move) -> Text { "Hint: {advice(state, move)}" }

// Says what to type for a move, and which panel to get by it.
fn advice(state: Game, move: Move) -> Text {
  offcut = state.bolt.offcuts[move.at]
  taking = if move.pick is some(pick) { ", to get {offer_text(pick, offcut)}" } else { "" }
  "{commands.spell(label(move.at), move.cut)}{taking}."
}

// Names a pick that's still to be made from this offcut. Two halves have the same size, so it
// says which one is meant.
fn offer_text(pick: Pick, offcut: Piece) -> Text {
  half = if offcut.which_half(pick.piece) is some(side) { "{side.name} " } else { "" }
  "the {half}{pick_text(pick)}"
}

fn pick_text(pick: Pick) -> Text {
  panel = pick.need.panel
  "{pick.piece.size_text()} as the {panel.title} of the {panel.garment.name}"
}

// Tells what a turn did. It names pieces by size, because their letters change from turn to turn.
pub fn turn(before: Game, move: Move, after: Game) -> List<Text> {
  is_mine = before.turn is :player
  piece = before.bolt.offcuts[move.at]
  var lines = List<Text>()
  if move.cut is some(cut) {
    verb = if is_mine { "You cut" } else { "Ama cuts" }
    lines.push("{verb} {cut.depth} off the {cut.side.name} of the {piece.size_text()}.")
  }

  if move.pick is some(pick) {
    lines.push("{if is_mine { "You take" } else { "Ama takes" }} the {pick_text(pick)}.")
  }

  for order in closed_orders(before, after) {
    ending = if after.is_sewn(order) {
      "is finished, and earns {order.garment.fee}!"
    } else {
      "is lost: not enough cloth is left for it."
    }

    lines.push("  {order_text(order)} {ending}")
  }

  swept = after.bolt.scraps[before.bolt.scraps.size..]
  if not swept.is_empty() {
    lines += indented("To the scrap basket: {swept.map(scrap => scrap.size_text()).join(", ")}.")
  }

  lines
}

fn closed_orders(before: Game, after: Game) -> List<Order> {
  before.deal.orders.filter(order => before.is_open(order) and not after.is_open(order))
}

fn order_text(order: Order) -> Text {
  "{if order.tailor is :player { "Your" } else { "Ama's" }} {order.garment.name} order"
}

// Tells what a cut would make of an offcut, starting with the part on the side that it names.
pub fn parts(offcut: Piece, cut: Cut) -> Text {
  (strip, rest) = offcut.split(cut) else panic("a legal cut doesn't miss")
  "That cuts the {offcut.size_text()} into {strip.size_text()} and {rest.size_text()}."
}

// Tells what the player's move would do, and what it would leave for Ama.
pub fn forecast(before: Game, move: Move, after: Game) -> List<Text> {
  offcut = before.bolt.offcuts[move.at]
  taken = if move.pick is some(pick) { offer_text(pick, offcut) } else { "nothing" }
  var lines: List<Text> = ["You would take {taken}."]
  for order in closed_orders(before, after) {
    ending = if after.is_sewn(order) { "finished, and earn {order.garment.fee}" } else { "lost" }
    lines.push("  {order_text(order)} would be {ending}.")
  }

  lines + outlook(after)
}

fn outlook(state: Game) -> List<Text> {
  if state.is_over() {
    return ["  The duel would end: you {state.earned(:player)}, Ama {state.earned(:rival)}."]
  }

  chances = planning.chances(state)
  lines =
    chance_line("finish", chances.to_finish) + chance_line("take a panel for", chances.to_add_to)
  if lines.is_empty() { ["  Ama could then take nothing."] } else { lines }
}

fn chance_line(action: Str, garments: [Garment]) -> List<Text> {
  if garments.is_empty() { return [] }
  ["  Ama could then {action}: {garments.map(garment => garment.name).join(", ")}."]
}

// Indents a sentence, over as many lines as it needs to fit the screen.
fn indented(sentence: Str) -> List<Text> {
  margin = "  "
  wrapping
    .at_spaces(sentence, F64(screen_width - margin.size), word => F64(word.char_count()))
    .map(row => margin + row)
}

pub fn verdict(state: Game, moves_taken_back: Int = 0) -> List<Text> {
  // Whoever has earned more is named as the winner.
  spec my_fees = state.earned(:player)
  spec her_fees = state.earned(:rival)
  claim if my_fees > her_fees { result.last() == "You win, {my_fees} to {her_fees}." }
  claim if my_fees < her_fees { result.last() == "Ama wins, {her_fees} to {my_fees}." }
  claim if my_fees == her_fees { result.last() == "It's a draw, at {my_fees} each." }

  mine = state.earned(:player)
  hers = state.earned(:rival)
  panels = state.bolt.panels.sum(taken => taken.piece.area())
  scraps = state.bolt.scraps.sum(scrap => scrap.area())
  var lines: List<Text> = [
    "The table is bare. Of {bolt_width * bolt_height} squares, {panels} became panels and {scraps} scraps.",
  ]

  if moves_taken_back > 0 {
    lines.push("You took back {moves_taken_back.with_noun("move", "moves")}.")
  }

  lines.push(match state.leader() {
    some(:player) => "You win, {mine} to {hers}."
    some(:rival) => "Ama wins, {hers} to {mine}."
    none => "It's a draw, at {mine} each."
  })

  lines
}

// Asks for a move, or for one of these choices if a list is waiting.
pub fn prompt(state: Game, choices: [Move]) -> Text {
  if choices.is_empty() { return "Your cut?" }
  var text = "Which will you take? Type its number, or make a different cut."
  for index, move in choices {
    pick = move.pick else panic("a choice is always between picks")
    text.add("\n  {index + 1}. {offer_text(pick, state.bolt.offcuts[move.at])}")
  }

  text
}

// Tells why a request was refused.
pub fn refusal(state: Game, choices: [Move], refused: Refused) -> List<Text> {
  match refused {
    :no_such_offcut(name) => ["There's no offcut {name} on the table."]
    :no_such_choice(number) => ["There's no choice {number}.", prompt(state, choices)]
    :cut_misses(at) => [
      offcut_is(state, at, "so that cut would miss it. Leave some cloth on both sides."),
    ]
    :does_not_fit(at) => [offcut_is(state, at, "and doesn't fit any of your orders as it lies.")]
    :bad_size(at, typed, misfit) => size_refusal(state, at, typed, misfit)
  }
}

fn offcut_is(state: Game, at: Size, trouble: Str) -> Text {
  "{label(at)} is {state.bolt.offcuts[at].size_text()}, {trouble}"
}

fn size_refusal(state: Game, at: Size, typed: TypedSize, misfit: Misfit) -> List<Text> {
  (name, offcut) = (label(at), state.bolt.offcuts[at])
  var lines: List<Text> = ["{name} is {offcut.size_text()}, so it can't be cut to {typed.text}."]
  if misfit is :needs_two_cuts {
    lines.push("A cut runs right across, so keep the whole width or the whole height.")
  }

  turned = typed.dimensions.map(size => Dimensions { width: size.height, height: size.width })
  if turned is some(size) and planning.can_take_corner(state, at, size) {
    lines.push("Turned, it would give you a panel: cut {name} {size.width}x{size.height}.")
  }

  lines
}
