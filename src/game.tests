import ./helpers { duel, snip }

const top_two = Cut { side: :top, depth: 2 }

test "a garment pays only when its last panel is taken" {
  var game = duel([:trousers], [:apron])
  snip(edit game, 0, :left, 5)
  snip(edit game, 0, :right, 1)
  snip(edit game, 1, :top, 2)
  expect game.has_panel(Need { tailor: :player, panel: :trousers_left })
  expect game.earned(:player) == 0

  snip(edit game, 0, :right, 1)
  snip(edit game, 1, :top, 2)
  expect game.earned(:player) == 12 and game.earned(:rival) == 0
}

test "the part that I leave goes to my rival" {
  var game = duel([:apron], [:headwrap])
  snip(edit game, 0, :left, 5)
  snip(edit game, 1, :top, 2)
  expect game.earned(:rival) == 5
}

test "a piece that fits as it lies can be picked up, but only by the tailor that it fits" {
  var game = duel([:headwrap], [:apron])
  snip(edit game, 0, :left, 5)
  snip(edit game, 1, :top, 2)
  expect game.bolt.panels.is_empty()

  var ignored = copy game
  snip(edit ignored, 0, :left, 1)
  expect ignored.moves_for(2, none) fails :does_not_fit

  game.play(game.moves_for(2, none)[0])
  expect game.earned(:player) == 5
}

test "a piece that suits two garments serves just the one that's chosen" {
  var game = duel([:headwrap, :trousers], [:apron])
  snip(edit game, 0, :left, 5)
  snip(edit game, 0, :right, 1)
  choices = game.moves_for(1, top_two)
  expect choices.map(move => move.pick?.need.panel) == [Panel.headwrap_cloth, Panel.trousers_left]

  game.play(choices[1])
  expect game.bolt.panels.size == 1 and game.earned(:player) == 0
}

test "a move that breaks the rules is refused" {
  var game = duel([:headwrap], [:trousers])
  snip(edit game, 0, :left, 5)
  snip(edit game, 0, :right, 1)
  strip = Piece { x: 0, y: 0, width: 5, height: 2 }
  mine = Need { tailor: :player, panel: :headwrap_cloth }

  expect game.play(Move { at: each(-1, 9), cut: top_two, pick: none }) fails :no_such_piece
  expect game.play(Move { at: 1, cut: Cut { side: :top, depth: 9 }, pick: none }) fails :cut_misses
  expect game.play(Move { at: 1, cut: top_two, pick: none }) fails :must_take
  expect game.play(Move { at: 1, cut: none, pick: none }) fails :does_not_fit

  // These are a panel that the rival still wants, one that nobody ordered, and cloth from somewhere
  // else.
  pick = each(
    Pick { piece: strip, need: Need { tailor: :rival, panel: :trousers_left } },
    Pick { piece: strip, need: Need { tailor: :player, panel: :kaftan_body } },
    Pick { piece: Piece { ..strip, y: 4 }, need: mine },
  )

  expect game.play(Move { at: 1, cut: top_two, pick }) fails :does_not_fit
}

test "an order is lost when its panel is ruined, and the cloth for it becomes scrap" {
  var game = duel([:cap], [:trousers])
  snip(edit game, 0, :left, 3)
  expect game.is_open(Order { tailor: :player, garment: :cap })

  snip(edit game, 1, :left, 1)
  expect not game.is_open(Order { tailor: :player, garment: :cap })
  expect game.bolt.offcuts.map(piece => piece.size_text()) == ["15x9"]
  expect game.bolt.scraps.size == 2 and not game.is_over()
}

test "an order that the bolt could never fill is lost from the start" {
  // This bolt has no star for the kaftan's collar, or for the bib.
  game = duel([:kaftan], [:apron])
  expect game.wanted == [Need { tailor: :rival, panel: :apron_front }]
  expect duel([:kaftan], [:bib]).is_over() and duel([], []).is_over()
}

test "the duel ends when no order is open, and the higher fees win" {
  var game = duel([:cap], [:apron])
  snip(edit game, 0, :left, 4)
  expect game.leader() is none

  // This takes the apron, and the mango with it.
  snip(edit game, 1, :top, 2)
  expect game.is_over() and game.moves().is_empty()
  expect game.leader() == :rival
}
