const shirt = Need { tailor: :player, panel: :shirt_body }

test "cloth moves from the table to a garment or to the scraps" {
  var bolt = Bolt()
  bolt.cut(0, Cut { side: :left, depth: 4 })
  bolt.cut(1, Cut { side: :top, depth: 3 })
  bolt.take_panel(2, shirt)
  bolt.scrap(1)

  expect bolt.offcuts == [Piece { x: 4, y: 0, width: 14, height: 9 }]
  expect bolt.panels == [Taken { piece: Piece { x: 0, y: 0, width: 4, height: 3 }, need: shirt }]
  expect bolt.scraps == [Piece { x: 0, y: 3, width: 4, height: 6 }]
}
