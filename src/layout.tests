import ./helpers { corner }
import ./orders { Garment }

// There's one mango, in the fourth column of the second row.
const print = [Spot { x: 3, y: 1, motif: :mango }]

fn gives(pieces: [Piece], garment: Garment) -> Bool { can_lay_out(print, pieces, garment.panels()) }

test "enough squares aren't enough, but an exact fit is" {
  expect not gives([corner(3, 6)], :skirt)
  expect gives([each(corner(4, 4), corner(2, 8))], :skirt)
}

test "the panels may come from several offcuts" {
  expect not gives([corner(5, 3)], :trousers)
  expect gives([corner(5, 3), Piece { x: 5, y: 0, width: 5, height: 2 }], :trousers)
}

test "each panel keeps its grain, and one that has none may be turned" {
  expect gives([corner(5, 4)], :trousers) and not gives([corner(4, 5)], :trousers)
  expect gives([corner(6, 4)], :blouse) and not gives([corner(5, 4)], :blouse)
}

test "a plain panel has to leave the motif for the panel that needs it" {
  expect gives([corner(5, 4)], :dress)
  expect not gives([corner(7, 2)], :dress)
}

test "three panels need room for all three, and not just for each pair" {
  expect gives([each(corner(8, 3), corner(4, 6))], :shirt)
  expect not gives([each(corner(7, 3), corner(4, 5))], :shirt)
}

test "an order that lacks nothing needs no cloth, and any other needs some" {
  expect can_lay_out(print, [], [])
  expect not gives([], each(Garment.all))
}
