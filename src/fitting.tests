import ./helpers { corner }

const print = [
  Spot { x: 1, y: 1, motif: :mango },
  Spot { x: 4, y: 1, motif: :star },
  Spot { x: 3, y: 3, motif: :mango },
  Spot { x: 5, y: 4, motif: :star },
]

const cushion = Shape { long: 3, short: 3, motif: :mango }

test "the size has to be exact" {
  shape = Shape { long: 4, short: 2 }
  expect fits(print, each(corner(4, 2), corner(2, 4)), shape)
  expect not fits(print, each(corner(5, 2), corner(4, 3), corner(3, 2), corner(8, 1)), shape)
}

test "the grain decides which way the long side lies" {
  along = Shape { long: 4, short: 2, grain: :along }
  across = Shape { long: 4, short: 2, grain: :across }
  expect fits(print, corner(4, 2), along) and not fits(print, corner(2, 4), along)
  expect fits(print, corner(2, 4), across) and not fits(print, corner(4, 2), across)
}

test "the right motif has to be in the very center" {
  expect fits(print, corner(3, 3), cushion)
  expect not fits(print, Piece { x: 1, y: 0, width: 3, height: 3 }, cushion)
  expect not fits(print, Piece { x: 3, y: 0, width: 3, height: 3 }, cushion)
}

test "a plain panel may have any motif on it" {
  expect fits(print, corner(3, 3), Shape { long: 3, short: 3 })
}

// Tries every way to make up to `limit` cuts, keeping either part of each.
fn can_free(piece: Piece, shape: Shape, limit: Int) -> Bool {
  if fits(print, piece, shape) { return true }
  limit > 0 and piece.cuts().any(cut => {
    (strip, rest) = piece.split(cut) else panic("a listed cut missed")
    can_free(strip, shape, limit - 1) or can_free(rest, shape, limit - 1)
  })
}

test "the count of cuts agrees with trying them all" {
  shape = each(
    cushion,
    Shape { long: 3, short: 1, motif: :star },
    Shape { long: 3, short: 1, grain: :across, motif: :mango },
    Shape { long: 4, short: 2, grain: :along },
    Shape { long: 3, short: 2 },
  )

  piece = Piece { x: each(0..3), y: each(0..2), width: each(1..=6), height: each(1..=5) }
  fewest = [0, 1, 2, 3, 4].find_where(limit => can_free(piece, shape, limit))
  expect cuts_needed(print, piece, shape) == fewest
}
