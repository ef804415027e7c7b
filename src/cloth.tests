const sample = Piece { x: 2, y: 1, width: 5, height: 4 }

test "a strip comes off the side that's named" {
  expect sample.split(Cut { side: :left, depth: 2 })
    == (Piece { x: 2, y: 1, width: 2, height: 4 }, Piece { x: 4, y: 1, width: 3, height: 4 })
  expect sample.split(Cut { side: :bottom, depth: 1 })
    == (Piece { x: 2, y: 4, width: 5, height: 1 }, Piece { x: 2, y: 1, width: 5, height: 3 })
}

test "a cut along an edge or beyond it misses" {
  expect sample.split(Cut { side: each(Side.all), depth: each(Int.min_value(), -1, 0, 5) }) is none
  expect sample.split(Cut { side: :top, depth: 4 }) is none
}

test "the list of cuts has every inner line once" (piece: Piece) {
  // A line is known by the corner of the part that's to its right or below it.
  var lines = Set<(Int, Int)>()
  for cut in piece.cuts() {
    (strip, rest) = piece.split(cut) else panic("a listed cut missed")
    lines.add((max(strip.x, rest.x), max(strip.y, rest.y)))
  }

  expect lines.size == piece.cuts().size
  expect lines.size == piece.width - 1 + piece.height - 1
}

test "a size that keeps the width is cut off the top, and one that keeps the height off the left" {
  expect sample.cut_to(Dimensions { width: 5, height: 1 }) == Cut { side: :top, depth: 1 }
  expect sample.cut_to(Dimensions { width: 4, height: 4 }) == Cut { side: :left, depth: 4 }
  expect sample.cut_to(Dimensions { width: 5, height: 4 }) is none
}

test "a size has to lie within the piece, without being turned" {
  (width, height) = each((6, 4), (5, 5), (4, 5), (0, 4), (5, 0), (0, 0), (-1, 4), (6, 1))
  expect sample.cut_to(Dimensions { width, height }) fails :out_of_range
}

test "no one cut gives a size that's both narrower and shorter" {
  expect sample.cut_to(Dimensions { width: each(1..5), height: each(1..4) }) fails :needs_two_cuts
}
