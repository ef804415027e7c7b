// Rectangles of cloth, and the straight cuts that divide them.
//
// The bolt is a grid of squares. Its length and its grain run from left to right, along x. A piece
// is never moved or turned, so its position says what's printed on it.

pub const bolt_width = 18
pub const bolt_height = 9

pub type Width = Int where 1 <= it <= bolt_width
pub type Height = Int where 1 <= it <= bolt_height
pub type Column = Int where 0 <= it < bolt_width
pub type Row = Int where 0 <= it < bolt_height

pub data Piece { x: Column, y: Row, width: Width, height: Height }
  where x + width <= bolt_width and y + height <= bolt_height

pub type Side = left | right | top | bottom

// A cut that takes a strip `depth` squares deep off one side of a piece.
pub data Cut { side: Side, depth: Int }

// A size that's asked for, which no piece need have.
pub data Dimensions { width: Int, height: Int }

// Why a piece can't be cut to a size.
pub type Misfit = out_of_range | needs_two_cuts

pub fn whole_bolt() -> Piece { Piece { x: 0, y: 0, width: bolt_width, height: bolt_height } }

pub fn Piece.area(self) -> Int { @width * @height }

pub fn Piece.covers(self, x: Int, y: Int) -> Bool {
  @x <= x < @x + @width and @y <= y < @y + @height
}

// Returns how far it is from this side to the opposite one.
pub fn Piece.extent(self, side: Side) -> Int {
  match side {
    :left | :right => @width
    :top | :bottom => @height
  }
}

// Returns the strip and the rest, or none if the cut would miss the piece.
pub fn Piece.split(self, cut: Cut) -> (Piece, Piece)? {
  claim (result is not none) == (0 < cut.depth < @extent(cut.side))
  claim if result is some((strip, rest)) {
    is_strip(strip, self, cut) and strip.area() + rest.area() == @area()
  }

  // Each square of the piece ends up in just one part, and the parts have no other squares.
  claim if result is some((strip, rest)) {
    every x: Int, y: Int {
      (strip.covers(x, y) or rest.covers(x, y)) == @covers(x, y)
        and not (strip.covers(x, y) and rest.covers(x, y))
    }
  }

  depth = cut.depth
  if not (0 < depth < @extent(cut.side)) { return none }
  left_over = @extent(cut.side) - depth
  match cut.side {
    :left => (Piece { ..self, width: depth }, Piece { ..self, x: @x + depth, width: left_over })
    :right =>
      (Piece { ..self, x: @x + left_over, width: depth }, Piece { ..self, width: left_over })
    :top => (Piece { ..self, height: depth }, Piece { ..self, y: @y + depth, height: left_over })
    :bottom =>
      (Piece { ..self, y: @y + left_over, height: depth }, Piece { ..self, height: left_over })
  }
}

// The strip lies against the side that the cut names, and runs that side's whole length.
spec fn is_strip(strip: Piece, piece: Piece, cut: Cut) -> Bool {
  is_full_height = strip.y == piece.y and strip.height == piece.height
  is_full_width = strip.x == piece.x and strip.width == piece.width
  strip.extent(cut.side) == cut.depth and match cut.side {
    :left => is_full_height and strip.x == piece.x
    :right => is_full_height and strip.x + strip.width == piece.x + piece.width
    :top => is_full_width and strip.y == piece.y
    :bottom => is_full_width and strip.y + strip.height == piece.y + piece.height
  }
}

// Returns the cut that frees a part of this size from the top left corner, or none if the piece
// has that size already.
pub fn Piece.cut_to(self, size: Dimensions) -> Cut? {
  // It's the only way to get that corner, and a size is refused only if there's no way.
  claim every cut: Cut? {
    frees_corner(self, cut, size) == (succeeds and result == cut)
  }

  if not (1 <= size.width <= @width and 1 <= size.height <= @height) { fail Misfit.out_of_range }
  match (size.width == @width, size.height == @height) {
    (true, true) => none
    (true, false) => Cut { side: :top, depth: size.height }
    (false, true) => Cut { side: :left, depth: size.width }
    (false, false) => fail Misfit.needs_two_cuts  // A cut can't stop halfway across.
  }
}

// The strip that's cut off, or with no cut the whole piece, has just this size, and is in the
// piece's top left corner.
pub spec fn frees_corner(piece: Piece, cut: Cut?, size: Dimensions) -> Bool {
  line = cut else return has_size(piece, size)
  (strip, _) = piece.split(line) else return false
  strip.x == piece.x and strip.y == piece.y and has_size(strip, size)
}

spec fn has_size(piece: Piece, size: Dimensions) -> Bool {
  piece.width == size.width and piece.height == size.height
}

// Says which half of this piece the part is, or none if it isn't a half.
pub fn Piece.which_half(self, part: Piece) -> Side? {
  claim every side: Side { (result == side) == is_half(part, self, side) }

  if part.y == @y and part.height == @height and 2 * part.width == @width {
    if part.x == @x { return :left }
    if part.x == @x + part.width { return :right }
  }

  if part.x == @x and part.width == @width and 2 * part.height == @height {
    if part.y == @y { return :top }
    if part.y == @y + part.height { return :bottom }
  }

  none
}

// A half is a strip that's as deep as what it leaves.
spec fn is_half(part: Piece, piece: Piece, side: Side) -> Bool {
  is_strip(part, piece, Cut { side, depth: piece.extent(side) - part.extent(side) })
}

// Lists each line that the piece can be cut along once, measured from the nearer side.
pub fn Piece.cuts(self) -> List<Cut> {
  claim every cut in result { 0 < cut.depth < @extent(cut.side) }
  claim result.is_empty() == (@width == 1 and @height == 1)

  var cuts = List<Cut>()
  for (near, far) in [(Side.left, Side.right), (Side.top, Side.bottom)] {
    extent = @extent(near)
    for depth in 1..=extent / 2 {
      cuts.push(Cut { side: near, depth })
      if 2 * depth < extent { cuts.push(Cut { side: far, depth }) }
    }
  }

  cuts
}

// Lists each line that the piece can be cut along twice, once from either side.
pub fn Piece.cuts_from_each_side(self) -> List<Cut> {
  claim every cut: Cut { result.has(cut) == (0 < cut.depth < @extent(cut.side)) }

  var cuts = List<Cut>()
  for side in Side.all {
    for depth in 1..@extent(side) { cuts.push(Cut { side, depth }) }
  }

  cuts
}

pub fn Piece.size_text(self) -> Text { "{@width}x{@height}" }
