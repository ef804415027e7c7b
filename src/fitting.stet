// What an order asks of a panel, and whether a piece of cloth can provide it.
import ./cloth { Column, Piece, Row, bolt_width }

pub type Motif = mango | star

// One motif, printed on one square of the bolt.
pub data Spot { x: Column, y: Row, motif: Motif }

// Which way a panel's longer side has to lie, compared with the grain.
pub type Grain = along | across | either

pub type Span = Int where 1 <= it <= bolt_width

// A motif needs a center square to sit on, so such a panel's sides are odd. No panel is a single
// square, which means that any piece that's worth keeping can also be cut.
pub data Shape { long: Span, short: Span, grain: Grain = :either, motif: Motif? = none }
  where short <= long and long >= 2 and (motif is none or (long % 2 == 1 and short % 2 == 1))

// The rule for a panel, in the words of the brief: its size, its grain and its motif all match.
pub spec fn matches(print: [Spot], piece: Piece, shape: Shape) -> Bool {
  has_size =
    max(piece.width, piece.height) == shape.long and min(piece.width, piece.height) == shape.short
  has_grain = match shape.grain {
    :along => piece.width >= piece.height
    :across => piece.height >= piece.width
    :either => true
  }

  has_motif = shape.motif is none
    or any spot in print { shape.motif == spot.motif and is_centered(spot, piece) }

  has_size and has_grain and has_motif
}

// There's as much cloth to the left of the spot as to its right, and as much above it as below.
spec fn is_centered(spot: Spot, piece: Piece) -> Bool {
  spot.x - piece.x == piece.x + piece.width - 1 - spot.x
    and spot.y - piece.y == piece.y + piece.height - 1 - spot.y
}

pub fn fits(print: [Spot], piece: Piece, shape: Shape) -> Bool {
  claim result == matches(print, piece, shape)

  lies_along = piece.width == shape.long and piece.height == shape.short
  lies_across = piece.width == shape.short and piece.height == shape.long
  has_outline = match shape.grain {
    :along => lies_along
    :across => lies_across
    :either => lies_along or lies_across
  }

  if not has_outline { return false }
  motif = shape.motif else return true
  print.has(Spot { x: piece.x + piece.width / 2, y: piece.y + piece.height / 2, motif })
}

// A panel has four sides, and each takes at most one cut.
pub type CutCount = Int where 0 <= it <= 4

// Returns the fewest cuts that would free such a panel from the piece, or none if it holds none.
pub fn cuts_needed(print: [Spot], piece: Piece, shape: Shape) -> CutCount? {
  claim (result is not none) == holds(print, piece, shape)

  // A panel that's found is really there, and is just that many cuts away.
  claim if result is some(cuts) {
    any inner: Piece {
      is_within(inner, piece)
        and matches(print, inner, shape)
        and sides_to_cut(inner, piece) == cuts
    }
  }

  // A panel that's in the piece is never overlooked, and none is fewer cuts away.
  claim every inner: Piece {
    if is_within(inner, piece) and matches(print, inner, shape) {
      result is some(cuts) and cuts <= sides_to_cut(inner, piece)
    }
  }

  match shape.grain {
    :along => cuts_for(print, piece, shape.long, shape.short, shape.motif)
    :across => cuts_for(print, piece, shape.short, shape.long, shape.motif)
    :either => fewer(
      cuts_for(print, piece, shape.long, shape.short, shape.motif),
      cuts_for(print, piece, shape.short, shape.long, shape.motif),
    )
  }
}

// Some rectangle within the piece would do for such a panel.
pub spec fn holds(print: [Spot], piece: Piece, shape: Shape) -> Bool {
  any inner: Piece { is_within(inner, piece) and matches(print, inner, shape) }
}

pub spec fn is_within(inner: Piece, outer: Piece) -> Bool {
  outer.x <= inner.x
    and inner.x + inner.width <= outer.x + outer.width
    and outer.y <= inner.y
    and inner.y + inner.height <= outer.y + outer.height
}

// Each side of the inner piece takes a cut, unless it lies on the outer one's edge.
pub spec fn sides_to_cut(inner: Piece, outer: Piece) -> Int {
  Int(inner.x != outer.x)
    + Int(inner.y != outer.y)
    + Int(inner.x + inner.width != outer.x + outer.width)
    + Int(inner.y + inner.height != outer.y + outer.height)
}

// Where a panel could lie in a piece, and how many cuts would free it from there.
pub data Place { rect: Piece, cuts: CutCount }

// Lists every place in the piece that would do for such a panel.
pub fn places_in(print: [Spot], piece: Piece, shape: Shape) -> List<Place> {
  claim every place: Place {
    result.has(place)
      == (is_within(place.rect, piece)
        and matches(print, place.rect, shape)
        and place.cuts == sides_to_cut(place.rect, piece))
  }

  Shape { long, short, grain, motif } = shape
  match grain {
    :along => places_for(print, piece, long, short, motif)
    :either if long != short =>
      places_for(print, piece, long, short, motif) + places_for(print, piece, short, long, motif)
    :across | :either => places_for(print, piece, short, long, motif)
  }
}

// Like `places_in`, for a panel that lies one given way.
fn places_for(
  print: [Spot],
  piece: Piece,
  width: Span,
  height: Span,
  motif: Motif?,
) -> List<Place> {
  claim every place: Place {
    result.has(place)
      == (is_within(place.rect, piece)
        and lies_as(print, place.rect, width, height, motif)
        and place.cuts == sides_to_cut(place.rect, piece))
  }

  if motif is not none {
    return print
      .filter(spot => motif == spot.motif)
      .filter_map(spot => place_at(piece, spot.x - width / 2, spot.y - height / 2, width, height))
  }

  var places = List<Place>()
  for x in piece.x..piece.x + piece.width - width + 1 {
    invariant every place: Place {
      places.has(place) == (is_plain_place(place, piece, width, height) and place.rect.x < x)
    }

    for y in piece.y..piece.y + piece.height - height + 1 {
      invariant every place: Place {
        places.has(place)
          == (is_plain_place(place, piece, width, height)
            and (place.rect.x < x or (place.rect.x == x and place.rect.y < y)))
      }

      places.push(place_at(piece, x, y, width, height) else panic("it's within the piece"))
    }
  }

  places
}

spec fn is_plain_place(place: Place, piece: Piece, width: Int, height: Int) -> Bool {
  is_within(place.rect, piece)
    and place.rect.width == width
    and place.rect.height == height
    and place.cuts == sides_to_cut(place.rect, piece)
}

// Returns none if the rectangle sticks out of the piece.
fn place_at(piece: Piece, x: Int, y: Int, width: Span, height: Span) -> Place? {
  cuts = try cuts_around(piece, x, y, width, height)
  Place { rect: Piece { x, y, width, height }, cuts }
}

// Like `cuts_needed`, for a panel that lies one given way.
fn cuts_for(print: [Spot], piece: Piece, width: Span, height: Span, motif: Motif?) -> CutCount? {
  claim if result is some(cuts) {
    any inner: Piece {
      is_within(inner, piece)
        and lies_as(print, inner, width, height, motif)
        and sides_to_cut(inner, piece) == cuts
    }
  }

  claim every inner: Piece {
    if is_within(inner, piece) and lies_as(print, inner, width, height, motif) {
      result is some(cuts) and cuts <= sides_to_cut(inner, piece)
    }
  }

  if width > piece.width or height > piece.height { return none }

  // A plain panel is cheapest in a corner.
  if motif is none { return cuts_around(piece, piece.x, piece.y, width, height) }

  var fewest: CutCount? = none
  for spot in print {
    if motif != spot.motif { continue }
    cuts = cuts_around(piece, spot.x - width / 2, spot.y - height / 2, width, height)
    fewest = fewer(fewest, cuts)
  }

  fewest
}

// The piece has just this width and height, and any motif is on its middle square.
pub spec fn lies_as(print: [Spot], piece: Piece, width: Int, height: Int, motif: Motif?) -> Bool {
  piece.width == width
    and piece.height == height
    and (motif is none or any spot in print {
      motif == spot.motif and spot.x - width / 2 == piece.x and spot.y - height / 2 == piece.y
    })
}

// Counts the sides of a rectangle that aren't on the piece's edge. Returns none if it sticks out.
fn cuts_around(piece: Piece, x: Int, y: Int, width: Span, height: Span) -> CutCount? {
  claim (result is not none)
    == (piece.x <= x <= piece.x + piece.width - width
      and piece.y <= y <= piece.y + piece.height - height)
  claim if result is some(cuts) { cuts == sides_to_cut(Piece { x, y, width, height }, piece) }

  margins = [
    x - piece.x,
    y - piece.y,
    piece.x + piece.width - x - width,
    piece.y + piece.height - y - height,
  ]

  if margins.any(margin => margin < 0) { none } else { margins.count(margin => margin > 0) }
}

pub fn fewer(a: CutCount?, b: CutCount?) -> CutCount? {
  if a is some(first) and b is some(second) { min(first, second) } else { a else b }
}
