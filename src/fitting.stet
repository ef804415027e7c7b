// What an order asks of a panel, and whether a piece of cloth can provide it.
//
// - `fits` says whether a piece would do just as it lies.
// - `any_place` searches a panel's places in a piece, and `places_in` lists them, by the same walk.
// - `cuts_needed` says only how near the nearest place is, and is much quicker than that walk.
import ./cloth { Column, Piece, Row, bolt_width }

pub type Motif = mango | star

// One motif, printed on one square of the bolt.
pub data Spot { x: Column, y: Row, motif: Motif }

// Which way a panel's longer side has to lie, compared with the grain.
pub type Grain = along | across | either

pub type Span = Int where 1 <= it <= bolt_width

// A motif needs a center square to sit on, so such a panel's sides are odd. No panel is a single
// square, which means that any piece that's worth keeping can also be cut.
pub data Shape { long: Span, short: Span, grain: Grain = :either, motif: Motif? = none }
  where short <= long and long >= 2 and (motif is none or (long % 2 == 1 and short % 2 == 1))

// The rule for a panel, in the words of the brief: its size, its grain and its motif all match.
pub spec fn matches(print: [Spot], piece: Piece, shape: Shape) -> Bool {
  has_size =
    max(piece.width, piece.height) == shape.long and min(piece.width, piece.height) == shape.short
  has_grain = match shape.grain {
    :along => piece.width >= piece.height
    :across => piece.height >= piece.width
    :either => true
  }

  has_motif = shape.motif is none
    or any spot in print { shape.motif == spot.motif and is_centered(spot, piece) }

  has_size and has_grain and has_motif
}

// There's as much cloth to the left of the spot as to its right, and as much above it as below.
spec fn is_centered(spot: Spot, piece: Piece) -> Bool {
  spot.x - piece.x == piece.x + piece.width - 1 - spot.x
    and spot.y - piece.y == piece.y + piece.height - 1 - spot.y
}

pub fn fits(print: [Spot], piece: Piece, shape: Shape) -> Bool {
  claim result == matches(print, piece, shape)

  lies_along = piece.width == shape.long and piece.height == shape.short
  lies_across = piece.width == shape.short and piece.height == shape.long
  has_outline = match shape.grain {
    :along => lies_along
    :across => lies_across
    :either => lies_along or lies_across
  }

  if not has_outline { return false }
  motif = shape.motif else return true
  print.has(Spot { x: piece.x + piece.width / 2, y: piece.y + piece.height / 2, motif })
}

// Some rectangle within the piece would do for such a panel.
pub spec fn holds(print: [Spot], piece: Piece, shape: Shape) -> Bool {
  any inner: Piece { is_within(inner, piece) and matches(print, inner, shape) }
}

pub spec fn is_within(inner: Piece, outer: Piece) -> Bool {
  outer.x <= inner.x
    and inner.x + inner.width <= outer.x + outer.width
    and outer.y <= inner.y
    and inner.y + inner.height <= outer.y + outer.height
}

// Each side of the inner piece takes a cut, unless it lies on the outer one's edge.
pub spec fn sides_to_cut(inner: Piece, outer: Piece) -> Int {
  Int(inner.x != outer.x)
    + Int(inner.y != outer.y)
    + Int(inner.x + inner.width != outer.x + outer.width)
    + Int(inner.y + inner.height != outer.y + outer.height)
}

// A panel has four sides, and each takes at most one cut.
pub const most_cuts = 4

pub type CutCount = Int where 0 <= it <= most_cuts

// Where a panel could lie in a piece, and how many cuts would free it from there.
pub data Place { rect: Piece, cuts: CutCount }

// Goes through the places in the piece that would do for such a panel, until one is accepted. Every
// move that Ama considers comes here, so for speed it stops early, and makes no list.
pub fn any_place(print: [Spot], piece: Piece, shape: Shape, accepts: fn(Piece) -> Bool) -> Bool {
  claim result == any rect: Piece {
    is_within(rect, piece) and matches(print, rect, shape) and accepts(rect)
  }

  (outline, turned) = shape.outlines()
  any_place_lying(print, piece, outline, accepts)
    or (turned is some(other) and any_place_lying(print, piece, other, accepts))
}

// Lists every place in the piece that would do for such a panel.
pub fn places_in(print: [Spot], piece: Piece, shape: Shape) -> List<Place> {
  claim every place: Place {
    result.has(place)
      == (is_within(place.rect, piece)
        and matches(print, place.rect, shape)
        and place.cuts == sides_to_cut(place.rect, piece))
  }

  (outline, turned) = shape.outlines()
  places = places_lying(print, piece, outline)
  if turned is some(other) { places + places_lying(print, piece, other) } else { places }
}

// Returns the fewest cuts that would free such a panel from the piece, or none if it holds none.
// Ama's search asks this at every position, so for speed it doesn't walk: it tries a plain panel in
// just one corner.
pub fn cuts_needed(print: [Spot], piece: Piece, shape: Shape) -> CutCount? {
  claim (result is not none) == holds(print, piece, shape)

  // A panel that's found is really there, and is just that many cuts away.
  claim if result is some(cuts) {
    any inner: Piece {
      is_within(inner, piece)
        and matches(print, inner, shape)
        and sides_to_cut(inner, piece) == cuts
    }
  }

  // A panel that's in the piece is never overlooked, and none is fewer cuts away.
  claim every inner: Piece {
    if is_within(inner, piece) and matches(print, inner, shape) {
      result is some(cuts) and cuts <= sides_to_cut(inner, piece)
    }
  }

  (outline, turned) = shape.outlines()
  cuts = cuts_needed_lying(print, piece, outline)
  if turned is some(other) { fewer(cuts, cuts_needed_lying(print, piece, other)) } else { cuts }
}

pub fn fewer(a: CutCount?, b: CutCount?) -> CutCount? {
  if a is some(first) and b is some(second) { min(first, second) } else { a else b }
}

// A panel as it lies one given way.
data Outline { width: Span, height: Span, motif: Motif? }

// Returns the way that the grain lets such a panel lie, and a second if turning it gives one.
fn Shape.outlines(self) -> (Outline, Outline?) {
  along = Outline { width: @long, height: @short, motif: @motif }
  across = Outline { width: @short, height: @long, motif: @motif }
  match @grain {
    :along => (along, none)
    :across => (across, none)
    :either => (along, if @long == @short { none } else { across })
  }
}

// The piece has just this width and height, and any motif is on its middle square.
spec fn lies_as(print: [Spot], piece: Piece, outline: Outline) -> Bool {
  piece.width == outline.width
    and piece.height == outline.height
    and (outline.motif is none or any spot in print {
      outline.motif == spot.motif
        and spot.x - outline.width / 2 == piece.x
        and spot.y - outline.height / 2 == piece.y
    })
}

// Like `any_place`, for a panel that lies one given way.
fn any_place_lying(
  print: [Spot],
  piece: Piece,
  outline: Outline,
  accepts: fn(Piece) -> Bool,
) -> Bool {
  claim result == any rect: Piece {
    is_within(rect, piece) and lies_as(print, rect, outline) and accepts(rect)
  }

  Outline { width, height, motif } = outline
  if width > piece.width or height > piece.height { return false }
  if motif is not none {
    return print.any(spot => outline.centered_on(spot, piece) is some(rect) and accepts(rect))
  }

  for x in piece.x..piece.x + piece.width - width + 1 {
    invariant every rect: Piece {
      if is_within(rect, piece) and lies_as(print, rect, outline) and rect.x < x {
        not accepts(rect)
      }
    }

    for y in piece.y..piece.y + piece.height - height + 1 {
      invariant every rect: Piece {
        if is_within(rect, piece) and lies_as(print, rect, outline) and rect.x == x and rect.y < y {
          not accepts(rect)
        }
      }

      if accepts(Piece { x, y, width, height }) { return true }
    }
  }

  false
}

// Like `places_in`, for a panel that lies one given way.
fn places_lying(print: [Spot], piece: Piece, outline: Outline) -> List<Place> {
  claim every place: Place {
    result.has(place)
      == (is_within(place.rect, piece)
        and lies_as(print, place.rect, outline)
        and place.cuts == sides_to_cut(place.rect, piece))
  }

  var places = List<Place>()
  _ = any_place_lying(print, piece, outline, rect => {
    invariant every seen in places {
      is_within(seen.rect, piece)
        and lies_as(print, seen.rect, outline)
        and seen.cuts == sides_to_cut(seen.rect, piece)
    }

    places.push(Place { rect, cuts: cuts_to_free(rect, piece) })
    false  // Accepting none of them keeps the walk going.
  })

  places
}

// Like `cuts_needed`, for a panel that lies one given way.
fn cuts_needed_lying(print: [Spot], piece: Piece, outline: Outline) -> CutCount? {
  claim if result is some(cuts) {
    any inner: Piece {
      is_within(inner, piece)
        and lies_as(print, inner, outline)
        and sides_to_cut(inner, piece) == cuts
    }
  }

  claim every inner: Piece {
    if is_within(inner, piece) and lies_as(print, inner, outline) {
      result is some(cuts) and cuts <= sides_to_cut(inner, piece)
    }
  }

  Outline { width, height, motif } = outline
  if width > piece.width or height > piece.height { return none }

  // A plain panel is cheapest in a corner.
  if motif is none { return cuts_to_free(Piece { ..piece, width, height }, piece) }

  var fewest: CutCount? = none
  for spot in print {
    rect = outline.centered_on(spot, piece) else continue
    fewest = fewer(fewest, cuts_to_free(rect, piece))
  }

  fewest
}

// Centers the panel on a spot. Returns none if that's the wrong motif, or the panel would stick out
// of the piece.
fn Outline.centered_on(self, spot: Spot, piece: Piece) -> Piece? {
  if @motif != spot.motif { return none }
  (x, y) = (spot.x - @width / 2, spot.y - @height / 2)
  is_inside = piece.x <= x <= piece.x + piece.width - @width
    and piece.y <= y <= piece.y + piece.height - @height
  if is_inside { Piece { x, y, width: @width, height: @height } } else { none }
}

// Counts the sides of a rectangle that are inside the piece, and not on its edge.
fn cuts_to_free(rect: Piece, piece: Piece) -> CutCount {
  claim if is_within(rect, piece) { result == sides_to_cut(rect, piece) }

  margins = [
    rect.x - piece.x,
    rect.y - piece.y,
    piece.x + piece.width - rect.x - rect.width,
    piece.y + piece.height - rect.y - rect.height,
  ]

  margins.count(margin => margin > 0)
}
