// Draws the bolt, with every part of it lying where it was cut.
import ./bolt { Bolt }
import ./cloth { Piece, bolt_height, bolt_width }
import ./fitting { Motif, Spot }
import ./orders { Tailor }

// The name of the offcut at this index: A to Z, and then AA, AB and so on.
pub fn label(at: Size) -> Text {
  decreases at

  letter = "{Char(u8(65 + at % 26))}"
  if at < 26 { letter } else { label(at / 26 - 1) + letter }
}

pub table symbol(motif: Motif) -> Str {
  :mango => "@"
  :star  => "*"
}

// These are as wide as a square.
table stamp(tailor: Tailor) -> Str {
  :player => "you"
  :rival  => "Ama"
}

// What lies on a square. Scraps are drawn as one heap, with no lines between them.
type Cover = offcut(Size) | panel(Size) | scrap | outside

fn cover_at(bolt: Bolt, x: Int, y: Int) -> Cover {
  if bolt.offcuts.find_where(piece => piece.covers(x, y)) is some(at) { return :offcut(at) }
  if bolt.panels.find_where(taken => taken.piece.covers(x, y)) is some(at) { return :panel(at) }
  if cloth.whole_bolt().covers(x, y) { :scrap } else { :outside }
}

// Each square is three characters wide and one high, with room for a cut on every side.
pub fn draw(bolt: Bolt, print: [Spot]) -> List<Text> {
  var lines = List<Text>()
  for y in 0..=bolt_height {
    var edges = "", squares = ""
    for x in 0..=bolt_width {
      here = cover_at(bolt, x, y)
      above = cover_at(bolt, x, y - 1)
      left = cover_at(bolt, x - 1, y)
      above_left = cover_at(bolt, x - 1, y - 1)

      corner = junction(above_left != above, left != here, above_left != left, above != here)
      edges.add(corner else filling(here))
      edges.add((if above != here { "─" } else { filling(here) }).repeat(3))
      squares.add(if left != here { "│" } else { filling(here) })
      squares.add(square(bolt, print, here, x, y))
    }

    lines.push(edges.trim_end())
    if y < bolt_height { lines.push(squares.trim_end()) }
  }

  lines
}

fn filling(cover: Cover) -> Str {
  if cover is :scrap { "░" } else { " " }
}

fn square(bolt: Bolt, print: [Spot], cover: Cover, x: Int, y: Int) -> Text {
  match cover {
    :offcut(at) => {
      spot = print.first_where(spot => spot.x == x and spot.y == y)
      mark = if spot is some(printed) { symbol(printed.motif) } else { "·" }
      name = if is_corner(bolt.offcuts[at], x, y) { label(at) } else { " " }
      "{name}{mark}".pad_end(3)
    }
    :panel(at) => {
      taken = bolt.panels[at]
      if is_corner(taken.piece, x, y) { stamp(taken.need.tailor) } else { "   " }
    }
    :scrap | :outside => filling(cover).repeat(3)
  }
}

fn is_corner(piece: Piece, x: Int, y: Int) -> Bool { x == piece.x and y == piece.y }

// The character where lines meet. No line ends in the middle of a piece, so none comes alone.
table junction(up: Bool, down: Bool, left: Bool, right: Bool) -> Str? {
  true  | true  | true  | true  => "┼"
  true  | true  | true  | false => "┤"
  true  | true  | false | true  => "├"
  true  | true  | false | false => "│"
  true  | false | true  | true  => "┴"
  true  | false | true  | false => "┘"
  true  | false | false | true  => "└"
  false | true  | true  | true  => "┬"
  false | true  | true  | false => "┐"
  false | true  | false | true  => "┌"
  false | false | true  | true  => "─"
  _     | _     | _     | _     => none
}
