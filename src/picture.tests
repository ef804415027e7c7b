import ./cloth { Cut }
import ./helpers { positions }
import ./orders { Need }

test "labels go on past Z" {
  expect [0, 1, 25, 26, 27, 53].map(at => label(at)) == ["A", "B", "Z", "AA", "AB", "BB"]
}

test "no two offcuts could have the same label" {
  squares = bolt_width * bolt_height
  expect Set.of(List.filled_by(squares, at => label(at))).size == squares
}

test "offcuts, panels, scraps and motifs are drawn where they lie" {
  var bolt = Bolt()
  bolt.cut(0, Cut { side: :left, depth: 4 })
  bolt.cut(1, Cut { side: :top, depth: 3 })
  bolt.take_panel(2, Need { tailor: :rival, panel: :shirt_body })
  bolt.cut(0, Cut { side: :bottom, depth: 2 })
  bolt.scrap(2)
  print = [Spot { x: 0, y: 3, motif: :mango }, Spot { x: 6, y: 1, motif: :star }]

  expect draw(bolt, print).join("\n") == """
    ┌───────────────┬───────────────────────────────────────────────────────┐
    │Ama            │A·   ·   ·   ·   ·   ·   ·   ·   ·   ·   ·   ·   ·   · │
    │               │                                                       │
    │               │ ·   ·   *   ·   ·   ·   ·   ·   ·   ·   ·   ·   ·   · │
    │               │                                                       │
    │               │ ·   ·   ·   ·   ·   ·   ·   ·   ·   ·   ·   ·   ·   · │
    ├───────────────┤                                                       │
    │B@   ·   ·   · │ ·   ·   ·   ·   ·   ·   ·   ·   ·   ·   ·   ·   ·   · │
    │               │                                                       │
    │ ·   ·   ·   · │ ·   ·   ·   ·   ·   ·   ·   ·   ·   ·   ·   ·   ·   · │
    │               │                                                       │
    │ ·   ·   ·   · │ ·   ·   ·   ·   ·   ·   ·   ·   ·   ·   ·   ·   ·   · │
    │               │                                                       │
    │ ·   ·   ·   · │ ·   ·   ·   ·   ·   ·   ·   ·   ·   ·   ·   ·   ·   · │
    │               ├───────────────────────────────────────────────────────┤
    │ ·   ·   ·   · │░░░░░░░░░░░░░░░░░░░░░░░░░░░░░░░░░░░░░░░░░░░░░░░░░░░░░░░│
    │               │░░░░░░░░░░░░░░░░░░░░░░░░░░░░░░░░░░░░░░░░░░░░░░░░░░░░░░░│
    │ ·   ·   ·   · │░░░░░░░░░░░░░░░░░░░░░░░░░░░░░░░░░░░░░░░░░░░░░░░░░░░░░░░│
    └───────────────┴───────────────────────────────────────────────────────┘
    """
}

// A second way to draw, which starts with a sheet of scraps and paints each piece onto it.
type Canvas {
  cells: List<List<Char>> = List.filled(19, List.filled(73, '░')),
  strokes: Set<(Int, Int, Direction)> = Set(),  // Which ways a line leaves each column and row.
}

type Direction = up | down | left | right

// The characters for each set of strokes, where up counts 8, down 4, left 2 and right 1.
const line_art = "???─?┌┐┬?└┘┴│├┤┼"

fn Canvas.write(edit self, column: Int, row: Int, text: Str) {
  for offset, char in text.char_list() { @cells[row][column + offset] = char }
}

fn Canvas.outline(edit self, piece: Piece) {
  (left, right) = (4 * piece.x, 4 * (piece.x + piece.width))
  (top, bottom) = (2 * piece.y, 2 * (piece.y + piece.height))
  for column in left..right {
    for row in [top, bottom] {
      @strokes.extend([(column, row, :right), (column + 1, row, :left)])
    }
  }

  for row in top..bottom {
    for column in [left, right] {
      @strokes.extend([(column, row, :down), (column, row + 1, :up)])
    }
  }
}

// Paints a piece with this on each of its squares, and its name at the top left.
fn Canvas.paint(edit self, piece: Piece, name: Str, mark: fn(Int, Int) -> Text) {
  @outline(piece)
  for row in 2 * piece.y + 1..2 * (piece.y + piece.height) {
    @write(4 * piece.x + 1, row, " ".repeat(4 * piece.width - 1))
  }

  for y in piece.y..piece.y + piece.height {
    for x in piece.x..piece.x + piece.width {
      lead = if x == piece.x and y == piece.y { name } else { " " }
      @write(4 * x + 1, 2 * y + 1, lead + mark(x, y))
    }
  }
}

fn Canvas.lines(self) -> List<Text> {
  var cells = copy @cells
  art = line_art.char_list()
  for (column, row, _) in @strokes {
    ways = Direction.all.sum(way => Int(@strokes.has((column, row, way))) * (8 >> Int(way)))
    cells[row][column] = art[ways]
  }

  cells.map(row => row.map(char => "{char}").join(""))
}

fn printed_on(print: [Spot], x: Int, y: Int) -> Text {
  if print.has(Spot { x, y, motif: :mango }) { return "@" }
  if print.has(Spot { x, y, motif: :star }) { "*" } else { "·" }
}

fn painted(bolt: Bolt, print: [Spot]) -> List<Text> {
  var canvas = Canvas {}
  canvas.outline(cloth.whole_bolt())
  for at, piece in bolt.offcuts {
    canvas.paint(piece, label(at), (x, y) => printed_on(print, x, y))
  }

  for taken in bolt.panels {
    canvas.paint(
      taken.piece,
      if taken.need.tailor is :player { "you" } else { "Ama" },
      (_, _) => "",
    )
  }

  canvas.lines()
}

test "every position of a duel is drawn as painting its pieces would show it" (seed: Int) {
  for state in positions(seed) {
    expect draw(state.bolt, state.deal.print) == painted(state.bolt, state.deal.print)
  }
}

test "labels of two letters fit, on a bolt that's cut into single squares" {
  var bolt = Bolt()
  for _ in 1..bolt_height { bolt.cut(0, Cut { side: :top, depth: 1 }) }
  for row in 0..bolt_height {
    for _ in 1..bolt_width { bolt.cut(row, Cut { side: :left, depth: 1 }) }
  }

  print = orders.deal(0).print
  expect bolt.offcuts.size == 162 and draw(bolt, print) == painted(bolt, print)
}
