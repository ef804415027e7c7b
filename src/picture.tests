import ./cloth { Cut }
import ./orders { Need }

test "labels go on past Z" {
  expect [0, 1, 25, 26, 27, 53].map(at => label(at)) == ["A", "B", "Z", "AA", "AB", "BB"]
}

test "offcuts, panels, scraps and motifs are drawn where they lie" {
  var bolt = Bolt()
  bolt.cut(0, Cut { side: :left, depth: 4 })
  bolt.cut(1, Cut { side: :top, depth: 3 })
  bolt.take_panel(2, Need { tailor: :rival, panel: :shirt_body })
  bolt.cut(0, Cut { side: :bottom, depth: 2 })
  bolt.scrap(2)
  print = [Spot { x: 0, y: 3, motif: :mango }, Spot { x: 6, y: 1, motif: :star }]

  expect draw(bolt, print).join("\n") == """
    ┌───────────────┬───────────────────────────────────────────────────────┐
    │Ama            │A·   ·   ·   ·   ·   ·   ·   ·   ·   ·   ·   ·   ·   · │
    │               │                                                       │
    │               │ ·   ·   *   ·   ·   ·   ·   ·   ·   ·   ·   ·   ·   · │
    │               │                                                       │
    │               │ ·   ·   ·   ·   ·   ·   ·   ·   ·   ·   ·   ·   ·   · │
    ├───────────────┤                                                       │
    │B@   ·   ·   · │ ·   ·   ·   ·   ·   ·   ·   ·   ·   ·   ·   ·   ·   · │
    │               │                                                       │
    │ ·   ·   ·   · │ ·   ·   ·   ·   ·   ·   ·   ·   ·   ·   ·   ·   ·   · │
    │               │                                                       │
    │ ·   ·   ·   · │ ·   ·   ·   ·   ·   ·   ·   ·   ·   ·   ·   ·   ·   · │
    │               │                                                       │
    │ ·   ·   ·   · │ ·   ·   ·   ·   ·   ·   ·   ·   ·   ·   ·   ·   ·   · │
    │               ├───────────────────────────────────────────────────────┤
    │ ·   ·   ·   · │░░░░░░░░░░░░░░░░░░░░░░░░░░░░░░░░░░░░░░░░░░░░░░░░░░░░░░░│
    │               │░░░░░░░░░░░░░░░░░░░░░░░░░░░░░░░░░░░░░░░░░░░░░░░░░░░░░░░│
    │ ·   ·   ·   · │░░░░░░░░░░░░░░░░░░░░░░░░░░░░░░░░░░░░░░░░░░░░░░░░░░░░░░░│
    └───────────────┴───────────────────────────────────────────────────────┘
    """
}
