// Choosing what to take, when a cut gives more than one panel.
import ../cloth { Cut, Piece, Side }
import ../commands
import ../picture { label }
import ../session {
  after_typing, as_seen, choices_after, gained, is_same, offers, turns_of, with_a_strip,
}

test "a piece that suits two garments waits for my choice" {
  var sitting = with_a_strip()
  expect sitting.respond("b top 2").join("\n") == """
    Which will you take? Type its number, or make a different cut.
      1. the 5x2 as the cloth of the headwrap
      2. the 5x2 as the left leg of the trousers
    """
  expect sitting.respond(each("0", "3"))[0].starts_with("There's no choice")
  expect sitting.state == with_a_strip().state

  expect sitting.respond("2").has("You take the 5x2 as the left leg of the trousers.")
  expect sitting.state.earned(:player) == 0 and sitting.state.turn == :player
}

test "the choices name their halves, starting with the side that I typed" {
  var sitting = after_typing(21, "cut A top 3").sitting
  expect choices_after(edit sitting, "cut C top 3") == [
    "  1. the top 3x3 as the back of the waistcoat",
    "  2. the bottom 3x3 as the back of the waistcoat",
  ]
  expect choices_after(edit sitting, "cut C bottom 3") == [
    "  1. the bottom 3x3 as the back of the waistcoat",
    "  2. the top 3x3 as the back of the waistcoat",
  ]

  sitting = after_typing(30, "cut A left 6").sitting
  expect choices_after(edit sitting, "cut C right 3") == [
    "  1. the right 3x3 as the back of the waistcoat",
    "  2. the left 3x3 as the back of the waistcoat",
  ]

  sitting = after_typing(17, "cut A top 3").sitting
  expect choices_after(edit sitting, "cut C top 3") == [
    "  1. the top 4x3 as the body of the blouse",
    "  2. the top 4x3 as the body of the shirt",
    "  3. the bottom 4x3 as the body of the blouse",
    "  4. the bottom 4x3 as the body of the shirt",
  ]
}

test "parts of different sizes are named by size alone" {
  var sitting = after_typing(1, "cut A left 6").sitting
  expect choices_after(edit sitting, "cut C top 4")
    == ["  1. the 2x4 as the body of the dress", "  2. the 2x5 as the cloth of the headwrap"]
}

test "Ama gets the half that I leave, and the reports name neither" {
  (cut, reply) = each(
    ("cut C top 3", "Ama takes the 2x3 as the left sleeve of the shirt."),
    ("cut C bottom 3", "Ama takes the 3x3 as the crown of the cap."),
  )

  var sitting = after_typing(21, "cut A top 3").sitting
  _ = sitting.respond(cut)
  told = sitting.respond("2")
  expect told.has("You take the 3x3 as the back of the waistcoat.") and told.has(reply)
}

test "a different cut withdraws the choice" {
  var sitting = with_a_strip()
  _ = sitting.respond("b top 2")
  expect sitting.respond("a top 4").has("You cut 4 off the top of the 12x9.")
  expect sitting.respond("1")[0] == "There's no choice 1."
}

test "a list of choices is still waiting after a mistake or a question" {
  var sitting = with_a_strip()
  list = sitting.respond("b top 2")
  waiting = copy sitting

  _ = sitting.respond(
    each("sew it", "cut Q left 1", "b l 5", "take b", "0", "3", "-9223372036854775808")
  )
  for line in ["b 6x9", "b 0x9", "b 2x5", "b 5x9", "q 5x2", "try b 2x9"] {
    _ = sitting.respond(line)
  }

  _ = sitting.respond(each("try 1", "try 3", "try a l 3", "try b b 2"))
  _ = sitting.respond(each("value Q", "value b", "cuts", "hint", "look", "help"))
  expect is_same(sitting, waiting) and sitting.respond("") == list
  expect sitting.respond("2").has("You take the 5x2 as the left leg of the trousers.")
}

// Lists every way to start a turn on this piece, with each cut measured from both sides.
fn openings(piece: Piece) -> List<Cut?> {
  var cuts: List<Cut?> = [none]
  for side in Side.all {
    for depth in 1..piece.extent(side) { cuts.push(Cut { side, depth }) }
  }

  cuts
}

test "the lines of every list differ, and each names the piece that it gives me" (seed: Int) {
  for sitting in turns_of(seed) {
    for at, offcut in sitting.state.bolt.offcuts {
      for cut in openings(offcut) {
        moves = sitting.state.moves_for(at, cut) catch :does_not_fit { [] }
        if moves.size < 2 { continue }

        var asked = copy sitting
        _ = asked.respond(commands.spell(label(at), cut))
        lines = offers(asked)
        expect Set.of(lines).size == moves.size
        for index, line in lines {
          var chosen = copy asked
          _ = chosen.respond("{index + 1}")
          expect line == as_seen(gained(sitting.state, chosen.state), offcut)
        }
      }
    }
  }
}
