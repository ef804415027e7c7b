// The `cuts` command.
import ../picture { label }
import ../session {
  after_typing, as_seen, do_as_advised, gained, news, turns_of, with_one_place_for_a_collar,
}

test "cuts says so when no move would give me a panel" {
  expect after_typing(85, "cuts").answer == ["No move would give you a panel now."]
}

test "cuts names each cut from its panel's side, with the highest fee first" {
  expect after_typing(85, "a l 4,b t 2,a l 3,cuts").answer.join("\n") == """
    take C, to get the 3x3 as the back of the waistcoat.
    cut D top 3, to get the top 3x3 as the back of the waistcoat.
    cut D bottom 3, to get the bottom 3x3 as the back of the waistcoat.
    cut B bottom 1, to get the bottom 3x1 as the collar of the kaftan.
    cut D left 2, to get the 2x6 as the band of the sash.
    cut D right 2, to get the 2x6 as the band of the sash.
    """
}

test "cuts gives twin panels one line, and is the same while a list is waiting" {
  typed = each("a l 8,b b 3,cuts", "a l 8,b b 3,d r 2,cuts")
  expect after_typing(144, typed).answer.join("\n") == """
    take D, to get the 4x3 as the body of the shirt.
    cut D left 2, to get the left 2x3 as the left sleeve of the shirt.
    cut D right 2, to get the right 2x3 as the left sleeve of the shirt.
    cut C left 4, to get the 4x2 as the body of the dress.
    cut C right 4, to get the 4x2 as the body of the dress.
    cut D top 2, to get the 4x2 as the body of the dress.
    cut D bottom 2, to get the 4x2 as the body of the dress.
    cut C left 5, to get the left 5x2 as the cloth of the headwrap.
    cut C right 5, to get the right 5x2 as the cloth of the headwrap.
    """
}

test "cuts marks a take that loses its order, which I may still make" {
  var sitting = with_one_place_for_a_collar().sitting
  expect sitting.respond("cuts").join("\n") == """
    cut A left 4, to get the 4x2 as the body of the dress.
      But then the dress couldn't be finished.
    cut A right 4, to get the 4x2 as the body of the dress.
      But then the dress couldn't be finished.
    cut B top 4, to get the 2x4 as the body of the dress.
    cut B bottom 4, to get the 2x4 as the body of the dress.
    """
  expect news(sitting.respond("a l 4")).lines()[1..3] == [
    "You take the 4x2 as the body of the dress.",
    "  Your dress order is lost: not enough cloth is left for it.",
  ]
}

test "cuts is about the table that undo brought back" {
  expect after_typing(714, "a t 4,try A top 2,a t 2,undo,cuts").answer.join("\n") == """
    cut B left 3, to get the 3x4 as the body of the shirt.
    cut B right 3, to get the 3x4 as the body of the shirt.
    cut C left 3, to get the 3x4 as the body of the shirt.
    cut C right 3, to get the 3x4 as the body of the shirt.
    cut C top 3, to get the 4x3 as the body of the shirt.
    cut C bottom 3, to get the 4x3 as the body of the shirt.
    cut B left 2, to get the 2x4 as the body of the dress.
    cut B right 2, to get the 2x4 as the body of the dress.
    cut C left 2, to get the left 2x4 as the body of the dress.
    cut C right 2, to get the right 2x4 as the body of the dress.
    cut C top 2, to get the top 4x2 as the body of the dress.
    cut C bottom 2, to get the bottom 4x2 as the body of the dress.
    cut B left 3, to get the 3x4 as the body of the blouse.
    cut B right 3, to get the 3x4 as the body of the blouse.
    cut C left 3, to get the 3x4 as the body of the blouse.
    cut C right 3, to get the 3x4 as the body of the blouse.
    cut C top 3, to get the 4x3 as the body of the blouse.
    cut C bottom 3, to get the 4x3 as the body of the blouse.
    cut A left 2, to get the 2x5 as the cloth of the headwrap.
    cut A right 2, to get the 2x5 as the cloth of the headwrap.
    """
}

test "doing as any line of cuts says gets me the piece that it names" (seed: Int) {
  for turn in turns_of(seed) {
    var sitting = copy turn
    lines = sitting.respond("cuts").filter(line => not line.starts_with("  But then the "))
    if lines == ["No move would give you a panel now."] { continue }
    expect Set.of(lines).size == lines.size

    for line in lines {
      var follower = copy sitting
      offer = do_as_advised(edit follower, line)
      taken = gained(turn.state, follower.state)
      labels = List.filled_by(turn.state.bolt.offcuts.size, at => label(at))
      at = labels.find(line.cut(',').0.words().list()[1]) else panic("no such offcut")
      offcut = turn.state.bolt.offcuts[at]
      expect offcut.covers(taken.piece.x, taken.piece.y) and offer == as_seen(taken, offcut)
    }
  }
}
