// Cutting by size, as in "cut B 6x2".
import random
import ../picture { label }
import ../session {
  Replay, after_typing, choices_after, is_same, news, offers, turns_of, with_a_strip,
  with_one_place_for_a_collar,
}

test "a cut by size is reported as a cut from the top or the left" {
  expect news(after_typing(7, "cut A 6x9,cut B 6x2").answer) == """
    You cut 2 off the top of the 6x6.
    You take the 6x2 as the band of the sash.
      Your sash order is finished, and earns 5!
    Ama cuts 2 off the left of the 6x3.
    Ama takes the 2x3 as the left sleeve of the shirt.
    Your cut?
    """

  typed = "a 6x9,b 6x6,b 6x,b 6 x 2,cut b 6x2x1,b -6x2,cut 6x2,c 3x3@,b 2x6"
  expect news(after_typing(7, typed).answer) == """
    You cut 2 off the left of the 6x6.
    You take the 2x6 as the band of the sash.
      Your sash order is finished, and earns 5!
    Ama cuts 2 off the left of the 6x3.
    Ama takes the 2x3 as the left sleeve of the shirt.
    Your cut?
    """
}

test "the size that I cut needn't fit an order" {
  expect news(after_typing(12, "A 18X4").answer) == """
    You cut 4 off the top of the 18x9.
    Ama cuts 2 off the top of the 18x4.
    Your cut?
    """
}

test "a size still means the top left corner, though my motif is at the other end" {
  var sitting = after_typing(3, "a 18x7").sitting
  expect sitting.respond("c 3x3").has("You take the 3x3 as the back of the waistcoat.")
  _ = sitting.respond("undo")
  expect sitting.respond("cuts")[0] == "cut C right 3, to get the 3x3 as the crown of the cap."
}

test "the piece that I named is the first choice, and the list waits through refused sizes" {
  var Replay { sitting, answer: list, .. } = after_typing(7, "a 6x9,c 3x3")
  expect offers(sitting)
    == ["the left 3x3 as the back of the waistcoat", "the right 3x3 as the back of the waistcoat"]
  expect sitting.respond("b 7x6") == ["B is 6x6, so it can't be cut to 7x6."]
  expect sitting.respond("b 6x7") == ["B is 6x6, so it can't be cut to 6x7."]
  expect sitting.respond("try b 0x6") == ["B is 6x6, so it can't be cut to 0x6."]
  expect sitting.respond("cut E 6x2") == ["There's no offcut E on the table."]
  expect sitting.respond("") == list
  expect news(sitting.respond("2")) == """
    You cut 3 off the left of the 6x3.
    You take the 3x3 as the back of the waistcoat.
    Ama cuts 4 off the top of the 12x9.
    Your cut?
    """
}

test "I can try a cut by size, and take one back" {
  var sitting = after_typing(7, "a 6x9").sitting
  expect sitting.respond("try b 6x3").join("\n") == """
    That cuts the 6x6 into 6x3 and 6x3.
    You would take nothing.
      Ama could then take a panel for: shirt, kaftan, blouse.
    """
  expect sitting.respond("try cut c 3x3").join("\n") == """
    That cuts the 6x3 into 3x3 and 3x3.
    You would take the left 3x3 as the back of the waistcoat.
      Ama could then take a panel for: shirt, blouse.
    You would take the right 3x3 as the back of the waistcoat.
      Ama could then take a panel for: shirt, kaftan, blouse.
    """
  expect sitting.respond("try b 6x2").join("\n") == """
    That cuts the 6x6 into 6x2 and 6x4.
    You would take the 6x2 as the band of the sash.
      Your sash order would be finished, and earn 5.
      Ama could then take a panel for: shirt, kaftan, blouse.
    """

  by_size = sitting.respond("b 6x2")
  expect sitting.respond("undo").has("You take back your last move.")
  expect sitting.respond("b t 2") == by_size
}

test "a whole duel can be played by size, with an offcut's own size to pick it up" {
  typed = """
    cut B 2x4,1,cut B 2x5,cut B 14x2,cut C 4x2,cut B 4x2,cut B 5x2,1,cut B 5x2,cut C 1x5,cut A 6x2
    cut C 1x3,cut A 1x5,cut C 1x2
    """
  told = after_typing(28, typed, :journeyman, :rival).all_answers
  expect told.filter(line => line.starts_with("You ")).join("\n") == """
    You cut 4 off the top of the 2x9.
    You take the 2x4 as the body of the dress.
    You take the 2x5 as the cloth of the headwrap.
    You cut 2 off the top of the 14x4.
    You cut 4 off the left of the 14x2.
    You take the 4x2 as the left front of the waistcoat.
    You cut 4 off the left of the 14x2.
    You take the 4x2 as the right front of the waistcoat.
    You cut 5 off the left of the 10x2.
    You take the 5x2 as the left leg of the trousers.
    You take the 5x2 as the right leg of the trousers.
    You cut 1 off the left of the 2x5.
    You cut 2 off the top of the 6x5.
    You cut 1 off the left of the 2x3.
    You cut 1 off the left of the 5x5.
    You cut 2 off the top of the 1x5.
    You take the 1x3 as the collar of the dress.
    """
  expect told.last() == "It's a draw, at 32 each."
}

test "a size that would need two cuts is refused, even if it fits an order" {
  var sitting = with_a_strip()
  expect sitting.respond(each("b 2x5", "try b 2x5")) == [
    "B is 5x9, so it can't be cut to 2x5.",
    "A cut runs right across, so keep the whole width or the whole height.",
    "Turned, it would give you a panel: cut B 5x2.",
  ]
  expect is_same(sitting, with_a_strip())
}

test "a size is refused in the same words however long it is" {
  var sitting = with_a_strip()
  size = each("9223372036854775807x9", "5x9223372036854775808", "18446744073709551621x2")
  expect sitting.respond("b {size}") == ["B is 5x9, so it can't be cut to {size}."]
  expect is_same(sitting, with_a_strip())
}

test "every size is refused at no cost, or goes just as the same move by side does" (seed: Int) {
  var rng = random.new(seed)
  for turn in turns_of(seed) {
    at = rng.below(turn.state.bolt.offcuts.size)
    offcut = turn.state.bolt.offcuts[at]
    var same_move = Map.of_pairs([(offcut.size_text(), "take {label(at)}")])
    for w in 1..offcut.width { same_move["{w}x{offcut.height}"] = "{label(at)} left {w}" }
    for h in 1..offcut.height { same_move["{offcut.width}x{h}"] = "{label(at)} top {h}" }

    for width in 0..=offcut.width + 1 {
      for height in 0..=offcut.height + 1 {
        size = "{width}x{height}"
        var by_size = copy turn, by_side = copy turn
        for prefix in ["try ", ""] {
          answer = by_size.respond("{prefix}{label(at)} {size}")
          if same_move.get(size) is some(line) {
            expect answer == by_side.respond("{prefix}{line}")
          } else {
            expect answer[0] == "{label(at)} is {offcut.size_text()}, so it can't be cut to {size}."
          }

          expect is_same(by_size, by_side)
        }
      }
    }
  }
}

test "a size from my book is refused with word that turning it works" {
  var sitting = after_typing(3, "a 6x9,a t 2").sitting
  two_cuts = "A cut runs right across, so keep the whole width or the whole height."
  refusal: List<Text> = [
    "A is 9x4, so it can't be cut to 4x2.",
    two_cuts,
    "Turned, it would give you a panel: cut A 2x4.",
  ]

  expect sitting.respond("a 4x2") == refusal and sitting.respond("try cut a 04x2") == refusal
  expect choices_after(edit sitting, "a 2x4")
    == ["  1. the 2x4 as the front of the apron", "  2. the 2x4 as the body of the dress"]

  expect sitting.respond("a 4x2") == refusal
  expect sitting.respond("a 4x1") == ["A is 9x4, so it can't be cut to 4x1.", two_cuts]
  expect sitting.respond("d 2x4")
    == ["D is 9x2, so it can't be cut to 2x4.", "Turned, it would give you a panel: cut D 4x2."]
  expect sitting.respond("e 3x4") == ["E is 9x3, so it can't be cut to 3x4."]
  expect sitting.respond("a 0x2") == ["A is 9x4, so it can't be cut to 0x2."]
  expect sitting.respond("1").has("You take the 2x4 as the front of the apron.")
}

test "an offcut's own size, turned, is refused with word that turning it works" {
  var sitting = after_typing(111, "a l 2,b t 5,1").sitting
  expect sitting.respond(each("b 4x2", "try b 4x2"))
    == ["B is 2x4, so it can't be cut to 4x2.", "Turned, it would give you a panel: cut B 2x4."]
  expect sitting.respond("b 4x1") == ["B is 2x4, so it can't be cut to 4x1."]
}

test "a turned size is suggested even if its panel would lose the order, as try then says" {
  var sitting = with_one_place_for_a_collar().sitting
  expect sitting.respond("a 2x4").last() == "Turned, it would give you a panel: cut A 4x2."
  expect sitting.respond("try cut A 4x2").has("  Your dress order would be lost.")
  expect news(sitting.respond("a 4x2")).lines()[1..3] == [
    "You take the 4x2 as the body of the dress.",
    "  Your dress order is lost: not enough cloth is left for it.",
  ]
}
