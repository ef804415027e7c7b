// The `try` command.
import ../session { Replay, after_typing }

test "try tells the parts, the orders that would be lost, and what Ama could take" {
  expect after_typing(21, "a l 8,b l 4,a r 4,try A left 3").answer.join("\n") == """
    That cuts the 6x6 into 3x6 and 3x6.
    You would take nothing.
      Your trousers order would be lost.
      Ama could then finish: headwrap.
      Ama could then take a panel for: shirt, kaftan, blouse.
    """
}

test "try leaves out a list of Ama's chances that's empty" {
  expect after_typing(21, "try cut A left 8").answer.join("\n") == """
    That cuts the 18x9 into 8x9 and 10x9.
    You would take nothing.
      Ama could then take nothing.
    """
  expect after_typing(21, "a l 8,b l 4,a r 4,try C left 3").answer.join("\n") == """
    That cuts the 5x3 into 3x3 and 2x3.
    You would take the 3x3 as the back of the waistcoat.
      Ama could then take a panel for: shirt, blouse.
    """

  typed = "a t 2,c r 3,2,a t 1,a b 1,c b 1,a l 3,try B right 3"
  expect after_typing(1, typed).answer.join("\n") == """
    That cuts the 18x1 into 3x1 and 15x1.
    You would take nothing.
      Ama could then finish: kaftan.
    """
}

test "trying a pick-up tells of no cut" {
  expect after_typing(85, "a l 4,b t 2,a l 3,try take C").answer.join("\n") == """
    You would take the 3x3 as the back of the waistcoat.
      Ama could then take nothing.
    """
}

test "try tells of each choice that a cut leaves" {
  expect after_typing(1, "a t 2,try C right 3").answer.join("\n") == """
    That cuts the 18x3 into 3x3 and 15x3.
    You would take the 3x3 as the back of the waistcoat.
      Ama could then finish: bib, apron.
      Ama could then take a panel for: shirt, kaftan, skirt.
    You would take the 3x3 as the crown of the cap.
      Your cap order would be finished, and earn 26.
      Ama could then finish: bib, apron.
      Ama could then take a panel for: shirt, kaftan, skirt.
    """
}

test "while a list is waiting, I can try one of its choices or another cut" {
  var Replay { sitting, answer: list, .. } = after_typing(144, "a l 8,b b 3,d r 2")
  expect sitting.respond("try 2").join("\n") == """
    That cuts the 4x3 into 2x3 and 2x3.
    You would take the left 2x3 as the left sleeve of the shirt.
      Ama could then finish: blouse, sash.
      Ama could then take a panel for: waistcoat, kaftan.
    """
  expect sitting.respond("try 9") == ["There's no choice 9.", list[0]]
  expect sitting.respond("try c l 4").join("\n") == """
    That cuts the 10x2 into 4x2 and 6x2.
    You would take the 4x2 as the body of the dress.
      Ama could then finish: cap, blouse, sash.
      Ama could then take a panel for: waistcoat, kaftan.
    """
  expect sitting.respond("2").has("You take the 2x3 as the left sleeve of the shirt.")
}

test "try gives the score of a move that would end the duel" {
  expect after_typing(38, "a t 2,c b 3,a t 2,a t 2,a t 1,try B bottom 1").answer.join("\n") == """
    That cuts the 3x4 into 3x1 and 3x3.
    You would take nothing.
      Ama's apron order would be lost.
      Ama's dress order would be lost.
      The duel would end: you 0, Ama 0.
    """
}
