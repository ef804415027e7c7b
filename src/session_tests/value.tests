// The `value` command, and the values in the offcuts' rows.
import ../session { Replay, after_typing, with_one_place_for_a_collar }

test "value says so when an offcut gives one tailor nothing" {
  expect after_typing(292, "a l 2,value b").answer.join("\n") == """
    B, the 1x9, could give you nothing.
    B, the 1x9, could give Ama:
     4.4 kaftan, 1 cut: the collar, 3x1*
    """
  expect after_typing(292, "a l 2,value c").answer.join("\n") == """
    C, the 1x9, could give you:
     3.0 dress, 2 cuts: the collar, 3x1@
    C, the 1x9, could give Ama nothing.
    """
}

test "an offcut isn't named or valued for a body that would ruin the collar" {
  var Replay { sitting, answer: shown, .. } = with_one_place_for_a_collar()
  expect shown.has(" 15 dress      4x2:B  3x1@             15 kaftan     ✓  3x1*")
  expect shown.has("A 7x2    3.4 dress, 3 cuts             6.8 kaftan, 2 cuts")
  expect shown.has("B 2x6    3.4 dress, 1 cut              6.8 kaftan, 2 cuts")
  expect sitting.respond("value a").join("\n") == """
    A, the 7x2, could give you:
     3.4 dress, 3 cuts: the collar, 3x1@
    A, the 7x2, could give Ama:
     6.8 kaftan, 2 cuts: the collar, 3x1*
     3.3 headwrap, 1 cut: the cloth, 5x2
    """
}

test "one 2x4 isn't valued as both panels of my skirt, or as both of Ama's sleeves" {
  var Replay { sitting, answer: shown, .. } = after_typing(111, "a l 2,b t 5,1")
  expect shown.has("B 2x4    4.3 skirt, fits now           5.5 shirt, 1 cut")
  expect sitting.respond("value b").join("\n") == """
    B, the 2x4, could give you:
     4.3 skirt, fits now: the front, 2x4↕
     4.3 skirt, fits now: the back, 2x4↕
    B, the 2x4, could give Ama:
     5.5 shirt, 1 cut: the left sleeve, 2x3↕
     5.5 shirt, 1 cut: the right sleeve, 2x3↕
     5.4 dress, fits now: the body, 4x2
    """
}

test "panels that aren't twins don't count on the same cloth either" {
  expect after_typing(111, "a l 2,b t 5,1,value c").answer.join("\n") == """
    C, the 3x5, could give you:
     6.8 kaftan, 2 cuts: the collar, 3x1*
     4.3 skirt, 2 cuts: the front, 2x4↕
     4.3 skirt, 2 cuts: the back, 2x4↕
     2.5 waistcoat, 1 cut: the back, 3x3
    C, the 3x5, could give Ama:
    16.9 bib, 1 cut: the front, 3x3*
     5.5 shirt, 2 cuts: the left sleeve, 2x3↕
     5.5 shirt, 2 cuts: the right sleeve, 2x3↕
     5.4 dress, 2 cuts: the collar, 3x1@
     3.5 blouse, 1 cut: the body, 4x3
     3.5 blouse, 1 cut: the yoke, 3x2↔
     3.3 headwrap, 1 cut: the cloth, 5x2
     3.0 dress, 2 cuts: the body, 4x2
    """
}
