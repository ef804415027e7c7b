// When an order is lost, and how that is told.
import ../session { Replay, after_typing, books, news }

test "my trousers are lost when the only cloth for them would give just one leg" {
  var Replay { sitting, answer, .. } = after_typing(21, "a l 8,b l 4,a r 4,a l 3")
  expect answer.last_items(5).join("\n") == """
    You cut 3 off the left of the 6x6.
      Your trousers order is lost: not enough cloth is left for it.
    Ama cuts 2 off the top of the 3x6.
    Ama takes the 3x4 as the body of the shirt.
    Your cut?
    """
  expect answer.any(line => line.starts_with(" 12 trousers   lost"))

  values = sitting.respond("value C")
  expect values[0] == "C, the 5x3, could give you:"
  expect not values.any(line => line.contains("trousers"))
}

test "one round can lose orders from both books, on either tailor's cut" {
  answer = after_typing(297, "a l 2,a t 2,d r 6,a t 2").answer
  expect books(answer) == """
    Your orders: 0 earned                 Ama's orders: 0 earned
      5 sash       6x2:A                    5 apron      4x2:A
     12 blouse     lost                    12 skirt      lost
     15 dress      4x2:A  3x1@             15 kaftan     ✓  3x1*
     19 shirt      lost                    19 waistcoat  ✓  4x2↔:A  4x2↔:A
     26 bib        lost                    26 cap        3x3@:E
    """
  expect news(answer) == """
    You cut 2 off the top of the 16x4.
      Ama's skirt order is lost: not enough cloth is left for it.
    Ama cuts 1 off the top of the 10x3.
      Your blouse order is lost: not enough cloth is left for it.
      Your shirt order is lost: not enough cloth is left for it.
      Your bib order is lost: not enough cloth is left for it.
      To the scrap basket: 10x1.
    Your cut?
    """
}

test "a 3x6 has the squares for my skirt, but can't give both of its panels" {
  answer = after_typing(253, "a l 3,b b 3,a b 2").answer
  expect books(answer) == """
    Your orders: 0 earned                 Ama's orders: 0 earned
      5 apron      4x2:A                    5 sash       6x2:A
     12 skirt      lost                    12 trousers   5x2↔:A  5x2↔:A
     15 dress      4x2:A  3x1@             15 kaftan     5x2:A  3x1*:C
     19 waistcoat  ✓  4x2↔:A  4x2↔:A       19 shirt      ✓  2x3↕:C  2x3↕:C
     26 bib        3x3*                    26 cap        3x3@:C
    """
  expect news(answer) == """
    You cut 2 off the bottom of the 15x6.
    Ama cuts 2 off the top of the 15x4.
      Your skirt order is lost: not enough cloth is left for it.
    Your cut?
    """
}

test "Ama's cut loses two of my orders as it finishes one of hers" {
  answer = after_typing(124, "a r 7,a l 5,b l 3,a l 3").answer
  expect books(answer) == """
    Your orders: 0 earned                 Ama's orders: 5 earned
      5 apron      4x2:B                    5 sash       ✓ sewn
     12 trousers   lost                    12 skirt      2x4↕:B  2x4↕:B
     15 dress      4x2:B  3x1@             15 kaftan     5x2:B  3x1*
     19 waistcoat  lost                    19 shirt      ✓  2x3↕:B  2x3↕:B
     26 cap        3x3@                    26 bib        3x3*:C
    """
  expect news(answer) == """
    You cut 3 off the left of the 6x6.
    Ama cuts 2 off the left of the 5x6.
    Ama takes the 2x6 as the band of the sash.
      Ama's sash order is finished, and earns 5!
      Your trousers order is lost: not enough cloth is left for it.
      Your waistcoat order is lost: not enough cloth is left for it.
    Your cut?
    """
}

test "a 4x4 keeps Ama's skirt open, as an exact fit" {
  answer = after_typing(714, "a t 4,a t 2").answer
  expect books(answer) == """
    Your orders: 0 earned                 Ama's orders: 0 earned
      5 headwrap   5x2:D                    5 sash       6x2:D
     12 blouse     4x3:A  3x2↔:D           12 skirt      2x4↕:C  2x4↕:C
     15 dress      4x2:C  3x1@             15 kaftan     5x2:D  3x1*:A
     19 shirt      4x3:A  2x3↕:A  2x3↕:A   19 waistcoat  3x3:A  4x2↔:C  4x2↔:C
     26 cap        3x3@                    26 bib        3x3*:B
    """
  expect news(answer) == """
    You cut 2 off the top of the 18x5.
    Ama cuts 1 off the bottom of the 14x4.
    Your cut?
    """
}

test "a 5x4 keeps my trousers open, though other orders want the same cloth" {
  answer = after_typing(447, "a l 8,b b 4,a r 4,b r 3,a l 3,b l 3").answer
  expect books(answer) == """
    Your orders: 0 earned                 Ama's orders: 26 earned
      5 sash       6x2:C                    5 headwrap   5x2:A
     12 trousers   5x2↔:B  5x2↔:B          12 blouse     ✓  3x2↔:A
     15 dress      4x2:B  3x1@             15 kaftan     ✓  3x1*:E
     19 waistcoat  3x3:A  4x2↔:C  4x2↔:C   19 shirt      ✓  2x3↕:E  2x3↕:E
     26 bib        3x3*                    26 cap        ✓ sewn
    """
  expect news(answer) == """
    You cut 3 off the left of the 8x4.
    Ama cuts 2 off the left of the 5x5.
    Ama takes the 2x5 as the body of the kaftan.
    Your cut?
    """
}

test "an order is lost once its body and its collar both need the same cloth" {
  typed = "a l 9,c r 3,a r 3,a t 1,b l 4,a l 3,f l 1,c r 1,b t 3,a t 4,b l 2,c l 1"
  answer = after_typing(218, typed).answer
  expect books(answer) == """
    Your orders: 5 earned                 Ama's orders: 46 earned
      5 headwrap   ✓ sewn                   5 apron      ✓ sewn
     12 skirt      lost                    12 trousers   lost
     15 dress      lost                    15 kaftan     ✓ sewn
     19 waistcoat  lost                    19 shirt      ✓  ✓  2x3↕:B
     26 bib        lost                    26 cap        ✓ sewn
    """
  expect news(answer) == """
    You cut 1 off the left of the 2x3.
      To the scrap basket: 1x3, 1x3.
    Ama cuts 1 off the right of the 3x3.
    Ama takes the 2x3 as the left sleeve of the shirt.
      Your dress order is lost: not enough cloth is left for it.
      To the scrap basket: 1x3.
    Your cut?
    """
}

test "the duel ends in the turn that loses the last open order" {
  typed = "a l 7,c b 4,b b 1,a l 4,a t 2,c l 1,a r 1,d t 3,a t 2,a b 2,b t 1"
  answer = after_typing(49, typed).answer
  expect books(answer) == """
    Your orders: 20 earned                Ama's orders: 65 earned
      5 sash       ✓ sewn                   5 apron      ✓ sewn
     12 trousers   lost                    12 skirt      lost
     15 dress      ✓ sewn                  15 kaftan     ✓ sewn
     19 shirt      lost                    19 waistcoat  ✓ sewn
     26 bib        lost                    26 cap        ✓ sewn
    """
  expect news(answer) == """
    You cut 1 off the top of the 3x4.
      Ama's skirt order is lost: not enough cloth is left for it.
      To the scrap basket: 3x1.
    Ama cuts 1 off the left of the 3x4.
    Ama takes the 2x4 as the front of the apron.
      Ama's apron order is finished, and earns 5!
      Your shirt order is lost: not enough cloth is left for it.
      To the scrap basket: 1x4, 4x2, 3x3, 4x2.
    The table is bare. Of 162 squares, 90 became panels and 72 scraps.
    Ama wins, 65 to 20.
    """
}
