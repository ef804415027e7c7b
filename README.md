# Tailors Sharing a Bolt

A cutting duel for the terminal. You and Ama, who is played by the computer, have bought one bolt of
printed cloth, 18 squares by 9, and each of you has five orders to fill from it. Make one straight
cut, take a panel if it now fits an order, and leave the rest on the table for her. A garment pays
only when you have all of its panels. When the table is bare, the higher fees win.

## Running it

    stet build
    tmp/main                             # a new deal, against Ama the apprentice
    tmp/main --seed 7 --rival master     # the same seed gives the same deal
    tmp/main --rival journeyman --second # Ama cuts first

The apprentice looks one turn ahead, the journeyman two and the master four. The terminal needs
UTF-8 and 80 columns.

| Type | To |
|-|-|
| `cut A left 3`, or `a l 3` | cut a strip 3 deep off offcut A's `left`, `right`, `top` or `bottom` |
| `take B` | pick up an offcut that fits as it lies, in place of a cut |
| `1`, `2` … | choose, when a cut gives you more than one panel to take |
| `value B` | list all that an offcut could give to each order book |
| `hint` | see what Ama would do in your place |
| `look`, `help`, `quit` | show the table, show the rules, or leave |

If a cut halves an offcut, the choices and the hint say which half they mean, as it lies in the
picture: `the top 3x3 as the back of the waistcoat`.

Sizes are width by height, and the grain runs from left to right. In an order book:

| | |
|-|-|
| `4x2` | may be turned, so a 2x4 will do |
| `5x2↔`, `2x4↕` | runs along or across the grain, so it has to lie as written |
| `3x3@`, `3x1*` | needs a mango or a star on its center square |
| `4x2:B` | is at most one cut away, in offcut B |

Each offcut is valued for both books: the fee of the best order that it could serve, reduced for
every panel and cut that the order still needs. It's an estimate, and Ama plays by it.

A tip: a strip that's one cut from a panel will be spoiled or taken before you get back to it. Look
for a cut that leaves you two such chances, and leaves her none.

## What's proved

- A cut runs from edge to edge, and its two parts cover just the piece that was cut.
- The table, the panels and the scraps always add up to the bolt's area, and each square is in
  exactly one of them. So no cloth serves as two panels, or in two garments.
- Every panel that's taken is for an order in that tailor's book, and matches its size, grain and
  motif.
- A move takes the very piece that it names, and no other. Whether that piece is the left, right,
  top or bottom half of its offcut, or no half, is worked out correctly. Putting that into a choice
  or a hint, and finding the move for the number that's typed, are only tested.
- A tailor's earnings are the fees of the garments whose panels they all hold, each counted once.
- No scrap has a panel in it that's still wanted, and an order is only called lost if a panel that
  it wants is in none of the offcuts. That the list of wanted panels starts complete, and that a
  take crosses off just its own panel, is only tested.
- A refused move changes nothing. Any other passes the turn, and a duel can't go on forever.

## What's only tested

A slow, separate referee follows whole duels, and checks which moves are allowed, that there always
is one, and the scraps, open orders and fees after each. The count of cuts and Ama's search are
compared with trying everything. The deal, the values, the commands, the choice of the winner and
all that's printed are tested by examples and generated input, and a script plays the built program.
In random duels, every line of every list of choices is tried, and every hint that takes a panel is
followed, to check that the lines differ and that each gives the piece that it names.
