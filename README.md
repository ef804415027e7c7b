# Tailors Sharing a Bolt

A cutting duel for the terminal. You and Ama, who is played by the computer, have bought one bolt of
printed cloth, 18 squares by 9, and each of you has five orders to fill from it. Make one straight
cut, take a panel if it now fits an order, and leave the rest on the table for her. A garment pays
only when you have all of its panels. When the table is bare, the higher fees win.

## Running it

    stet build
    tmp/main                             # a new deal, against Ama the apprentice
    tmp/main --seed 7 --rival master     # the same seed gives the same deal
    tmp/main --rival journeyman --second # Ama cuts first

The apprentice looks one turn ahead, the journeyman two and the master four. At every level, Ama
makes a move that wins the duel at once if there is one, and so does a hint. The terminal needs
UTF-8 and 80 columns.

| Type | To |
|-|-|
| `cut A left 3`, or `a l 3` | cut a strip 3 deep off offcut A's `left`, `right`, `top` or `bottom` |
| `cut B 6x2`, or `b 6x2` | cut a piece 6 wide and 2 high from offcut B's top left corner |
| `take B` | pick up an offcut that fits as it lies, in place of a cut |
| `1`, `2` … | choose, when a cut gives you more than one panel to take |
| `value B` | list all that an offcut could give to each order book |
| `cuts` | list every move that would give you a panel now |
| `try A left 3`, `try B 6x2`, `try take B`, `try 2` | see what a move would do, and what Ama could take next |
| `undo` | take back your last move and Ama's reply, or drop a list of choices |
| `hint` | see what Ama would do in your place |
| `look`, `help`, `quit` | show the table, show the rules, or leave |

A cut by size is still one straight cut, so it has to keep the offcut's whole width or its whole
height. A 6x6 can be cut to `6x2` or `2x6`, but not to `4x2`, which takes two turns. The size is
never turned for you, and the offcut's own size means `take`. But if a size is refused, and turning
it would get you a panel, you're told so: `Turned, it would give you a panel: cut A 2x4.`

**A size always means the top left corner,** even when the motif that you want is at the other end.
So if your book shows `3x3@:C`, typing `c 3x3` may miss the mango, or take another panel. Type `cuts`
to see which side to cut from.

If a cut halves an offcut, the choices and the hint say which half they mean, as it lies in the
picture: `the top 3x3 as the back of the waistcoat`.

Sizes are width by height, and the grain runs from left to right. In an order book:

| | |
|-|-|
| `4x2` | may be turned, so a 2x4 will do |
| `5x2↔`, `2x4↕` | runs along or across the grain, so it has to lie as written |
| `3x3@`, `3x1*` | needs a mango or a star on its center square |
| `4x2:B` | is at most one cut away, in offcut B |

A place for a panel counts only if the rest of its order could still be cut beside it. The letters in
both books go by those places, and so do the values and their counts of cuts. You may still take a
panel that loses its order, and `cuts` marks such a move:

    cut A left 4, to get the 4x2 as the body of the dress.
      But then the dress couldn't be finished.

A turned size is suggested even if its panel would lose the order, and a hint may name such a take.
It's `cuts` and `try` that give the warning.

Each offcut is valued for both books: the fee of the best order that it could serve, reduced for
every panel and cut that the order still needs. Each of the order's other panels is counted at its
fewest cuts from cloth that's clear of this panel's place. If several places have this panel's fewest
cuts, the highest worth is shown. It's still an estimate, since the two other panels of an order may
count on the same cloth. Ama and the hints keep a rougher one, which takes each panel from wherever
it's nearest, even if another panel of the order needs that cloth.

An order is lost as soon as the panels that it lacks can't all be cut from the table together, each
from cloth of its own. A 4x4 can give two `2x4↕`, but a 3x6 can't. Each order is judged alone, so
two open orders may be counting on the same cloth.

A tip: a strip that's one cut from a panel will be spoiled or taken before you get back to it. Look
for a cut that leaves you two such chances, and leaves her none. `try` shows what a cut leaves her:

    That cuts the 6x6 into 3x6 and 3x6.
    You would take nothing.
      Your trousers order would be lost.
      Ama could then finish: headwrap.
      Ama could then take a panel for: shirt, kaftan, blouse.

You can `undo` all the way back to your first turn, and the same move gets the same reply again. The
verdict says how many moves you took back.

## What's proved

These hold for every deal and every run of play. Those about cloth, fees and coming to an end speak
of the moves that stand, which are the ones that you haven't taken back and Ama's replies to them.

The proofs are about the duel as the program keeps it. Reading what you type is only tested. So is
all that's printed, including the offcuts' letters, the values and the order of each list, apart
from the words of the verdict's last line.

**The cloth**
- A cut runs from edge to edge, and its two parts cover just the piece that was cut.
- The table, the panels and the scraps always add up to the bolt's area, and each square is in
  exactly one of them. So no cloth serves as two panels, or in two garments.
- A panel is found in an offcut exactly when one is there.
- No scrap has a panel in it that's still wanted, and every offcut on the table has one that is.

**The orders**
- Every panel that's taken is for an order in that tailor's book, and matches its size, grain and
  motif. No panel of an order is taken twice.
- Each panel in the two books is either held, still wanted, or missing from a lost order.
- An order is lost exactly when the panels that it lacks can't all be laid out on the offcuts at
  once, each with its size, grain and motif and with no square shared. Throwing cloth away is never
  the cause.
- No order lacks more than three panels, and of any three that are laid out, a straight cut can part
  one from the other two. That straight cuts can then free all of them is only tested.
- A tailor's earnings are the fees of the garments whose panels they all hold, each counted once.
- The verdict names whoever has earned more, or a draw, with the right fees. That it's printed when
  the duel ends is only tested.

**The values**
- An offcut has a use for a wanted panel exactly when it has a place for it, beside which the rest of
  the order can be laid out. Its count of cuts, as in `2 cuts`, is the fewest sides that have to be
  cut at any such place.
- The worth of each use is only tested. So is that the books' letters go by those uses, and that
  `cuts` marks just the takes that lose their order.

**A turn**
- Every legal move is accepted, and any other is refused and changes nothing. A legal move cuts one
  offcut or picks one up, and takes a wanted panel if there's one that fits. A pick-up has to fit.
- The cut that's made is the one that the move names, and every other piece stays whole. The tailor
  on turn gets the very piece that the move names, and no other. Then the turn passes.
- The duel is over exactly when no order is open. Until then there's always a legal move, and a duel
  can't go on forever.
- Ama's search ends, and the move that she chooses is legal. That it's a good one is only tested.
- If any of the moves that she chooses from would win the duel at once, she chooses one that does,
  by the widest margin. That those are all the moves there are, and that her reply and the hint are
  the move that was chosen, are only tested.

**What you type**
- It's your turn whenever a line is read.
- A line that doesn't ask for a legal move changes nothing, unless it's `undo` or `quit`: not the
  table, the turn, a list of choices that's waiting, what Ama will do, or what you can take back.
  That goes for `cuts` and `try` too.
- A line that asks for a legal move is either played, or gets a list of choices while the table
  waits. A list has all that you could take, except that twin panels, such as two sleeves, may share
  a line. That you're always asked when there's a choice is only tested.
- A cut by size is played only as the one straight cut that frees a piece of just that width and
  height from the offcut's top left corner, or as a pick-up if that's the offcut's own size. If
  that's a legal move it's accepted, and any other size changes nothing.
- A turned size is found to give you a panel exactly when a legal move cuts that corner and takes it
  for one of your orders. That a refusal then suggests that very size is only tested.
- Each choice that's waiting is legal, and choosing it gets you its very piece. If that piece is
  half of the offcut, which half is worked out correctly.

**Planning, and taking back**
- The moves that are found for `cuts` are legal, and each takes the part on the side that it names,
  or the whole offcut. No piece that you could take is missed for any panel, except that twin panels
  may share a move.
- When `try` looks at a move, by side or by size, it looks at the same legal choices that typing the
  move would give you. That it accepts every legal move, and that what it says is what then happens,
  are only tested.
- On any table, Ama's chances are just the garments that a legal move of hers takes a panel for. One
  counts as hers to finish exactly when she holds all of its other panels. That `try` finds them on
  the table that your move leaves is only tested.
- `undo` puts the table, the books, the turn and Ama's luck back as they were before your last move
  that stands, and counts one more move as taken back. If a list is waiting, it only drops the list.
  Otherwise, if none of your moves stands, it changes nothing.
- Ama's reply depends only on the table and the books, your move, her level and her luck. So a move
  that was taken back has no bearing on it.
- However much you undo, there's a limit to how many moves can stand.
- `cuts`, `try` and `undo` never run Ama's search.

## What's only tested

- A slow, separate referee follows whole random duels. After each turn it checks the moves that Ama
  has to choose from, the table, and the turn's report, both order books and each offcut's values as
  they're printed. At the end it checks the verdict. It decides which orders are lost by trying
  straight cuts, which is also compared with the layouts for each garment on offcuts up to 10x9.
- The referee also works out what `cuts` should print at each of your turns in random duels, and what
  `try` should print for several moves and their choices. Every move of `cuts` is followed, to check
  that it gives the piece that it names.
- The books, the values and `cuts` are also checked against the referee in duels where motifs are
  scarce and nobody takes a panel willingly, so that an order's panels compete for the same cloth.
- Whole duels are played by size, to check that `try`, the report and the panel that you get all
  agree with the referee. At each turn of other duels, every size from 0 to just past one offcut's
  is tried and typed, and has to be refused or go exactly as the same cut by side does.
- At each turn of random duels, every size up to 7x7 is tried on every offcut. A refusal has to
  suggest the turned size just when the referee allows it, and each suggestion is typed.
- Random duels with `undo`, `cuts` and `try` mixed in are typed again with only the moves that stand,
  to check that the hints and the answers are the same, apart from the count. The script also takes
  back and repeats its moves against the master.
- The picture of every position in random duels is compared with a second way to draw it.
- Whole duels are typed in, to check that each round prints the new table, both tailors' turns, and
  the prompt or the verdict, and that Ama plays at the level that was chosen. The answers to `look`,
  `value` and `hint` are checked at each turn of random duels.
- In random duels, every line of every list of choices is tried, and every hint that takes a panel
  is followed, to check that the lines differ and that each gives the piece that it names.
- The table, the values, each turn's report, `cuts` and `try` fit in 80 columns, even when both
  tailors crowd the table with offcuts.
- The count of cuts and Ama's search are compared with trying everything. In random duels, her luck
  has to decide between equal wins, at every level.
- The deal, the commands, the options and the exit codes are tested by examples and generated input,
  and a script plays the built program.

## What's checked as it runs

Making a move on the table and listing the moves that Ama chooses from are proved never to crash.
The rest of the program isn't, including the report of that move. There, an overflow, an index
that's out of range or a broken `require` would stop it, and so would Ama's search if it came back
with no move.
