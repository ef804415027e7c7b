# Tailors Sharing a Bolt

This is a game for the terminal, in which you play a cutting duel against the computer. You and
Ama, whom the computer plays, are tailors who have bought one bolt of printed cloth between you. It
is 18 squares wide and 9 high, and each of you has a book of five orders to fill from it. Every cut
runs right across a piece, and whatever you leave on the table, she may cut next.

## How to play a duel

Build the game, and then start it. Your terminal needs UTF-8 and 80 columns.

    stet build
    tmp/main

Each order is for a garment, which is made of one, two or three rectangular panels. In your turn you
make one straight cut across any offcut, which is any piece on the table. If either part then fits a
panel that you need, you take it. If an offcut fits just as it lies, you may pick it up instead of
cutting.

A garment pays its fee once you have all of its panels. An order is lost if there isn't enough cloth
left for it, and cloth that neither of you can use goes to the scraps. When the table is bare, the
tailor who has earned more wins.

## An example

Run `tmp/main --seed 7`. It prints the rules and the uncut bolt, and then asks `Your cut?`. Below,
the lines that you type are marked with `>`, which you leave out.

```text
> cut A left 6

┌───────────────────────┬───────────────────────────────────────────────┐
│C·   ·   ·   ·   ·   · │A·   ·   ·   ·   ·   ·   ·   ·   ·   ·   ·   · │
│                       │                                               │
│ *   ·   ·   @   ·   · │ *   ·   ·   @   ·   ·   *   ·   ·   @   ·   · │
│                       │                                               │
│ ·   ·   ·   ·   ·   · │ ·   ·   ·   ·   ·   ·   ·   ·   ·   ·   ·   · │
├───────────────────────┤                                               │
│B·   ·   *   ·   ·   @ │ ·   ·   *   ·   ·   @   ·   ·   *   ·   ·   @ │
│                       │                                               │
│ ·   ·   ·   ·   ·   · │ ·   ·   ·   ·   ·   ·   ·   ·   ·   ·   ·   · │
│                       │                                               │
│ ·   ·   *   ·   ·   @ │ ·   ·   *   ·   ·   @   ·   ·   *   ·   ·   @ │
│                       │                                               │
│ ·   ·   ·   ·   ·   · │ ·   ·   ·   ·   ·   ·   ·   ·   ·   ·   ·   · │
│                       │                                               │
│ @   ·   ·   *   ·   · │ @   ·   ·   *   ·   ·   @   ·   ·   *   ·   · │
│                       │                                               │
│ ·   ·   ·   ·   ·   · │ ·   ·   ·   ·   ·   ·   ·   ·   ·   ·   ·   · │
└───────────────────────┴───────────────────────────────────────────────┘
Your orders: 0 earned                 Ama's orders: 0 earned
  5 sash       6x2:B                    5 headwrap   5x2
 12 trousers   5x2↔  5x2↔              12 blouse     4x3:C  3x2↔
 15 dress      4x2  3x1@               15 kaftan     5x2  3x1*:C
 19 waistcoat  3x3:C  4x2↔  4x2↔       19 shirt      4x3:C  2x3↕:C  2x3↕:C
 26 bib        3x3*                    26 cap        3x3@
(↔ ↕ can't be turned   @ * centered motif   :B within one cut of B   ✓ taken)

Offcut  Worth to you                  Worth to Ama
A 12x9   9.1 bib, 3 cuts               9.1 cap, 3 cuts
B 6x6    9.1 bib, 3 cuts               4.4 kaftan, 2 cuts
C 6x3    3.3 sash, 1 cut              11.7 cap, 2 cuts

You cut 6 off the left of the 18x9.
Ama cuts 3 off the top of the 6x9.
Your cut?
> cuts
cut C left 3, to get the left 3x3 as the back of the waistcoat.
cut C right 3, to get the right 3x3 as the back of the waistcoat.
cut B left 2, to get the 2x6 as the band of the sash.
cut B right 2, to get the 2x6 as the band of the sash.
cut B top 2, to get the 6x2 as the band of the sash.
cut B bottom 2, to get the 6x2 as the band of the sash.
cut C top 2, to get the 6x2 as the band of the sash.
cut C bottom 2, to get the 6x2 as the band of the sash.
> try cut B top 2
That cuts the 6x6 into 6x2 and 6x4.
You would take the 6x2 as the band of the sash.
  Your sash order would be finished, and earn 5.
  Ama could then take a panel for: shirt, kaftan, blouse.
```

Now `cut B top 2` would earn you 5 for the sash.

**The picture** shows the table, with each offcut's letter in its top left corner. Some squares are
printed with a motif, which is a mango (`@`) or a star (`*`). A panel that has been taken is marked
`you` or `Ama`, and scraps are shaded.

**The books** give each order's fee and its panels. Sizes are width by height, and the grain of the
cloth runs from left to right.

| A panel written as | Means that it |
|-|-|
| `4x2` | may be turned, so a 2x4 will do |
| `5x2↔`, `2x3↕` | runs along or across the grain, so it has to lie as written |
| `3x3@`, `3x1*` | needs a mango or a star on its center square |
| `6x2:B` | is at most one cut away, in offcut B |
| `✓` | has been taken |

**The rows below the books** estimate what each offcut is worth to each of you. They name its best
use, and how many cuts away that panel is.

## Commands and options

| Type | To |
|-|-|
| `cut A left 3`, or `a l 3` | cut a strip 3 deep off offcut A's `left`, `right`, `top` or `bottom` |
| `cut B 6x2`, or `b 6x2` | cut a piece 6 wide and 2 high from offcut B's top left corner |
| `take B` | pick up an offcut that fits as it lies, in place of a cut |
| `1`, `2` … | choose, when a cut gives you more than one panel to take |
| `value B` | list all that an offcut could give to each order book |
| `cuts` | list every move that would give you a panel now |
| `try A left 3`, `try B 6x2`, `try take B`, `try 2` | see what a move would do, and what Ama could take next |
| `undo` | take back your last move and Ama's reply, or drop a list of choices |
| `hint` | see what Ama would do in your place |
| `look`, `help` or `?`, `quit` | show the table, show the rules, or leave |

| Start it with | To |
|-|-|
| `--seed 7` | play a particular deal, since the same seed always gives the same one |
| `--rival journeyman` | choose Ama's level: the `apprentice` (the default) looks one turn ahead, the `journeyman` two and the `master` four |
| `--second` | let Ama make the first cut |

Here is a tip. A strip that's one cut from a panel will be spoiled or taken before you get back to
it. So look for a cut that leaves you two such chances, and use `try` to see that she gets none.

## Fine points

**Cutting by size.** A cut by size is one straight cut like any other, so it has to keep the
offcut's whole width or its whole height. A 6x6 can be cut to `6x2` or `2x6`, but not to `4x2`. The
offcut's own size means `take`. A size is never turned for you, but if it's refused and turning it
would get you a panel, you're told so.

A size always means the top left corner, even when the motif that you want is at the other end. So
if your book shows `3x3@:C`, typing `c 3x3` may miss the mango, or take another panel. Type `cuts`
to see which side to cut from.

**Lost orders.** An order is lost as soon as the panels that it lacks can't all be cut from the
table together, each from cloth of its own. A 4x4 can give two `2x4↕`, but a 3x6 can't. Each order
is judged alone, so two open orders may be counting on the same cloth.

You may take a panel even if that loses its own order. A suggested turned size or a hint may name
such a take without saying so. It's `cuts` and `try` that give the warning, as in `But then the
dress couldn't be finished.`

**Values.** The letters in the books, the values and their counts of cuts go only by places where a
panel would leave room for the rest of its order. A value is the order's fee, reduced for every
panel and cut that the order still needs. It's an estimate, and Ama and the hints play by a rougher
one.

**Undo.** You can go all the way back to your first turn, and the same move gets the same reply
again. The verdict says how many moves you took back.

[NOTES.md](NOTES.md) has the smaller rules.

## What's proved

The compiler proves these for every deal and every way of playing. Moves that you took back don't
count. The proofs are about the duel as the program keeps it, and not about how it reads your words
or prints its answers.

- **No cloth appears or vanishes.** Every cut runs from edge to edge, and each square of the bolt is
  on the table, in one panel or in the scraps. So no panel serves two garments.
- **Fees are fair.** A panel is taken only for one of its taker's orders, with the right size, grain
  and motif. A garment pays once, when its tailor has all of its panels. The verdict's last line
  names whoever has earned more, or a draw.
- **Nothing is given up too early or too late.** An order is lost exactly when the panels that it
  lacks can't all be laid out on the offcuts at once. A piece goes to the scraps exactly when it
  holds no panel that an open order needs.
- **A legal move does what it says.** The cut that's made is the one that was asked for, by side or
  by size, and the tailor on turn gets the very piece that was chosen.
- **Mistakes and questions cost you nothing.** Only a legal move, `undo` and `quit` change anything.
- **The duel comes to an end.** Until it does, there's always a legal move. Ama's search ends too,
  and any move that she chooses is legal.
- **Ama chooses a win if she sees one.** If any move that she considers wins at once, she chooses
  one that wins by the most.
- **`undo` puts things back** as they were before your last move, including Ama's luck. If a list
  of choices is waiting, it only drops the list.
- **Advice goes by the same rules.** The moves that are found for `cuts` are legal, and cover every
  piece that you could take, though twin panels may share one. When `try` looks at a move, it looks
  at the same choices that typing it would give you. A value's count of cuts is the fewest at any
  place that leaves room for the rest of the order.

## What's only tested

A slow, separate referee follows whole random duels and checks much of this. Examples, generated
input and scripts that play the built program check the rest.

- Your words and the options are read correctly, and the exit codes are right.
- All that's printed is true and is in the right order, and the table and the reports fit in 80
  columns. That covers the picture, the books, the values, the lists, the warnings, a suggested
  turned size, and what `try` says would happen.
- You're asked whenever there's a choice of what to take, and `try` accepts every legal move.
- Panels that can be laid out together can also be freed by straight cuts.
- Ama considers every move, her choice is a good one, and her reply and the hint are that choice.
- The example above runs as shown.

Making a move and listing Ama's moves are proved never to crash, but the rest of the program isn't.
It checks its indexes and its arithmetic as it runs, and would stop with an error if one were wrong.
