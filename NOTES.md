# Notes

## Rules that must always hold
The rules about cloth, fees and coming to an end speak of the moves that stand: those that I haven't
taken back, and Ama's replies to them.

1. Every cut runs straight from one edge of a piece to the opposite edge.
2. No cloth appears or vanishes: the table, the panels and the scraps always make up the bolt.
3. A panel counts only if its size, grain and motif match the order.
4. No panel serves two garments, and no panel of an order is taken twice. The held, wanted and lost
   panels make up the two books.
5. I'm paid for a garment once, and only when I have all of its panels.
6. An order is closed as lost just when the table can't supply all the panels that it lacks, and is
   then never shown as open or given a value. Cloth is swept up just when it can't give a panel to
   an open order.
7. An unfinished duel always has a move, and the duel always comes to an end.
8. A legal move is accepted, and one that's refused costs me nothing. The cut that's made is the one
   that I asked for, so a cut by size cuts off just the size that I typed, and the panel goes to the
   tailor on turn.
9. No two lines of a list of choices read the same.
10. The piece that I get is the one that was named, whether by my chosen line, by a hint or by a
    line of `cuts`. So a hint tells me exactly which choice to make. `cuts` misses no panel that I
    could take.
11. A duel runs exactly as if I'd typed only the moves that stand, apart from the count of those that
    I took back.
12. What `try` says of a move, by side or by size, is what that move then does, and it misses none of
    Ama's chances.
13. Neither Ama nor a hint passes up a move that wins the duel at once.
14. The books, the offcuts' rows and `value` never name or value an offcut for a panel that it can't
    give without losing the order, and `cuts` marks each take that loses it.
15. A turned size that's suggested gets me a panel when I type it.

## Other rules
- If a cut gives a part that fits, a panel has to be taken, and the tailor only chooses which.
- Equal fees are a draw.
- Both books have fees of 5, 12, 15, 19 and 26, and never the same garment.
- A plain panel may have motifs anywhere on it, and a centered motif may have others around it.
- A turn takes at most one panel, even if both parts of the cut fit. The other stays on the table.
- A tailor can't pass, and may cut any offcut, even one that only the other tailor can use.
- A lost order takes no more panels, and those that it has aren't returned or used for another
  garment. However it was lost, the report says "not enough cloth is left for it".
- Ama, at every level, and the hints look ahead by the same rule for lost orders as the duel does.
- Of the moves that win at once, Ama and the hints take the widest, and her luck decides between
  equal ones. A move that ends the duel in a draw, or a win that's further off, gets no such favor.
- The master's slowest reply, on a crowded table, should stay within about 2.4 seconds.
- Offcuts are lettered afresh each turn, so a letter can change when another piece leaves the table.
- A cut that leaves a choice isn't made until the player chooses, and another cut replaces it.
  After a question, `cuts`, `try` or a line that's refused, the same list is still waiting.
- When a cut makes two parts of the same size, each choice names its half before the size: `left`,
  `right`, `top` or `bottom`, as it lies in the picture. So does a hint that takes a panel by such a
  cut, even if no list would follow, and so do `cuts` and "You would take". Other parts, an offcut
  that's picked up, and the reports "You take" and "Ama takes" give only the size.
- Choices for the part on the side that the player typed come first, or after a cut by size, those
  for the top left part.
- A cut by size is the cut from the left or the top that gives that size, and is reported as one.
  The size needn't fit an order.
- A size that's both narrower and shorter than its offcut is refused, with "A cut runs right across,
  so keep the whole width or the whole height."
- A turned size is suggested only if the top left piece itself fits one of my open orders, and not if
  just the rest of the offcut would. It's written as a size, even when it's the offcut's own.
- A size is digits, `x` and digits, with no sign or spaces. One that's wider or taller than the
  offcut, or has a side of 0, is refused, however many digits it has. The refusal gives it without
  leading zeros.
- A cut may leave out the word `cut` only if it then starts with one or two letters, as a label has.
  So `cut left 3` and `cut 6x2` aren't commands, and get an example of one.
- `cuts` names a cut from the side where its panel lies, and twin panels share a line. It sorts by
  highest fee, then the panel's place in its order, then offcut, then left, right, top, bottom.
- The warning in `cuts` is only about the order that the panel is for, and not others that the move
  would lose.
- In a value, each of the order's other panels is counted at its fewest cuts from cloth that's clear
  of this panel's place, though two of them may count on the same cloth. Those cuts are counted on
  the offcut as it lies now, before this panel is cut out, so each 2x4 of a 4x4 is one cut away. If
  several places have this panel's fewest cuts, the highest worth is shown.
- The estimate that Ama and the hints play by takes each panel from wherever it's nearest, even if
  another panel of the order needs that cloth.
- `try` takes any move as I'd type it, or a waiting choice's number, and refuses it in the same words.
  Anything else after `try`, or nothing, isn't a command.
- `try` gives the parts of a cut, the named side's first. Then, for each choice in the list's order,
  it gives what I'd take, the orders that would close, and Ama's chances or the duel's last score.
- Ama's chances are the garments that she could take a panel for in her next turn, whether or not she
  would, highest fee first. One that lacks only that panel is on the `finish` line alone.
- When `undo` drops a list, it says "You put that cut aside.", even if the list came from a pick-up.
- Ama's opening cut under `--second` can't be taken back.
- A finished duel ends the program, so its last move can't be taken back. The count of moves that I
  took back comes just above its last line, unless it's 0. Dropped lists and refusals don't count,
  and a duel that's left unfinished prints no count.
- `cuts`, `try` and `undo` answer at once, even against the master.
- A list of scraps that would pass 80 columns goes on to the next line, with the same indent.
- Quitting, or the end of the input, leaves the duel with no winner and exit code 0. Nothing is saved.
- A bad option exits with 2, input that can't be read with 1, and output that can't be written with
  101.
