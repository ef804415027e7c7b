# Notes

## Open questions
None.

## Rules that must always hold
1. Every cut runs straight from one edge of a piece to the opposite edge.
2. No cloth appears or vanishes: the table, the panels and the scraps always make up the bolt.
3. A panel counts only if its size, grain and motif match the order.
4. No panel serves two garments.
5. I'm paid for a garment once, and only when I have all of its panels.
6. Cloth that could still give someone a panel is never thrown away.
7. A move that's refused costs me nothing, and the duel always comes to an end.

## Other rules
- The rival is always the computer. There's no game for two people.
- If a cut gives a part that fits, a panel has to be taken, and the tailor only chooses which.
- The duel ends when no piece on the table can give a panel to an order that's still open. Equal
  fees are a draw.
- Both books have fees of 5, 12, 15, 19 and 26, and never the same garment.
- A plain panel may have motifs anywhere on it, and a centered motif may have others around it.
- A turn takes at most one panel, even if both parts of the cut fit. The other stays on the table.
- A tailor can't pass, and may cut any offcut, even one that only the other tailor can use.
- An order is lost once any one panel that it lacks can't be cut from the table. It then takes no
  more panels, and those that it has aren't returned or used for another garment.
- Offcuts are lettered afresh each turn, so a letter can change when another piece leaves the table.
- A cut that leaves a choice isn't made until the player chooses, and another cut replaces it.
- A mistyped or impossible command doesn't use up the turn, and a hint doesn't change Ama's play.
- Quitting, or the end of the input, leaves the duel with no winner and exit code 0. Nothing is saved.
- A bad option exits with 2, and input that can't be read with 1.
