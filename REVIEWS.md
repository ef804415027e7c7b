# Reviews

## 2027-01-09, at 34fbc53: no bug found

**What I tried**, all on the built program:
- 3,000 random duels, about 41,000 turns, at all three levels and with either tailor first. A
  separate model of the rules checked `cuts`, `try`, cuts by side and by size, refused sizes, lists
  of choices, each turn's report, both books, lost orders, scraps, the letters in the picture,
  `undo`, the same reply after `undo`, the verdict and the 80 columns. It didn't check the values of
  offcuts, or how good Ama's moves are.
- The ticket's 6 cases and the 22 in turns.jsonl, which match byte for byte.
- Numbers at and past the ends of an Int as a depth, a size, a choice and a seed. Leading zeros,
  capitals, tabs, CRLF, a byte order mark, NUL, bytes that aren't UTF-8, and no last newline.
- A line of 40 MB (0.4 s), 20,000 moves that were each taken back (3.3 s), the program piped into
  itself, bad options, a folder as input and a full disk as output.
- 300 duels against the master, steered to crowd the table. The slowest reply or hint took 0.7 s,
  and NOTES.md allows about 2.4.

**For the owner to decide.** The first two follow the ticket, but can surprise a player who types a
size just as the book shows it.
1. **A size from the book can take the wrong panel, with no warning.** With `--seed 3`, after
   `a 18x7`, the book shows `26 cap 3x3@:C`. But `c 3x3` takes the waistcoat's back at once, since
   the mango is at C's right end and a size always cuts the top left. `cut C right 3` would have
   earned 26. `try` tells the truth, and `undo` mends it. Should a size offer the other end too, when
   that end fits an order that the top left doesn't?
2. **A size from the book can be refused, with advice that leaves out turning it.** With `--seed 3`,
   after `a 6x9` and `a t 2`, the book shows `5 apron 4x2:A`, and A is 9x4. `a 4x2` is refused with
   "A cut runs right across, so keep the whole width or the whole height." `a 2x4` gets the panel.
   Should the refusal say so?
3. **The open question in NOTES.md still stands.** With `--seed 7`, after `a 6x9`, B is 6x6 and
   `b 4x2` is refused at no cost. That's the only answer that keeps both the one straight cut and
   the ticket's "just the size that I typed".

**What's called proved.** Two slips, each made in a scratch copy, left all the claims on answering a
line proved: playing the first of two choices without asking, and refusing every `try` by size. The
program does neither, and it has tests for both. So being asked, and `try` accepting a legal move,
are only tested.

## 2027-01-09, at e38fc9b: no bug found

**What I tried**, all on the built program, and mostly what the review above left out:
- The values and Ama's play, in 3,300 duels (300 against the master) with either tailor first. A
  separate model checked `value` and the "Worth" columns for every offcut at every turn, and that
  each of about 40,000 replies and 40,000 hints is a best move at that level's depth. The model has
  the program's own formula for worth, so it doesn't judge that formula. The points below do.
- 3,300 more duels, looking for turns in which Ama could win at once and doesn't.
- 10,800 replies and hints of the master, using `undo` to steer toward slow tables of up to 14
  offcuts. The slowest took 0.8 s of processor time, and NOTES.md allows about 2.4.
- A real terminal: Ctrl-D at the prompt and in mid-line, Ctrl-C, a hang-up, stopping and resuming,
  the resize signal, input that doesn't block, and typing ahead of the master. Also closed input and
  output, and `0x2`, `+2`, `2.0`, `3×3` and an arrow key while a list is waiting.

**For the owner to decide**, beside the three points above. README.md calls the worth an estimate
that Ama plays by, so I don't count these as bugs. In each, the estimate counts the same cloth twice.
Commas part the lines to type.
1. **The apprentice can pass up a win that's one move away, and then lose.** With `--seed 44`, type
   `a l 2, b t 5, 1, a l 2, d l 3, d l 5, b l 8, d l 2, d t 1, a l 10, c l 2, a l 2`. Ama could pick
   up the 4x2 for her waistcoat, which ends the duel and wins it 57 to 50. She cuts the 5x1 instead,
   counting on that one 4x2 for both her waistcoat and her apron. Then `a t 1` beats her 50 to 38.
   She put off a win in 226 of the 3,300 duels, at all levels, but it cost her the win in only 3, all
   as the apprentice. Hints choose in the same way. Should a sure win always come first?
2. **An offcut can be valued for a panel that loses the order when it's taken.** With `--seed 1224`,
   after `a t 6, b l 7, b l 4, d t 3, 1, c t 1, a l 3, c l 3, b t 3, take e`, offcuts A and B both
   show `3.4 dress, 1 cut`. But A has the only mango for the collar, so `a l 4` and `a r 4` each take
   the body and lose the dress. `try` says so, but the table, `value` and `cuts` give no warning.
   It's rare: 16 of the 42,000 rows that showed me a panel within one cut. Should that use have no
   value?
3. **Twin panels are both counted in a piece that holds only one.** With `--seed 111`, after
   `a l 2, b t 5, 1`, B is one 2x4, and the book shows `skirt 2x4↕:B  2x4↕:B`. B is worth
   `7.7 skirt`, as if both panels lay ready. The second is two cuts away in another offcut, which
   would make it 4.3. README.md says that the fee is "reduced for every panel and cut that the order
   still needs". Should the second panel be counted from other cloth?
