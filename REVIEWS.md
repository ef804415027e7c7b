# Reviews

## 2027-01-09, at 34fbc53: no bug found

**What I tried**, all on the built program:
- 3,000 random duels, about 41,000 turns, at all three levels and with either tailor first. A
  separate model of the rules checked `cuts`, `try`, cuts by side and by size, refused sizes, lists
  of choices, each turn's report, both books, lost orders, scraps, the letters in the picture,
  `undo`, the same reply after `undo`, the verdict and the 80 columns. It didn't check the values of
  offcuts, or how good Ama's moves are.
- The ticket's 6 cases and the 22 in turns.jsonl, which match byte for byte.
- Numbers at and past the ends of an Int as a depth, a size, a choice and a seed. Leading zeros,
  capitals, tabs, CRLF, a byte order mark, NUL, bytes that aren't UTF-8, and no last newline.
- A line of 40 MB (0.4 s), 20,000 moves that were each taken back (3.3 s), the program piped into
  itself, bad options, a folder as input and a full disk as output.
- 300 duels against the master, steered to crowd the table. The slowest reply or hint took 0.7 s,
  and NOTES.md allows about 2.4.

**For the owner to decide.** The first two follow the ticket, but can surprise a player who types a
size just as the book shows it.
1. **A size from the book can take the wrong panel, with no warning.** With `--seed 3`, after
   `a 18x7`, the book shows `26 cap 3x3@:C`. But `c 3x3` takes the waistcoat's back at once, since
   the mango is at C's right end and a size always cuts the top left. `cut C right 3` would have
   earned 26. `try` tells the truth, and `undo` mends it. Should a size offer the other end too, when
   that end fits an order that the top left doesn't?
2. **A size from the book can be refused, with advice that leaves out turning it.** With `--seed 3`,
   after `a 6x9` and `a t 2`, the book shows `5 apron 4x2:A`, and A is 9x4. `a 4x2` is refused with
   "A cut runs right across, so keep the whole width or the whole height." `a 2x4` gets the panel.
   Should the refusal say so?
3. **The open question in NOTES.md still stands.** With `--seed 7`, after `a 6x9`, B is 6x6 and
   `b 4x2` is refused at no cost. That's the only answer that keeps both the one straight cut and
   the ticket's "just the size that I typed".

**What's called proved.** Two slips, each made in a scratch copy, left all the claims on answering a
line proved: playing the first of two choices without asking, and refusing every `try` by size. The
program does neither, and it has tests for both. So being asked, and `try` accepting a legal move,
are only tested.
