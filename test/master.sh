#!/bin/sh
# Plays two fixed duels against the master, in the built program, where her search is quick enough.
set -eu

# Types the lines in $typed, which commas part. Her cuts, the hint and the verdict have to match
# standard input.
check_duel() {
  printf '%s\n' "$typed" | tr , '\n' | "$PROGRAM" --rival master "$@" > shown
  grep -E '^(Ama cuts|Hint:|The table is bare|You win|Ama wins)' shown > told
  diff - told
}

typed='a r 2,a r 2,hint,b t 4,3,a r 2,a t 3,c l 4,f l 2,2,c l 1,c l 2,c l 2,2,b r 1,a r 1,b l 2'
check_duel --seed 12 <<'END'
Ama cuts 3 off the top of the 2x9.
Ama cuts 1 off the left of the 2x3.
Hint: cut B top 4, to get the 2x5 as the cloth of the headwrap.
Ama cuts 2 off the top of the 2x4.
Ama cuts 2 off the top of the 12x9.
Ama cuts 5 off the left of the 12x3.
Ama cuts 5 off the left of the 12x4.
Ama cuts 4 off the top of the 2x9.
Ama cuts 1 off the top of the 7x4.
Ama cuts 2 off the top of the 2x4.
Ama cuts 4 off the left of the 8x2.
Ama cuts 2 off the right of the 7x3.
Ama cuts 1 off the left of the 5x3.
The table is bare. Of 162 squares, 78 became panels and 84 scraps.
You win, 39 to 20.
END

typed='a l 2,b r 4,hint,b l 5,a l 2,c t 3,1,a r 2,c b 3,2,a l 2,a l 1,a b 1,c r 2,a t 1,a l 5'
check_duel --seed 11 --second <<'END'
Ama cuts 2 off the top of the 18x9.
Ama cuts 2 off the bottom of the 2x7.
Ama cuts 3 off the right of the 14x2.
Hint: cut B left 5, to get the 6x2 as the band of the sash.
Ama cuts 1 off the left of the 16x7.
Ama cuts 3 off the bottom of the 1x7.
Ama cuts 2 off the top of the 2x4.
Ama cuts 2 off the bottom of the 11x7.
Ama cuts 1 off the bottom of the 2x3.
Ama cuts 2 off the bottom of the 8x5.
Ama cuts 1 off the top of the 1x5.
Ama cuts 1 off the right of the 6x2.
Ama cuts 2 off the right of the 8x1.
Ama cuts 1 off the left of the 6x2.
The table is bare. Of 162 squares, 63 became panels and 99 scraps.
Ama wins, 20 to 5.
END
