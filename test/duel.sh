#!/bin/sh
# Plays the built program, $PROGRAM, through pipes. It runs in an empty folder.
set -eu

# Plays a whole duel against the master by asking for a hint each turn, and following it.
# This would hang if an answer were left in a buffer, so the program has a time limit.
mkfifo typed shown
timeout 50 "$PROGRAM" --seed 3 --rival master < typed > shown &
duel=$!
exec 3> typed
while IFS= read -r line; do
  printf '%s\n' "$line" >> transcript
  case $line in
    "Your cut?") echo hint >&3 ;;
    "Which will you take?"*) echo 1 >&3 ;;
    "Hint: "*)
      advice=${line#Hint: }
      echo "${advice%%[,.]*}" >&3
      ;;
  esac
done < shown
exec 3>&-
wait "$duel"

grep -q 'order is finished, and earns' transcript
tail -n 1 transcript | grep -Eq "^(You win|Ama wins|It's a draw), "

# The panels and the scraps add up to the bolt.
sum=$(sed -n 's/.*Of 162 squares, \([0-9]*\) became panels and \([0-9]*\) scraps\./\1 + \2/p' transcript)
[ $(($sum)) -eq 162 ]

# The same duel, with each move made, taken back and made again, ends the same way. The last move
# ends the program, so it's only made once. `moves` has a line for each, such as "cut B top 3,1".
sed -n -e 's/^Hint: \([^,.]*\).*/\1/p' -e 's/^Which will you take.*/1/p' transcript |
  awk '$0 == "1" { printf ",1"; next } { printf "%s%s", (NR > 1 ? "\n" : ""), $0 } END { print "" }' > moves
undone=$(($(wc -l < moves) - 1))
sed '$!s/.*/&,undo,&/' moves | tr , '\n' | "$PROGRAM" --seed 3 --rival master > redone
{
  tail -n 2 transcript | head -n 1
  echo "You took back $undone moves."
  tail -n 1 transcript
} > expected
tail -n 3 redone | cmp - expected

# Planning never waits for the master, whose search takes far longer than the 10 ms allowed for each.
{
  echo 'cut A left 4'
  yes 'cuts,try A top 2' | head -n 1000 | tr , '\n'
  yes undo | head -n 1000
} | timeout 30 "$PROGRAM" --seed 3 --rival master > planned
[ "$(grep -c '^That cuts the' planned)" -eq 1000 ]
[ "$(grep -c "There's no move to take back" planned)" -eq 999 ]

# A line of 20 MB and a flood of mistakes are each answered, and the duel goes on.
{
  head -c 20000000 /dev/zero | tr '\0' x
  echo
  yes 'cut A left 18' | head -n 100000
  echo 'cut A left 4'
} | "$PROGRAM" --seed 3 > flood
[ "$(grep -c "That isn't a command" flood)" -eq 1 ]
[ "$(grep -c 'that cut would miss' flood)" -eq 100000 ]
grep -q 'You cut 4 off the left of the 18x9' flood

# So are sizes of 20 MB, and a flood of sizes that one cut can't give.
{
  printf 'cut A '
  head -c 20000000 /dev/zero | tr '\0' 9
  echo x9
  yes 'cut A 4x2' | head -n 100000
  printf 'cut A 4x'
  head -c 20000000 /dev/zero | tr '\0' 0
  echo 9
} | "$PROGRAM" --seed 3 > sizes
[ "$(grep -c "^A is 18x9, so it can't be cut to 9999" sizes)" -eq 1 ]
[ "$(grep -c "^A is 18x9, so it can't be cut to 4x2" sizes)" -eq 100000 ]
grep -q 'You cut 4 off the left of the 18x9' sizes

# Input that can't be read, such as a folder, exits with 1.
status=0
"$PROGRAM" --seed 3 < . > unread 2> complaint || status=$?
[ "$status" -eq 1 ]
grep -q '^tailors: ' complaint
