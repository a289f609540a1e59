#!/bin/sh
set -e
# Plays the built program, $PROGRAM, in an empty folder.

# A whole game, in which a lot that's posted at 1 is snapped up.
{ echo 'buy D2 1'; echo end; echo sales; echo rules; yes end | head -n 11; } > moves
"$PROGRAM" --seed 1 < moves > out
grep -q '^\*\* Moss bought D2 from you for 1,' out
grep -Eq '^ +1 +D2 +You +Moss +1$' out
grep -q '^DIVES ' out
grep -q '^=== Final fortunes ===$' out
test -z "$(awk 'length > 80' out)"

# A random game is replayed by the seed that it prints last.
"$PROGRAM" < moves > first
seed=$(tail -n 1 first | tr -cd 0-9)
"$PROGRAM" --seed "$seed" < moves > second
cmp first second

# The next one has another seed.
"$PROGRAM" < moves > third
test "$(tail -n 1 third)" != "$(tail -n 1 first)"

# Bytes that aren't text, a huge line and a very long turn don't stop the game.
{
  printf '\377\000\n'
  head -c 10000000 /dev/zero | tr '\0' x
  printf '\nbuy D2 1\n'
  yes 'post D2 9999' | head -n 100000
  yes end | head -n 12
} | "$PROGRAM" --seed 1 > out
test "$(grep -c "^That isn't a command" out)" = 2
test "$(grep -c '^Tax:  You 1000,' out)" = 12

# A very long line of prices to work out is answered in full.
{
  printf 'buy D2 1 C2 1\npost'
  yes ' all 70% D2 guard' | head -n 20000 | tr -d '\n'
  printf '\nthreats\n'
} | "$PROGRAM" --seed 1 > out
test "$(grep -c '^You posted [CD]2 at 29$' out)" = 40000
test "$(grep -c '^You posted D2 at 61$' out)" = 20000
test "$(grep -c ' can afford C2\.$' out)" = 3

# However long a line is, its first price allows for its last deal.
{
  printf 'end\nbuy C1 guard'
  yes ' A1 70%' | head -n 100000 | tr -d '\n'
  printf ' D1 9999\n'
} | "$PROGRAM" --seed 1 > out
grep -q '^You bought C1 from Vera for 27, and posted it at 68$' out
test "$(grep -c '^A1 is still underwater\.$' out)" = 100000
test "$(grep -c '^Warning: as things stand, you could end this tide 990 in debt\.$' out)" = 1

# A very long last turn is taken back line by line, and leaves no mark on the ending.
{
  yes end | head -n 11
  echo 'buy C1 0'
  yes 'post C1 9' | head -n 100000
  yes undo | head -n 100002
  echo end
} | "$PROGRAM" --seed 365 > out
test "$(grep -c '^You took back posting C1\.$' out)" = 100000
sed "1,/^There's nothing to undo/d" out > undone
yes end | head -n 12 | "$PROGRAM" --seed 365 | sed -n '/^Tide 12: /,$p' > idle
cmp undone idle

code=0
"$PROGRAM" --seed turtle 2> err || code=$?
test "$code" = 2
