#!/bin/sh
# Plays the built game, $PROGRAM, in an empty folder.
set -e

# A seed replays a whole reign, and the game ends by itself.
yes next | "$PROGRAM" --seed 7 > first
yes next | "$PROGRAM" --seed 7 > second
cmp first second
grep -q 'Harvest accounts, year 1' first
grep -q 'Too few hands' first

yes next | "$PROGRAM" --seed 7 --years 1 > short
grep -q 'Your reign ends with the kingdom aloft' short

# Neither a huge line nor a great many stop the game.
{ head -c 10000000 /dev/zero | tr '\0' x; echo; yes 'look h5 3' | head -n 20000; echo next; } |
  "$PROGRAM" | tail -n 30 > long
grep -q 'week 2 of 20' long

# A count of any length is read, and a great many purchases and visits to the market are answered.
{ printf 'buy y '; head -c 10000000 /dev/zero | tr '\0' 9; echo; } | "$PROGRAM" --seed 1 > huge
grep -q 'room for 400 bushels' huge

{ yes 'buy y 1' | head -n 20000; yes market | head -n 20000; echo look; } |
  "$PROGRAM" --seed 1 | tail -n 30 > bought
grep -q 'Treasury 0 crowns. Grain is 16 a bushel. Granary 98/400.' bought

# However often the basket is hauled up, it stops when the power runs out, and no time passes.
{ yes "$(printf 'buy y 1\nunmoor')" | head -n 40000; echo look; } | "$PROGRAM" --seed 1 > hauled
test "$(grep -c '^The basket is up' hauled)" = 8
test "$(grep -c '^== Year' hauled)" = 1
tail -n 30 hauled | grep -q 'Over E7 at height 2. Power 0/8'
