#!/bin/sh
# Runs ten years of demand, a table of 20,000 rows, and a weekend with a reading every second.
set -eu
weekend="$(dirname "$0")/../examples/weekend.txt"

# The weekend has 54 hours and two dry spells, and so has each repeat of it.
awk '{ print } /^demand/ { demand = demand $0 "\n" }
  END { for (i = 1; i < 1623; i++) printf "%s", demand }' "$weekend" > decade
"$PROGRAM" decade --every 24h > out
test "$(grep -c '^Dry spell' out)" -ge 3246

# These rows lie on the line from no flow at no head, so one row has to give the same events.
printf 'diameter 1\nheight 2\nstart_level 0\nsupply_level 2.5\ndemand 0 0 9000 0\n' > fine
cp fine coarse
awk 'BEGIN { for (i = 1; i <= 20000; i++) printf "refill %.4f %.1f\n", i / 5000, i / 5 }' >> fine
echo 'refill 4 4000' >> coarse
"$PROGRAM" fine > fine.out
"$PROGRAM" coarse > coarse.out
grep -q '^Overflow' fine.out
diff fine.out coarse.out

"$PROGRAM" "$weekend" --every 1s > out
test "$(grep -c '^day' out)" -eq $((54 * 3600 + 1))
