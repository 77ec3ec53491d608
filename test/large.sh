#!/bin/sh
# Runs ten years of demand, two tables of 20,000 rows, a weekend with a reading every second, and a
# year's plan in loads of one liter.
set -eu
weekend="$(dirname "$0")/../examples/weekend.txt"

# The weekend has 54 hours and two dry spells, and so has each repeat of it.
awk '/^hours/ { $2 *= 1623 } { print } /^demand/ { demand = demand $0 "\n" }
  END { for (i = 1; i < 1623; i++) printf "%s", demand }' "$weekend" > decade
"$PROGRAM" decade --every 24h > out
test "$(grep -c '^Dry spell' out)" -ge 3246

# These rows lie on the line from no flow at no head, so two rows have to give the same events.
printf 'diameter 1\nheight 2\nstart_level 0\nsupply_level 2.5\ndemand 0 0 9000 0\n' > fine
cp fine coarse
awk 'BEGIN { for (i = 1; i <= 20000; i++) printf "refill %.4f %.1f\n", i / 5000, i / 5 }' >> fine
printf 'refill 0 0\nrefill 4 4000\n' >> coarse
"$PROGRAM" fine > fine.out
"$PROGRAM" coarse > coarse.out
grep -q '^Overflow' fine.out
diff fine.out coarse.out

# These rows follow a curve, so none can be left out. With a refill of 800 sqrt(head), the head
# falls from 4 m to 1 m in 2 (sqrt(4) - sqrt(1)) / 0.8 hours, by Torricelli's law.
printf 'length 1\nwidth 1\nheight 3\nstart_level 0\nsupply_level 4\ndemand 0 0 0\n' > curved
awk 'BEGIN { for (i = 1; i <= 20000; i++)
  printf "refill %.4f %.6f\n", i / 5000, 800 * sqrt(i / 5000) }' >> curved
"$PROGRAM" curved > out
grep -q '^Overflow  day 1 02:30:00  day 1 03:00:00  0:30:00   400.0  spilled' out

"$PROGRAM" "$weekend" --every 1s > out
test "$(grep -c '^day' out)" -eq $((54 * 3600 + 1))

# Booking each of the year's half a million loads gives the run that was planned.
awk '/^hours/ { $2 *= 163 } { print } /^demand/ { demand = demand $0 "\n" }
  END { for (i = 1; i < 163; i++) printf "%s", demand }' "$weekend" > year
"$PROGRAM" year --truck 1 > planned.out
awk '/^Planned/ { for (i = 0; i < $5; i++) print "haul", $3, substr($4, 1, 5), 1 }' \
  planned.out >> year
grep -qx "The tank lasts if you order $(grep -c '^haul' year) loads." planned.out
grep -qx 'The truck is taken to come only on the hour, from 00:00 through 23:00.' planned.out
tail -n 1 planned.out | grep -q '^The plan adds no margin'
"$PROGRAM" year > booked.out
grep -qx 'The tank lasts: all of the demand is met.' booked.out
grep -Ev '^(Haul  |Planned|The tank lasts|The truck|The plan)' planned.out > planned.rest
grep -Ev '^(Haul  |Booked|The tank lasts)' booked.out | diff planned.rest -
