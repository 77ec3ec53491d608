# Reviews

## 2027-01-06, of 7037202 (after the leak)
**No bug was found.**

### What was tried, on the built program
- 8,000 small sites with a flat refill, leaks, hauls and many exact ties, against a new model in
  exact fractions. Spells, readings, `Leaked` and "Even topped up" times all matched. All 1,632
  plans lasted once booked, and for the 1,518 of up to 7 loads, every way to book one fewer ran dry.
- 1,500 round tanks with sloped tables, leaks and hauls, some with the supply below the rim, against
  a new model that takes one-second steps. Every spell matched to within 0.6 seconds.
- About 90 odd lines and options: signs, separators, other scripts' digits, repeats, the edges of a
  haul's time, and the truck's hours. Also CR LF, a lone CR, a byte order mark, UTF-16, an empty
  file, the same file twice, a link, a pipe, its own report as input, and a full disk.
- The largest and smallest tanks and leaks, a year's plan with 300 refill rows (28 seconds), a
  weekend's with 20,000 (3 seconds), and README.md's examples.

### For the owner to decide
Each of these does what README.md or NOTES.md says, but could leave campers without water. The
inputs add to this 1,000-liter tank, which refills at 100 liters an hour:

    length 1
    width 1
    height 1
    supply_level 2
    refill 0 100
    refill 2 100

1. **A tank that the leak keeps empty is said to last.** This is the open question in NOTES.md. With
   `start_level 0.02`, `leak 40` and `demand 100 100 100 100`, it's empty from 00:30 on. The report
   says "The tank lasts: all of the demand is met" and `Leaked 20.0`, and `--truck 100` orders
   nothing. If the crack takes its water first, campers are 140 liters short. Which is it? And
   should the verdict say when a tank lasts only by standing empty?
2. **A file that's cut short can lose its leak unnoticed, even with `hours`.** With
   `start_level 0.1`, `hours 2`, `demand 140 140` and then `leak 40`, it runs dry at 01:15. Without
   that last line, it lasts, and the only sign is that there's no `Leaked` row. README.md says to
   put `hours` above the demand. Should it say so of `leak` too?
3. **A number that's misread can turn the verdict.** With `start_level 0.6` and `demand 1600`, it
   runs dry at 00:24. It lasts with `demand 1.600`, or with `demand 1 600` and no `hours`. A last
   number that's cut to `16` passes too. The point now matters for the leak as well: `leak 1.200`
   is 1.2 liters an hour. Should a number such as `1.200` be queried, or `hours` be required?
4. **A haul that's pasted twice counts twice.** With `start_level 0`, `demand 700` and two lines of
   `haul 1 00:00 300`, it lasts. Both have rows in the report, and two trucks may really come.
5. **A plan has no margin, and the report doesn't say so,** though the help and README.md do. With
   `start_level 0`, `demand 600` and `--truck 500`, it "lasts if you order 1 load". If that load is
   a minute late, there's a dry spell.
6. **The supply's level is taken as fixed.** Half a meter lower, the example runs dry 53 minutes
   sooner.

## 2027-01-06, of 8ff8553 (a second look, where the first didn't)
**No bug was found.**

### What was tried, on the built program
- 6,000 sites with mixed flat and steep tables, like a float valve's, against a new 60-digit model.
  They had leaks, hauls, any `start_hour`, supplies from the floor to above the rim, and readings
  from 7 minutes to 7 hours apart. The numbers in every reading, spell, haul and total matched.
- Their plans, against a search that may bring any load early. All 1,218 had the fewest loads and
  lasted once booked. All 3,281 "Even topped up" answers were right, and so were their times.
- The 2,407 of those with no leak, against a build from before the leak (f8a93cf): as they were,
  with `leak 0.0`, and with one line spoiled. Reports, messages and exit codes were the same.
- A year's plan among 75,000 booked hauls (9 seconds), a year read every minute (5), a year against
  a valve that shuts within 1e-12 meters (28), and the order of 50,000 hauls at five shared times.
- 25 spellings of `--every`, repeated options, odd file names, a folder, closed input and output,
  pipes that stall for 35 seconds, control characters, and a report appended to its own input.

### For the owner to decide
These follow the six above, which are still open. They use the same tank, unless they name another.

7. **`--truck-hours 8-5` is 08:00 through 05:00 the next day,** though it's how many would write
   office hours. With `start_level 1`, `start_hour 17`, `demand 600 600 600` and `--truck 500`, it
   "lasts if you order 1 load", at 19:00. With `8-17`, no plan saves it. Should the report say which
   hours it used?
8. **A second `--truck-hours` silently replaces the first,** as does a second `--truck`. For the
   example with `leak 40` and `--truck 3000`, `--truck-hours 8-11 --truck-hours 14-17` ends "Even
   topped up whenever the truck can come, it runs dry". Yet loads on day 2 at 17:00 and day 3 at
   09:00 would do. Should a repeated option be refused, as a repeated setting is?
9. **"Whenever the truck can come" means only on the hour,** which the help says and the report
   doesn't. With `start_level 1`, `demand 1600` and `--truck 500`, it runs dry "even topped up", but
   with `haul 1 00:30 500` it lasts.
10. **The report's clock never changes for daylight saving,** and nothing says so. After the clocks
    go back, a load that's ordered for its printed time is an hour late. With `start_level 1`,
    `demand 350 350 350 350 600 100` and `--truck 500`, the load is planned for 04:00. If it comes
    an hour later, campers are 500 liters short.

One blemish does no harm: after a haul at a time such as 10 past, a reading at the very moment that
a spell starts may lack its label. With `start_level 0`, `demand 160 40`, `haul 1 00:10 1000` and
`--every 10m`, the overflow rightly starts at 01:50:00, but that reading doesn't say `overflowing`.
