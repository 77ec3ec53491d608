# watertank

Will the campground's water tank last through a busy weekend? `watertank` simulates a tank under
hourly demand, with a refill that slows as the level rises. It prints the level's history, the start
and end of each dry spell and overflow to the second, and the water that was spilled or undelivered.
If the tank won't last, it can plan the loads to order from a water truck.

## Running it
Describe your tank, its supply and the demand in a text file, as examples/weekend.txt does. With the
Stet toolchain installed, build the program in this folder, and give it the file:

    stet build
    tmp/main examples/weekend.txt

The report has a reading for each hour, then each *spell*, which is a dry spell or an overflow, then
the totals, and last the verdict. Here is part of it:

    Time            Level m  Stored L  Refill L/h  Demand L/h
    day 2 17:00:00    0.532    1671.4       452.1      1200.0  |######              |
    day 2 18:00:00    0.297     934.1       473.2      1600.0  |###                 |
    day 2 19:00:00    0.000       0.0       500.0      1500.0  |                    | dry

    Event      Starts          Ends              Lasts  Liters
    Overflow   day 2 04:58:14  day 2 06:00:00  1:01:46   172.1  spilled
    Dry spell  day 2 18:50:20  day 2 22:00:00  3:09:40  1977.1  undelivered
    Dry spell  day 3 09:41:56  day 3 11:00:00  1:18:04   671.0  undelivered

    The tank doesn't last: it first runs dry on day 2 18:50:20.

To take a reading every 15 minutes, or to plan loads of 3000 liters, add an option:

    tmp/main examples/weekend.txt --every 15m
    tmp/main examples/weekend.txt --truck 3000

A reading says `dry` or `overflowing` from the very moment that a spell starts. It doesn't at the
moment that the spell ends, unless the run ends there too.

The program exits with 0 after a report, whether or not the tank lasts, 1 if the volume balance
fails, 2 for bad input, and 3 if the report couldn't be written. An option that's given twice is bad
input, even with the same value, so `--truck-hours` can't give two shifts.

## The file
Name a file like this one, or `-` for standard input. Lengths are in meters, and levels are measured
up from the tank's floor.

    diameter 2          # or length and width, for a rectangular tank
    height 1.8          # the level at which it overflows
    start_level 1.5
    supply_level 3      # the supply's water surface; the head is this less the tank's level
    start_hour 12       # the time of day at the start; midnight if it's left out
    refill 1 290        # a head, and the liters an hour that flow in at it
    refill 3 500
    leak 40             # optional; the liters an hour that seep out of the tank
    hours 5             # optional; the demand has to have just this many numbers
    demand 100 250 900  # the liters wanted in each hour, drawn at a steady rate
    demand 1600 700     # further lines add further hours, and the run ends after the last
    haul 1 15:30 3000   # optional; a load that you've booked: its day, time and liters

The refill follows straight lines between the rows, and more head can't give less flow. The rows
have to cover every head that the tank can have: up to `supply_level`, and down to `supply_level`
less `height`, or to 0 if the supply is at or below the rim. For a straight line from your lowest
row down to nothing, add `refill 0 0`.

Give `hours`, and put it above the demand, where it won't be cut off along with it. **Without
`hours`, a list that's cut short or shifted can't be noticed,** and the tank may then be said to
last when it doesn't. For example, `1 600` reads as two hours.

## A leak
`leak 40` says that water seeps out at 40 liters an hour, day and night, and no faster when it's
deep. The levels, the events, the verdict and any plan allow for it. With it, the example runs dry
35 minutes sooner, and never overflows. `leak 0` is the same as no leak. A bad or repeated one is
refused, with its line number.

- The totals add it up as `Leaked`, under `Spilled`. It has no row among the events, and the
  history's Demand is the campers' alone.
- A full tank overflows only while the refill is more than the demand and the leak together, and
  spills what's left after both.
- **While the tank is empty, campers get the refill first,** and only what they leave of it leaks
  away. So nothing leaks during a dry spell, and `Leaked` can be less than the rate times the hours.
  A tank that the leak keeps empty has no dry spell while the refill meets the demand.

## Loads that you've booked
`haul 2 17:30 3000` brings 3000 liters on day 2 at 17:30, by the report's clock. The run starts on
day 1. There may be many, in any order. The time is HH:MM, from 00:00 to 23:59, and the liters are
above 0. A haul may be at the run's start, but not before it, or at or after its end. A bad one is
refused, with its line number.

- A load goes in all at once. What doesn't fit stays on the truck, and isn't spilled.
- Hauls at the same time unload in the file's order.
- A load ends a dry spell, and may start an overflow, but doesn't split one. A tank that empties
  just as a load arrives has no dry spell.
- A reading at that moment shows the tank after unloading. "Stored at the start" is from before it.

If there are loads, a table of them follows the history, in order of unloading. Each booked haul has
a row, and loads planned for one moment share one. Liters is what they bring, and Unloaded is what
fits. The totals add that up as `Hauled in`, and `Flowed in` is the refill alone.

## Planning loads
`--truck 3000` plans loads of 3000 liters, on top of those booked. The size is a whole number from 1
to 999999999. The truck can come on the hour, including the run's start but not its end.
`--truck-hours 8-17` limits that to 08:00 through 17:00 each day, and needs `--truck`. Both hours
are 0 to 23, so `9-9` is once a day, and `22-5` runs past midnight. **Office hours are `8-17`,**
and `8-5` is 08:00 through 05:00 the next day.

With `--truck 3000 --truck-hours 8-17`, the example gives:

    Haul     Arrives         Loads  Liters  Unloaded
    Planned  day 2 17:00:00      1  3000.0    3000.0
    Planned  day 3 10:00:00      1  3000.0    3000.0

    The tank lasts if you order 2 loads.
    The truck is taken to come only on the hour, from 08:00 through 17:00.
    The plan adds no margin: with a late truck or more demand, the tank can run dry.

Each time the truck can come, after any haul booked for that moment, it brings the fewest loads,
perhaps none, that get the tank to its next chance or the run's end with no dry spell. That allows
for the hauls booked in between. The report shows the run with those loads, and its verdict counts
only the planned ones. It then gives the truck's hours, which are `0-23` without `--truck-hours`.

**A plan leaves no margin,** and a report with planned loads ends by saying so. Each load comes at
the last chance, and the tank may be just empty when it does. With a late truck, a short load or a
little more demand, it can run dry. For a margin, plan with more demand than you expect.

If no load is needed, the report is as without `--truck`. So it is if no plan can make the tank
last, but for two more last lines, and the exit code is still 0. They say when the first dry spell
would start if the tank were filled at every chance, and when those chances are. For the example
with `9-9`, they're:

    Even topped up whenever the truck can come, it runs dry on day 2 20:55:41.
    The truck is taken to come only on the hour, at 09:00 each day.

A load at another time, such as half past, may still save the tank. Try it as a `haul` line.

## Limits
- **The supply's level is fixed,** like a spring or a lake. For a supply that gets drawn down, the
  report is too hopeful. With its supply half a meter lower, and `refill 0 0` to cover the lower
  heads, the example runs dry 53 minutes sooner.
- **A tank has upright walls,** and is round or rectangular. A cylinder on its side isn't supported.
- **A point is always a decimal point,** so `1.600` is 1.6 liters, and `hours` can't catch that.
  Write `1600`. A number has up to 9 digits before the point and 12 after it.
- **`hours` only counts the numbers.** It can't notice one that's lost and another that's added, or
  a file that's cut off inside its last number.
- **A `leak` line belongs above the demand.** At the end of a file it can be cut off unnoticed, even
  with `hours`, and the tank may then be said to last when it doesn't.
- **The report's clock never changes for daylight saving.** After the clocks go back, a load that's
  ordered for its printed time comes an hour late.

## What's proved and what's only tested
**How the level moves between the floor and the rim is only tested, and so is the promise that times
are right to within one second.** That includes how fast a leak lowers it. The spells, the liters
lost, the verdict and any plan all rest on that. The tests compare it with cases worked by hand, a
model that takes one-second steps, and formulas written separately with 250 digits.

These are **proved,** of your file as it was read, for every run that finishes, and but for rounding
that's far too small to show:
- The tank never holds less than nothing or more than fits. Each haul is unloaded once, at its time,
  as far as it fits.
- Campers go short only while the tank is empty, and then they get just the refill. Only a full tank
  spills, and it spills just what's left after the demand and the leak.
- Every hour is simulated with its own demand, and each liter of it is delivered or undelivered.
  Every shortfall or spill that the simulation finds is in one spell, and in the totals.
- The verdict is "The tank lasts" just when the simulation left nothing undelivered. So a tank can
  "last" while it stands empty.
- A plan has only whole loads, at hours when the truck can come. The run that's reported has just
  those loads added.

The volume balance is **checked on every run,** and it's proved that no report is printed unless it
passes. Measuring the inflow for it is only tested.

These too are **only tested:**
- A plan works once it's booked, no fewer loads would do, and none exists when the report says so.
- Your file and options are read correctly, mistakes are pointed out, and a good file gives a
  report.
- The report shows the right readings, labels, times, numbers, truck's hours and warnings.

## Time and memory
Time and memory grow with the run's length times the rows of the refill table. A weekend with 20,000
rows took 2 seconds. A year took under a second with 3 rows, 6 seconds with 300, and 51 seconds and
590 MB with 3,000. A century with 3 rows took about as much as that.

A year's plan for the example's tank took under 2 seconds with `--truck 1`, even with loads needed
every hour, and a century's took 55 seconds. A year with a haul every minute took 19 seconds and
775 MB.

## How it works
Between two rows of the table and two changes in demand, the level follows an exponential curve. The
program calls each such piece of the run a *leg*, and solves it by formula, in decimals with 100
places, so there's no time step. A leg also ends at each haul. A time such as 20 past has no exact
decimal in hours, so in a run with such a haul, a volume that comes within 1e-80 liters of the floor
or the rim counts as a tie.

A plan tries numbers of loads in the same simulator, halving the range each time. Putting each load
off takes the fewest in all, since a fuller tank refills no faster, leaks no slower, and spills
sooner.

The volume balance is checked after each leg. Its inflow is measured separately, by reading the
refill table at levels along the leg. The balance may be off by a milliliter, plus a billionth of
the water that has come in or been delivered. Hauled water counts as water in, and leaked water as
water out.

## Working on the code
NOTES.md has the rules that a change has to keep. Check one with `stet prove --thorough`, and then
`stet test --thorough --scripts`. `stet prove --list-claims` lists all that's proved.

| Job | Modules in src/ |
|-|-|
| The command, its options and its help | main |
| A site, and reading it from its file | site, refill, site_file |
| One leg, finding the next, and a whole run | leg, tank, simulation |
| The volume balance | balance |
| The loads to order | plan |
| Writing the report | history, report, display |
| Decimals with 100 places | real |

A module's tests are beside it, and the sample tanks that they share are in src/samples.tests.
src/main.tests and src/command/ test the whole command, and the scripts in test/ run the built
program. The models in src/model.tests and test/extremes.py must share no code with the simulator.
