# watertank

Will the campground's water tank last through a busy weekend? `watertank` simulates a tank under
hourly demand, with a refill that slows as the level rises. It prints the level's history, the start
and end of each dry spell and overflow to the second, and the water that was spilled or undelivered.
If the tank won't last, it can plan the loads to order from a water truck.

    stet build                                  # writes tmp/main
    tmp/main examples/weekend.txt
    tmp/main examples/weekend.txt --every 15m   # readings are hourly by default
    tmp/main examples/weekend.txt --truck 3000  # plans loads of 3000 liters

Part of the first report:

    Time            Level m  Stored L  Refill L/h  Demand L/h
    day 2 17:00:00    0.532    1671.4       452.1      1200.0  |######              |
    day 2 18:00:00    0.297     934.1       473.2      1600.0  |###                 |
    day 2 19:00:00    0.000       0.0       500.0      1500.0  |                    | dry

    Event      Starts          Ends              Lasts  Liters
    Overflow   day 2 04:58:14  day 2 06:00:00  1:01:46   172.1  spilled
    Dry spell  day 2 18:50:20  day 2 22:00:00  3:09:40  1977.1  undelivered
    Dry spell  day 3 09:41:56  day 3 11:00:00  1:18:04   671.0  undelivered

    The tank doesn't last: it first runs dry on day 2 18:50:20.

A reading says `dry` or `overflowing` from the very moment that a spell starts. It doesn't at the
moment that the spell ends, unless the run ends there too.

It exits with 0 after a report, whether or not the tank lasts, 1 if the volume balance fails, 2 for
bad input, and 3 if the report couldn't be written. An option that's given twice is bad input, even
with the same value, so `--truck-hours` can't give two shifts.

## The file
Name a file like this one, or `-` for standard input. Lengths are in meters, and levels are measured
up from the tank's floor.

    diameter 2          # or length and width, for a rectangular tank
    height 1.8          # the level at which it overflows
    start_level 1.5
    supply_level 3      # the supply's water surface; the head is this less the tank's level
    start_hour 12       # the time of day at the start; midnight if it's left out
    refill 1 290        # a head, and the liters an hour that flow in at it
    refill 3 500
    leak 40             # optional; the liters an hour that seep out of the tank
    hours 5             # optional; the demand has to have just this many numbers
    demand 100 250 900  # the liters wanted in each hour, drawn at a steady rate
    demand 1600 700     # further lines add further hours, and the run ends after the last
    haul 1 15:30 3000   # optional; a load that you've booked: its day, time and liters

The refill follows straight lines between the rows, and more head can't give less flow. The rows
have to cover every head that the tank can have: up to `supply_level`, and down to `supply_level`
less `height`, or to 0 if the supply is at or below the rim. For a straight line from your lowest
row down to nothing, add `refill 0 0`.

Give `hours`, and put it above the demand, where it won't be cut off along with it. **Without
`hours`, a list that's cut short or shifted can't be noticed,** and the tank may then be said to
last when it doesn't. For example, `1 600` reads as two hours.

## A leak
`leak 40` says that water seeps out at 40 liters an hour, day and night, and no faster when it's
deep. The levels, the events, the verdict and any plan allow for it. With it, the example runs dry
35 minutes sooner, and never overflows. `leak 0` is the same as no leak. A bad or repeated one is
refused, with its line number.

- The totals add it up as `Leaked`, under `Spilled`. It has no row among the events, and the
  history's Demand is the campers' alone.
- A full tank overflows only while the refill is more than the demand and the leak together, and
  spills what's left after both.
- **While the tank is empty, campers get the refill first,** and only what they leave of it leaks
  away. So nothing leaks during a dry spell, and `Leaked` can be less than the rate times the hours.
  A tank that the leak keeps empty has no dry spell while the refill meets the demand.

## Loads that you've booked
`haul 2 17:30 3000` brings 3000 liters on day 2 at 17:30, by the report's clock. The run starts on
day 1. There may be many, in any order. The time is HH:MM, from 00:00 to 23:59, and the liters are
above 0. A haul may be at the run's start, but not before it, or at or after its end. A bad one is
refused, with its line number.

- A load goes in all at once. What doesn't fit stays on the truck, and isn't spilled.
- Hauls at the same time unload in the file's order.
- A load ends a dry spell, and may start an overflow, but doesn't split one. A tank that empties
  just as a load arrives has no dry spell.
- A reading at that moment shows the tank after unloading. "Stored at the start" is from before it.

If there are loads, a table of them follows the history, in order of unloading. Each booked haul has
a row, and loads planned for one moment share one. Liters is what they bring, and Unloaded is what
fits. The totals add that up as `Hauled in`, and `Flowed in` is the refill alone.

## Planning loads
`--truck 3000` plans loads of 3000 liters, on top of those booked. The size is a whole number from 1
to 999999999. The truck can come on the hour, including the run's start but not its end.
`--truck-hours 8-17` limits that to 08:00 through 17:00 each day, and needs `--truck`. Both hours
are 0 to 23, so `9-9` is once a day, and `22-5` runs past midnight. **Office hours are `8-17`,**
and `8-5` is 08:00 through 05:00 the next day.

With `--truck 3000 --truck-hours 8-17`, the example gives:

    Haul     Arrives         Loads  Liters  Unloaded
    Planned  day 2 17:00:00      1  3000.0    3000.0
    Planned  day 3 10:00:00      1  3000.0    3000.0

    The tank lasts if you order 2 loads.
    The truck is taken to come only on the hour, from 08:00 through 17:00.
    The plan adds no margin: with a late truck or more demand, the tank can run dry.

Each time the truck can come, after any haul booked for that moment, it brings the fewest loads,
perhaps none, that get the tank to its next chance or the run's end with no dry spell. That allows
for the hauls booked in between. The report shows the run with those loads, and its verdict counts
only the planned ones. It then gives the truck's hours, which are `0-23` without `--truck-hours`.

**A plan leaves no margin,** and a report with planned loads ends by saying so. Each load comes at
the last chance, and the tank may be just empty when it does. With a late truck, a short load or a
little more demand, it can run dry. For a margin, plan with more demand than you expect.

If no load is needed, the report is as without `--truck`. So it is if no plan can make the tank
last, but for two more last lines, and the exit code is still 0. They say when the first dry spell
would start if the tank were filled at every chance, and when those chances are. For the example
with `9-9`, they're:

    Even topped up whenever the truck can come, it runs dry on day 2 20:55:41.
    The truck is taken to come only on the hour, at 09:00 each day.

A load at another time, such as half past, may still save the tank. Try it as a `haul` line.

## Limits
- **The supply's level is fixed,** like a spring or a lake. For a supply that gets drawn down, the
  report is too hopeful. With its supply half a meter lower, and `refill 0 0` to cover the lower
  heads, the example runs dry 53 minutes sooner.
- **A tank has upright walls,** and is round or rectangular. A cylinder on its side isn't supported.
- **A point is always a decimal point,** so `1.600` is 1.6 liters, and `hours` can't catch that.
  Write `1600`. A number has up to 9 digits before the point and 12 after it.
- **`hours` only counts the numbers.** It can't notice one that's lost and another that's added, or
  a file that's cut off inside its last number.

## How it works
Between two rows of the table and two changes in demand, the level follows an exponential curve. The
program solves each such stretch by formula, in decimals with 100 places, so there's no time step.
A stretch also ends at each haul. A time such as 20 past has no exact decimal in hours, so in a run
with such a haul, a volume that comes within 1e-80 liters of the floor or the rim counts as a tie.

A plan tries numbers of loads in the same simulator, halving the range each time. Putting each load
off takes the fewest in all, since a fuller tank refills no faster, leaks no slower, and spills
sooner.

For the volume balance, the inflow is measured separately, by reading the refill table at levels
along each stretch. The balance may be off by a milliliter, plus a billionth of the water that has
come in or been delivered. Hauled water counts as water in, and leaked water as water out.

## What's proved, checked and tested
What happens while the tank stays empty or full is proved, and so is adding it all up. **How the
level moves in between is only tested, and that includes how fast a leak lowers it.** The times of
the spells, the liters lost, the verdict and any plan all rest on that.

A run is worked out in *stretches* of an hour or less, each with one demand. A *spell* is a dry
spell or an overflow.

**Proved,** of the site as it was read, for every run that finishes, and but for rounding in the
100th place:
- **The stretches** cover the whole run with no gap or overlap, and each has its own hour's demand.
  The first starts from `start_level`, and each other with the water that the one before it left,
  plus whatever is unloaded at that moment.
- **Every haul** is unloaded once, at its time. It all goes in, or else it leaves the tank just full
  (to do that, it may give up to 1e-80 liters more than it has). None overfills the tank.
- **The tank** never holds less than nothing or more than its capacity.
- **The refill table** keeps the rows that it's given, adds none, and is read along straight lines.
  A stretch that starts empty or full has the table's refill for that level.
- **A stretch is dry** just when it starts empty with more demand than that refill. It then stays
  empty, campers get just the refill, and the rest is undelivered. Otherwise they get all they want.
- **A stretch overflows** just when it starts full with more refill than the demand and the leak
  together. It then stays full and spills just what's left after both. No other stretch spills.
- **The leak is counted** at your rate in every stretch, unless the tank starts it empty and the
  campers leave less of the refill than that. The tank then stays empty, and just what they leave
  is counted.
- **No liter is counted twice** while the tank overflows, or while the demand and the leak keep it
  empty: the liters delivered, spilled and leaked add up to just the refill.
- **The spells** are in order, and every dry or overflowing stretch is in one. A spell is an
  unbroken series of dry stretches, or of overflowing ones, with their times and liters. It's never
  reported in pieces.
- **The totals** of water hauled in, delivered, leaked, spilled and undelivered are those of the
  run's stretches, and the spells' liters add up to the last two. The storage is that at the run's
  start and end. Every liter of demand is either delivered or undelivered.
- **The verdict** starts "The tank lasts" just when no stretch left water undelivered. It always
  does if the refill of an empty tank keeps up with every hour's demand, however large the leak. So
  a tank can "last" while it stands empty.
- **A plan** has only whole loads of the truck's size, on hours of the run when it can come. The
  report is of your site with nothing added but a plan's loads, so "The tank lasts if you order" is
  said only of a run that has them and leaves nothing undelivered.
- **A plan carries the truck's hours** that it was made for, and the report is given that plan.
  That the report then shows those hours is only tested.
- **The search for how many loads to bring** stops at a number whose trial lasts, where that's 0 or
  a trial of one fewer runs dry. Otherwise it gives up. That the trials are right, and that the plan
  uses their answers, is only tested.
- **The report** ends with tables made from those spells and totals, and then that verdict, which
  includes any lines about the truck.
- **A site is accepted** only if it has some demand, starts no higher than the rim, and has a table
  that never gives less flow for more head. At every level from the floor up to the rim or the
  supply's surface, whichever is lower, the head is on one of its rows or between two.
- **If `hours` was read,** the site is accepted only with that many numbers of demand, and has just
  the numbers that were read.
- **The hauls that were read** are accepted only if they're within the run, and the site has just
  those.

**Checked on every run:** the volume balance, after each stretch. It's proved that the report is
printed only after that check has passed, that totals which pass are within the tolerance, and that
the inflow in them is the sum of what was measured. The measuring itself is only tested. Every
lookup in the refill table is checked too: a head of 0 or more that's outside the rows stops the
program.

**Only tested:**
- **How the level moves between the floor and the rim,** and the refill there. So it isn't proved
  that the tank empties or fills when it should, which is what makes the events right to within a
  second, or that none is missed. How long it has water to leak rests on that too. The tests compare
  the simulator with cases worked by hand, with Torricelli's law, with a plain model that takes
  one-second steps, and, for extreme sites and near ties, with the same formulas written separately
  in Python with 250 digits.
- **That a plan works once it's booked, that no fewer loads in all would do,** and that none exists
  when the report says so, with the time that it gives. Small plans are compared with every way to
  book fewer loads, extreme ones are checked by the Python formulas, and a year's plan is booked
  load by load.
- **That a good file gives a report:** that it's accepted, and that its run ends, doesn't panic and
  passes the balance.
- **Reading** the file's lines and numbers, and pointing out their mistakes. Also reading the
  options, refusing a repeated one, and that hauls at the same time keep the file's order.
- **The history's readings, and writing the report as text:** that each spell and haul gets its
  line, that every time is shown to the nearest second, and that the numbers are the right ones,
  including the verdict's time and its number of loads. Also that the `Leaked` row is there just
  when there's a leak, and that the truck's hours and the warning of no margin are there just when
  they should be.
- **A reading's label,** which is compared with a model that rounds nothing, for a steady refill.

Time and memory grow with the run's length times the rows of the refill table. A weekend with 20,000
rows took 2 seconds. A year took under a second with 3 rows, 6 seconds with 300, and 51 seconds and
590 MB with 3,000. A century with 3 rows took about as much as that.

A year's plan for the example's tank took under 2 seconds with `--truck 1`, even with loads needed
every hour, and a century's took 55 seconds. A year with a haul every minute took 19 seconds and
775 MB.
