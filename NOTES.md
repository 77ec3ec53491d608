# Notes

## Open questions about the spec
None.

## Rules that must always hold
1. I'm told of every dry spell and overflow, and its start and end are right to within one second,
   wherever they fall among the readings and the changes in demand.
2. The tank never holds less than nothing, or more than fits in it.
3. Campers go short only while the tank is empty, and then they get just what's flowing in.
4. Water is spilled only while the tank is full, and then just what's left of the refill after the
   demand and the leak.
5. Water in, from the refill and from trucks, less what was delivered, spilled and leaked, matches
   the change in storage. If it doesn't, I get an explanation and no results.
6. A mistake in my file is pointed out, and never guessed around.
7. While the supply's surface is at or above the tank's, every refill rate that's used is on a row
   that I gave, or between two of them.
8. If I give `hours`, a report covers exactly that many hours, each with the demand that I gave for
   it.
9. A plan works: if I book its loads as `haul` lines, the tank lasts. No fewer loads of that size,
   at times when the truck can come, would do.
10. Every liter unloaded is in the balance, and no load overfills the tank.
11. Every liter that leaks away is in `Leaked`, once, and is never counted as delivered or spilled.
12. A file with no leak, or with `leak 0`, gives the report that it did before there were leaks, but
    for what the rules below ask of every report.
13. A report that plans loads, or says that none would do, gives just the truck's hours that it used.
    One that plans loads ends with a warning that the plan adds no margin.
14. No option that I give is silently dropped.
15. A reading has a spell's label from the very moment that the spell starts. It doesn't at the
    moment that the spell ends, unless the run ends there too.

## Other rules that a user would notice
- A dry spell is a time when the tank is empty and the demand is more than the refill. An overflow
  is a time when it's full and the refill is more than the demand and the leak together. So a tank
  that only touches a limit, or sits at one while the flows match, has no spell. Nor has one that
  the leak keeps empty while the refill meets the demand, and a plan orders no load for it.
- With a leak above 0, the totals have `Leaked`, even if the tank was too dry to lose anything.
- A spell that carries on through a change in demand is one spell. One that's still going when the
  run ends is shown as ending there, and says so.
- A spell is reported however short it is. Times are rounded to the nearest second, and a length or
  a loss that rounds to nothing is shown as `<0:00:01` or `<0.1`.
- Demand that isn't met is lost, and isn't drawn later.
- The supply may be below the rim. Water never flows back into it, and its refill then has to be 0
  at a head of 0.
- A table with no row at or below the tank's lowest head is refused even if the level never gets
  that high in the run, and the message gives that head. A table that also stops short of the empty
  tank's head is told of that first.
- `hours` is a whole number, at least 1. If the demand has more or fewer numbers, or none, the file
  is refused with both counts. Demand is never padded, cut or repeated to fit.
- Settings and refill rows may come in any order. A repeated setting or head is refused.
- A haul's time has two digits on each side of the colon, so `7:30` is refused. A haul that's
  outside the run is pointed out only once the rest of the file is right.
- A load that fills the tank just to the rim, or lasts just to the next load or change in demand, is
  a tie like any other, at whatever minute it arrives.
- A haul's day may be written `2.0`, as `hours` may. `--truck` takes no decimal point.
- A booked haul has its row, and the totals have `Hauled in`, even if none of it fits.
- Lines end with LF or CR LF. A comment that has another kind of line break in it, such as a lone
  CR, is refused, since it would hide what an editor shows as the next line.
- `--every` is a whole number of seconds. There's always a reading at the start and at the end. One
  that falls on a change in demand shows the new demand.
- A reading's label goes by a spell's true times, and not its rounded ones. So a spell that starts
  0.3 seconds after a reading is listed at that reading's time, but doesn't label it.
