# Notes

## Rules that must always hold
1. I'm told of every dry spell and overflow, and its start and end are right to within one second,
   wherever they fall among the readings and the changes in demand.
2. The tank never holds less than nothing, or more than fits in it, even as a load goes in.
3. Campers go short only while the tank is empty, and then they get just what's flowing in.
4. Water is spilled only while the tank is full, and then just what's left of the refill after the
   demand and the leak.
5. Every liter is counted once, in its own total: what flowed in or was unloaded, less what was
   delivered, spilled or leaked, matches the change in storage. If it doesn't, I get an explanation
   and no results.
6. A mistake in my file is pointed out, and never guessed around. No option is silently dropped.
7. While the supply's surface is at or above the tank's, every refill rate that's used is on a row
   that I gave, or between two of them.
8. If I give `hours`, a report covers exactly that many hours, each with the demand that I gave for
   it. Demand is never padded, cut or repeated to fit.
9. A plan works: if I book its loads as `haul` lines, the tank lasts. No fewer loads of that size,
   at times when the truck can come, would do.
10. A report that plans loads, or says that none would do, gives just the truck's hours that it
    used. One that plans loads ends with a warning that the plan adds no margin.
11. A reading has a spell's label from the very moment that the spell starts. It doesn't at the
    moment that the spell ends, unless the run ends there too.

## Other rules that a user would notice
SPEC.md and README.md give the rest.

### Spells
- A dry spell is a time when the tank is empty and the demand is more than the refill. A plan orders
  no load for a tank that the leak keeps empty while the refill meets the demand.
- A tank that only touches the floor or the rim, or sits there while the flows match, has no spell.
  So it is with a load that just fills the tank, or lasts just to the next load or change in demand,
  at whatever minute it arrives.
- A spell that carries on through a change in demand is one spell. One that's still going when the
  run ends is shown as ending there, and says so.
- A spell is reported however short it is. Times are rounded to the nearest second, and a length or
  a loss that rounds to nothing is shown as `<0:00:01` or `<0.1`.
- Demand that isn't met is lost, and isn't drawn later.

### The file and the options
- Settings and refill rows may come in any order. A repeated setting or head is refused.
- If the supply is below the rim, water never flows back into it, and its refill has to be 0 at a
  head of 0.
- A table with no row at or below the tank's lowest head is refused even if the level never gets
  that high in the run, and the message gives that head. A table that also stops short of the empty
  tank's head is told of that first.
- `hours` and a haul's day are whole numbers, at least 1, and may be written as `2.0`. `--truck`
  takes no decimal point, and `--every` is a whole number of seconds.
- A file whose demand doesn't match `hours` is refused with both counts, even if it has no demand.
- A haul's time has two digits on each side of the colon, so `7:30` is refused. A haul that's
  outside the run is pointed out only once the rest of the file is right.
- Lines end with LF or CR LF. A comment that has another kind of line break in it, such as a lone
  CR, is refused, since it would hide what an editor shows as the next line.

### Readings and totals
- There's always a reading at the start and at the end. One that falls on a change in demand shows
  the new demand.
- A reading's label goes by a spell's true times, and not its rounded ones. So a spell that starts
  0.3 seconds after a reading is listed at that reading's time, but doesn't label it.
- With a leak above 0, the totals have `Leaked`, even if the tank was too dry to lose anything.
- A booked haul has its row, and the totals have `Hauled in`, even if none of it fits.
