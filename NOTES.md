# Notes

## Open questions about the spec
- **Should a table that starts above the tank's heads be refused?** A table that stops short of the
  head over an empty tank is refused, since a guess there would decide whether the tank runs dry.
  But below its first row the refill is guessed, with no warning, as a straight line to nothing at
  no head, and that can decide it too. Take a 1 m cube with `start_level 0.1`, `supply_level 1.5`
  and only `refill 3 1000`. It's said to last through four hours of 400 liters. If the supply needs
  a meter of head to open a valve (`refill 1 0`), it's dry after 35 minutes. The alternative is to
  require a row at or below the lowest head that the tank can have.
- **Should the file say how many hours it has?** The run ends after the last number of demand, so a
  list that's cut short or shifted can't be told from a whole one. The example is said to last if
  it's cut off after Friday, or if its thousands are written as `1 600`, which is two hours. An empty
  cell in a pasted row moves every later hour up by one. An `hours` setting would catch these, but
  not `1.600`, which is 1.6 liters.
- **Does the supply's own level move?** It's taken as fixed, like a spring or a lake. If it's really
  drawn down, the report is too hopeful: half a meter lower, the example runs dry 53 minutes sooner.
- **Which shapes of tank?** The spec says only "dimensions". A tank here has upright walls, and is
  round or rectangular. A cylinder on its side isn't supported, and a `diameter` with a `length` is
  refused.

## Rules that must always hold
1. I'm told of every dry spell and overflow, and its start and end are right to within one second,
   wherever they fall among the readings and the changes in demand.
2. The tank never holds less than nothing, or more than fits in it.
3. Campers go short only while the tank is empty, and then they get just what's flowing in.
4. Water is spilled only while the tank is full, and then just the surplus is.
5. Water in, less what was delivered and spilled, matches the change in storage. If it doesn't, I
   get an explanation and no results.
6. A mistake in my file is pointed out, and never guessed around.

## Other rules that a user would notice
- A dry spell is a time when the tank is empty and the demand is more than the refill. An overflow
  is a time when it's full and the refill is more than the demand. So a tank that only touches a
  limit, or sits at one while the flows match, has no spell.
- A spell that carries on through a change in demand is one spell. One that's still going when the
  run ends is shown as ending there, and says so.
- A spell is reported however short it is. Times are rounded to the nearest second, and a length or
  a loss that rounds to nothing is shown as `<0:00:01` or `<0.1`.
- Demand that isn't met is lost, and isn't drawn later.
- The supply may be below the rim. Water never flows back into it, and its refill then has to be 0
  at a head of 0.
- Settings and refill rows may come in any order. A repeated setting or head is refused.
- Lines end with LF or CR LF. A comment that has another kind of line break in it, such as a lone
  CR, is refused, since it would hide what an editor shows as the next line.
- `--every` is a whole number of seconds. There's always a reading at the start and at the end. One
  that falls on a change in demand shows the new demand.
