# Notes

## Open questions about the spec
- **Which shapes of tank?** The spec says only "dimensions". A tank here has upright walls, and is
  round or rectangular. A cylinder on its side isn't supported.
- **Does the supply's own level move?** It's taken as fixed, like a spring or a lake.
- **What if the refill table doesn't cover every head?** Below its first row, the refill falls in a
  straight line to nothing at no head. A table that stops short of the head over an empty tank is
  refused, since a guess there would decide whether the tank runs dry.

## Rules that must always hold
1. I'm told of every dry spell and overflow, and its start and end are right to within one second,
   wherever they fall among the readings and the changes in demand.
2. The tank never holds less than nothing, or more than fits in it.
3. Campers go short only while the tank is empty, and then they get just what's flowing in.
4. Water is spilled only while the tank is full, and then just the surplus is.
5. Water in, less what was delivered and spilled, matches the change in storage. If it doesn't, I
   get an explanation and no results.
6. A mistake in my file is pointed out, and never guessed around.
