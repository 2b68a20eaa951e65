# Notes

## Open questions about the spec
- **What is a failed hose?** The spec doesn't say. Here it's one that stays silent while the other
  takes 8 hits in a row (a setting). If both fail at once, it looks like an empty road.
- **Is a car counted if a hose missed one of its axles?** Here it isn't, and its pulses are listed
  as unexplained, because three pulses fit a car in either direction.
- **How many lanes?** One each way is assumed. Of two vehicles that cross side by side in the same
  direction, one may be lost or the two misread.
- **Can the logger send pulses out of order?** It's assumed that it doesn't. Such a pulse is refused.

## Rules that must always hold
1. Every pulse that was accepted is reported exactly once: in one axle, as a bounce, or as
   unexplained. No pulse is made up.
2. All of a vehicle's axles travel in the same direction, which is the one reported.
3. A period when one hose has failed is marked unreliable, even if the failure only shows later.
4. Every vehicle is in the totals once, in the quarter hour when it arrived, and no quarter hour is
   skipped or repeated.
5. A vehicle's class is that of the first row of the team's table that fits it. If none fits, it's
   still counted, with no class.
6. A refused call changes nothing.
