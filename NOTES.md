# Notes

## Open questions
- **The spec speaks of a stated rounding allowance, and states none.** It's 1 lb on each axle group
  here, which is the most that rounding alone can put between the old loads and the new.
- **Does a printed load that's 1 lb off need correcting?** Here it doesn't, even if the three printed
  loads then miss the total by a pound or so. It does if that pound puts it on the wrong side of its
  limit.
- **Which workable hole should be recommended?** Here it's the one that takes the least sliding from
  the exercise's own hole, and not the one with the most weight to spare.

## Rules that must always hold
1. The axle loads add up to the total weight, in whole pounds.
2. Each axle load is what the lever balances give for the pallets where they stand, to within a pound.
3. A recommended hole passes every limit that I supplied, and never tips the trailer or lifts an axle.
4. Every hole that works is listed, so I'm told that none works only when that's so.
5. For cargo centered in the trailer, the old and new loads agree within the rounding allowance.
6. A wrong printed answer is always corrected, and a right one never is.
