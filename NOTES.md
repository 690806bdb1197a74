# Notes

## Rules that must always hold
1. The axle loads add up to the total weight, in whole pounds.
2. Each axle load is what the lever balances give for the pallets where they stand, to within a pound.
3. A recommended hole passes every limit that I supplied, and never tips the trailer or lifts an axle.
4. Every hole that works is listed, so I'm told that none works only when that's so.
5. For cargo centered in the trailer, the old and new loads agree within the rounding allowance.
6. A wrong printed answer, including a reload, is always corrected. A right one never is, and a load
   that equals the key's is always right.
7. Once I make the key's corrections, an exercise's three printed axle loads add up to the truck's
   total weight, and a second run finds nothing to correct.
8. Every limit that's written in the workbook is either checked or refused.
9. If I make the key's reload, the pallets fit, and its hole is workable with just the loads shown.
10. Neither the key nor a printed answer that stands tells me to take a pallet off when a move or swap
    would do. I'm never told that one change isn't enough when it is.
11. Every weight on the scale's line is a multiple of 20 lb, and less than 20 lb from the key's own. Its
    three axle weights add up to its gross, even where that sends a half down.
12. The scale's line names exactly those weights that it puts on the other side of a limit from the key.
13. `--scale` changes no other line of the key, and never the exit code.
14. Help that can't be written gives the same exit code as a key that can't.

## Other rules
- The load on the kingpin and the load on the steer axle are rounded to the nearest pound, with a half
  going up. The drive and trailer axles take what's left.
- Cargo is centered when its center of weight is halfway along the trailer, however the pallets are
  spread.
- A negative load is shown as it is. It's the weight that it would take to hold that group down.
- A pallet with no length has no size, so it may overlap others. One that has a length and is wholly
  behind the trailer is said to overhang.
- If several pallets don't fit, the message names just the first that overhangs, or else the first
  that overlaps an earlier one, and that one. If only some have lengths, it names the first with a
  length and the first without.
- The pallet that's taken off may be the only one.
- The last hole and the body's center have to be on the trailer, and the fifth wheel within a
  wheelbase of the drive axles.
- A length is at most 10,000 inches, and a weight at most a billion pounds. The spec gives no such
  limits, but they keep the arithmetic exact.
- A printed hole 0, or a printed fraction of a pound, is a mistake in the workbook. A printed hole that
  the slider doesn't have, such as 99, is corrected.
- If no hole works and the truck is over its gross limit, the advice is to take weight off, though
  that alone may not be enough.
- A correction blames the mid-trailer assumption when the printed load is within the allowance of the
  old load, and the new load isn't. One that's made only so that the loads add up never does.
