# Axle Weight Answer Key

Rechecks a truck school's loading exercises. For each one, it gives the axle loads, the holes in which
the sliding trailer axles are workable, and any printed answer that needs correcting.

The school's older C module, in legacy/, still checks the limits. Its weight calculation, which put all
cargo mid-trailer, is replaced by lever balances that follow each pallet.

## Running it
Building takes Stet and a C compiler. The program needs the folder main.foreign that's built beside it.

    stet build
    tmp/main examples/workbook.json

That prints three exercises, and this is the second:

    2. Paper in the nose
      In hole 11: over a limit
        steer    11,896 lb  limit 12,000
        drive    35,377 lb  limit 34,000  over by 1,377
        trailer  25,327 lb  limit 34,000
        gross    72,600 lb  limit 80,000
        span        480 in
      Workable holes: 1 to 6
      Recommended: slide the axles forward to hole 6 (steer 11,820, drive 33,998, trailer 26,782)
      Correct drive: printed 28,110, should be 35,377 (it took the cargo to be mid-trailer)
      Correct legal: printed yes, should be no

`--holes` adds the loads in every hole, and `--compare` adds the old calculation's loads. The exit code
is 0 if nothing needs correcting, 1 if something does, 2 if the workbook or the command line can't be
used, and 3 if output was lost.

A hole is *workable* if it meets every supplied limit, and the truck doesn't *tip*: no axle group lifts,
and the trailer doesn't pull up on the fifth wheel. The recommended hole is the workable one nearest the
exercise's own. The *rounding allowance* is 1 lb on each axle group.

## The workbook
It's a JSON file of named `rigs`, named sets of `limits`, and `exercises`. Start from
[examples/workbook.json](examples/workbook.json). Weights are whole pounds, and lengths are whole inches.
A group of axles is measured at its middle, and the *span* runs from the kingpin to the trailer's axles.

| In | Field | Meaning |
|-|-|-|
| a rig's `tractor` | `steer_lb`, `drive_lb` | its axle weights with no trailer |
| | `wheelbase_in` | from the steer axle to the drive axles |
| | `fifth_wheel_in` | how far the fifth wheel is ahead of the drive axles, or negative for behind |
| a rig's `trailer` | `length_in`, `kingpin_in` | its length, and the kingpin's distance from the nose |
| | `body_lb`, `body_center_in` | its empty weight without the slider, and where that's centered, from the nose |
| a trailer's `slider` | `weight_lb` | the weight of the sliding axles |
| | `first_hole_in`, `spacing_in`, `holes` | the span in hole 1 (the front one), the distance between holes, and their number |
| a set of limits | `steer_lb`, `drive_lb`, `trailer_lb`, `gross_lb`, `span_in` | the most that's allowed. One that's left out isn't checked |
| an exercise | `name`, `rig`, `limits`, `hole` | its title, the names of its rig and limits, and the hole that the axles are in |
| | `pallets` | each one's `weight_lb`, and its `center_in` from the nose |
| | `printed` | the answers to recheck, if there are any. Each of those below may be left out |
| `printed` | `steer_lb`, `drive_lb`, `trailer_lb` | right if within the allowance, and on the same side of the limit as the real load |
| | `gross_lb` | right only if exact |
| | `legal` | whether the exercise's own hole is workable |
| | `workable_holes` | a list of them all, in any order |
| | `recommended_hole` | right if it's any workable hole |

## What's proved, and what isn't
Proved, for every rig and cargo that's accepted:
- In every hole, the new axle loads add up to the total weight, in whole pounds.
- Each is less than a pound from the exact lever balance, and working it out can't overflow.
- A printed answer is marked for correction exactly when it isn't right by the table above, going by
  the loads and holes that were worked out.

Nothing is proved about the C code, so **its limit check is checked on every call,** and a wrong answer
would stop the program. Given that, it's proved that:
- A recommended hole passes every supplied limit and doesn't tip, and no workable hole is nearer.
- The holes that are listed are exactly the workable ones, and one is recommended whenever there is one.

Only tested:
- For centered cargo, the old and new loads agree within the allowance. That's tried against the real C
  code, on generated rigs and at the ends of every range.
- Reading the workbook, the wording of the key and its corrections, and the exit codes. The built
  program is also compared with a model in exact fractions, on 1,000 random exercises.
