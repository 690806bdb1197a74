# Axle Weight Answer Key

Rechecks a truck school's loading exercises. For each one, it gives the axle loads, the holes in which
the sliding trailer axles are workable, how to reload if none is, and any printed answer that needs
correcting.

The school's older C module, in legacy/, still checks the limits. Its weight calculation, which put all
cargo mid-trailer, is replaced by lever balances that follow each pallet.

## Running it
Building takes Stet and a C compiler. The program needs the folder main.foreign that's built beside it.

    stet build
    tmp/main examples/workbook.json

That prints three exercises, and this is the second:

    2. Paper in the nose
      In hole 11: over a limit
        steer    11,896 lb  limit 12,000
        drive    35,377 lb  limit 34,000  over by 1,377
        trailer  25,327 lb  limit 34,000
        gross    72,600 lb  limit 80,000
        span        480 in
      Workable holes: 1 to 6
      Recommended: slide the axles forward to hole 6 (steer 11,820, drive 33,998, trailer 26,782)
      Correct drive: printed 28,110, should be 35,377 (it took the cargo to be mid-trailer)
      Correct legal: printed yes, should be no

`--holes` adds the loads in every hole, `--compare` adds the old calculation's loads, and `--scale` adds
the weights as a truck scale prints them. The exit code is 0 if nothing needs correcting, 1 if something
does, 2 if the workbook or the command line can't be used, 3 if output was lost, whether the key or the
help, and 101 if the C module gave a wrong answer.

A hole is *workable* if it meets every supplied limit, and the truck doesn't *tip*: no axle group lifts,
and the trailer doesn't pull up on the fifth wheel. Limits are compared with the whole-pound loads that
the key shows, so an exact load that's over by less than a pound can pass. The recommended hole is the
workable one nearest the exercise's own. The *rounding allowance* is 1 lb on each axle group.

## The workbook
It's a JSON file of named `rigs`, named sets of `limits`, and `exercises`. Start from
[examples/workbook.json](examples/workbook.json). Weights are whole pounds, and lengths are whole inches.
A group of axles is measured at its middle, and the *span* runs from the kingpin to the trailer's axles.

| In | Field | Meaning |
|-|-|-|
| a rig's `tractor` | `steer_lb`, `drive_lb` | its axle weights with no trailer |
| | `wheelbase_in` | from the steer axle to the drive axles |
| | `fifth_wheel_in` | how far the fifth wheel is ahead of the drive axles, or negative for behind |
| a rig's `trailer` | `length_in`, `kingpin_in` | its length, and the kingpin's distance from the nose |
| | `body_lb`, `body_center_in` | its empty weight without the slider, and where that's centered, from the nose |
| a trailer's `slider` | `weight_lb` | the weight of the sliding axles |
| | `first_hole_in`, `spacing_in`, `holes` | the span in hole 1 (the front one), the distance between holes, and their number |
| a set of limits | `steer_lb`, `drive_lb`, `trailer_lb`, `gross_lb`, `span_in` | the most that's allowed. One that's left out isn't checked. A `null` is refused, even in a set that no exercise uses |
| an exercise | `name`, `rig`, `limits`, `hole` | its title, the names of its rig and limits, and the hole that the axles are in |
| | `pallets` | each one's `weight_lb`, its `center_in` from the nose, and perhaps its `length_in`, from 1 to 10,000 and never `null`. Give lengths to all of an exercise's pallets, or to none |
| | `printed` | the answers to recheck, if there are any. Each of those below may be left out, but only the last two may be `null` |
| `printed` | `steer_lb`, `drive_lb`, `trailer_lb` | right if within the allowance, and on the same side of the limit as the real load. If all three are printed, they also have to add up, as below |
| | `gross_lb` | right only if exact |
| | `legal` | whether the exercise's own hole is workable |
| | `workable_holes` | a list of them all, in any order, or `[]` for none |
| | `recommended_hole` | right if it's any workable hole. `null` means "none", which is right if no hole works |
| | `reload` | see "Reloading", below |

A mistake in an exercise is reported with its number, counting from 1, and its name, which may be shared:

    exercise 2 (Coils): pallet 1 is behind the trailer

One that's found while the JSON is decoded gets its line and path instead, and there `exercises[0]` is
the first.

When all three axle loads are printed, each is first judged by itself. If the three, with those
corrections made, add up to the truck's real total, the others stand. If not, each of the others that
differs at all from the key's load is corrected too, whatever gross was printed, and even for centered
cargo:

    Correct drive: printed 27,756, should be 27,757 (so that the loads add up)

## Reloading
A pallet that has a length fills the trailer's width, for half that length on each side of its center.
So **enter two pallets abreast as one,** with their combined weight. Pallets *fit* if none overlaps
another or overhangs an end of the trailer. Touching is fine. Pallets that don't fit are a mistake in the
workbook. They're numbered from 1, as listed.

When an exercise has lengths and no workable hole, the key gives one change after which the pallets fit
and a hole is workable. It's the first of these kinds that can do it:
1. **Move** one pallet's center to any whole inch, even past other pallets. The shortest move wins, then
   the lowest number, then the place toward the front.
2. **Swap** the centers of two pallets. The closest pair wins, then the lowest numbers.
3. **Take off** one pallet. The lightest wins, then the lowest number.

The line has the hole that would be recommended for the changed load, and the loads in it. The rest of
the key is about the load as written. The example's third exercise gets:

    Reload: move pallet 2 to 453 in and use hole 7 (steer 11,236, drive 23,397, trailer 33,967)

If no change works, it says `Reload: none, as one change isn't enough`.

An exercise with lengths may have a printed `reload`, in one of these forms:

    {"move": 2, "to_in": 453, "hole": 7}
    {"swap": [4, 1], "hole": 7}
    {"take_off": 3, "hole": 7}
    null

A change is right if no hole works without it, the pallets fit after it, and its own hole is then
workable. It needn't be the key's. But a take-off is right only if no move or swap would do, though it
needn't be of the lightest pallet. `null` means "none", which is right if a hole already works or no
change does. A pallet, place or hole that the truck doesn't have is corrected, and so is a swap of a
pallet with itself. Any other form, a pallet or hole 0, a negative place or a number over 10,000 is a
mistake in the workbook. So is any `reload`, even `null`, in an exercise with no lengths or no pallets.

## On the scale
A truck scale reads in steps of 20 lb. `--scale` gives each exercise one more line, for its own hole and
the load as written. It follows "Recommended" and any "Reload" line. The example's second exercise gets:

    On the scale: steer 11,900, drive 35,380, trailer 25,320, gross 72,600

The gross is the truck's weight to the nearest 20 lb. Each axle group's weight is the step nearest the
key's load, and a half goes to the higher step, even for a negative load. But if the three then don't add
up to that gross, the group that's nearest halfway takes the step on its other side, so a half can go down.

Limits, holes, reloads and printed answers are still judged in whole pounds. So a drive load of 34,004 is
over a limit of 34,000, whatever the scale shows. The line names each weight that's over its limit on the
scale but not in whole pounds, or the other way around, in the order steer, drive, trailer, gross. A weight
right at its limit passes, and one with no limit is never named. A drive load of 34,013 can get:

    On the scale: steer 11,820, drive 34,000, trailer 26,880, gross 72,700 (on the wrong side of the limit: drive)

## Good to know
- "Workable" and "legal" mean only the limits that you supplied, and that the truck doesn't tip. There's no
  least weight on the fifth wheel.
- Nothing checks that a moved pallet can get past the others.
- The old loads from `--compare` can miss the gross by a pound.
- A reload on a slider with thousands of holes can take over a minute.

## What's proved, and what isn't
The proofs start once the workbook's JSON is decoded. They cover the answers that are worked out, and the
text of the "Reload", "On the scale" and "Correct" lines. **How the other lines show those answers is only
tested,** and that includes the table of loads, "Workable holes" and "Recommended".

**Proved,** for every workbook:
- Each exercise is worked from the rig, limits, hole, pallets and printed answers that the workbook
  gives it.
- A decoded workbook is refused, with no key and exit code 2, exactly when one of its exercises:
  - names a rig, limits or a hole that isn't there
  - has a pallet behind the trailer, or over a billion pounds of cargo
  - has lengths on only some pallets, or has lengths and pallets that don't fit
  - has a printed reload and no lengths
- The message for such a workbook begins with the number and name of an exercise that has one of those
  mistakes. How it's then printed is only tested.
- In every hole, the new axle loads add up to the total weight, in whole pounds.
- Each load is less than a pound from the exact lever balance, and is rounded by the rule in NOTES.md.
  Working it out can't overflow.

**Checked on every call.** Nothing is proved about the C code, so each of its answers is checked. A wrong
one would stop the program with exit code 101, perhaps partway through the key.
- Its limit check has to give exactly the amount by which each limit is exceeded.
- Each old load has to be less than a pound from the exact balance for cargo in mid-trailer.

**Proved, given those checks:**
- For cargo whose weight is centered in the trailer, the old and new loads are at most 1 lb apart on
  each axle group, and no correction blames the mid-trailer assumption.
- Holes
  - Every workable hole is found, and no other. If there are any, one is recommended.
  - The recommended hole passes every supplied limit and doesn't tip, going by its loads in whole pounds.
    No workable hole is nearer, and the front one wins a tie.
- Reloads
  - Once the key's reload is made, the pallets fit, and its hole is workable with the loads shown. That
    hole is the nearest workable one, and the front one wins a tie.
  - The key's change is the first that works, in the order under "Reloading". So a pallet is never taken
    off when a move or swap would do. The key says that one change isn't enough only when that's so.
  - The "Reload" line appears exactly when an exercise has lengths and no workable hole, with the words
    given under "Reloading".
- The scale
  - Every weight on its line is a multiple of 20 lb, and less than 20 lb from the key's own.
  - Its gross is the truck's weight to the nearest 20 lb, and its three axle weights add up to that.
  - Each axle weight is the step nearest its load, if those steps add up. If not, the line has the
    closest three that do, and a tie gives the higher step to the group toward the front.
  - The line names exactly those weights that it puts on the other side of a limit from the key. So if it
    names none, its weights pass the limits just when the key's do.
  - `--scale` adds that line for the exercise's own hole, with the words and place given under "On the
    scale". It doesn't change the answers, the corrections or the exit code, unless output is lost. That
    it leaves `--holes` and `--compare` alone is only tested.
- Corrections
  - A printed answer, including a reload, is corrected exactly when it isn't right by the rules above.
    A printed load that equals the key's is never corrected. No printed reload that stands takes a pallet
    off when a move or swap would do.
  - Once you make the corrections, three printed axle loads add up to the truck's total weight, and a
    second run finds nothing to correct.
  - Each wrong answer gets one line at the end of its exercise, with what was printed and what's right.
    How that line writes out a list of holes is only tested.
  - The line says "so that the loads add up" exactly when the load would be right by itself. It blames
    the mid-trailer assumption by the rule in NOTES.md.
- The whole key
  - Unless output is lost, every exercise is printed once, in order, and then the number of wrong answers.
    The exit code is 1 if there are any, and 0 if not.
  - If a write of the key or the help fails, the exit code is 3.
  - Unless help was asked for, the exit code is never 0 or 1 unless the whole key was printed.

**Also only tested:**
- That the C code passes its checks. The real code is tried on generated rigs and limits, and at the
  ends of every range.
- Decoding the JSON: that no limit or printed answer is dropped, and that an unknown or repeated field,
  a number out of range or an impossible rig is refused.
- The rest of the messages about mistakes in a workbook or a command line.
- The help's text, and the message about lost output. The key and the help are each tried on a full disk,
  a closed pipe, and a closed or read-only file.
- That the program doesn't crash, with exit code 101, as it would if the search for a reload overflowed.
  That search is tried on the longest trailer and the heaviest weights.

The built program is also compared with a model in exact fractions, on 1,600 random exercises. That
covers the figures in the key, with `--holes` and `--compare`, every correction but a reload's, the count
and the exit code, and that nothing is left to correct once the corrections are made. Each of its
workbooks is run again with `--scale`, and the whole key is compared.

Reloads and their corrections are compared with a model that tries every change in every hole, on 4,000
random exercises. A thousand ordinary exercises that need reloading have to take under 10 seconds, and
take about half of one.
