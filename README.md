# Axle Weight Answer Key

This program writes the answer key to a truck school's loading exercises, in which trainee drivers work
out how cargo weight divides among a truck's axles. For each exercise, it gives the axle loads, the holes
in which the sliding trailer axles are workable, and how to reload if none is. It also corrects any wrong
answer that was printed with the exercise.

The school's older C module, in legacy/, still checks the limits. Its weight calculation, which put all
cargo mid-trailer, is replaced by lever balances that follow each pallet.

## Running it
You need Stet and a C compiler. Run `stet build` in this folder, which writes the program to tmp/main. It
needs the folder main.foreign that's built beside it. Then give the program a workbook of exercises:

    $ tmp/main examples/workbook.json
    1. Centered coils
      In hole 11: workable
        steer    11,496 lb  limit 12,000
        drive    28,110 lb  limit 34,000
        trailer  32,994 lb  limit 34,000
        gross    72,600 lb  limit 80,000
        span        480 in
      Workable holes: 9 to 15
      Recommended: stay in hole 11

    2. Paper in the nose
      In hole 11: over a limit
        steer    11,896 lb  limit 12,000
        drive    35,377 lb  limit 34,000  over by 1,377
        trailer  25,327 lb  limit 34,000
        gross    72,600 lb  limit 80,000
        span        480 in
      Workable holes: 1 to 6
      Recommended: slide the axles forward to hole 6 (steer 11,820, drive 33,998, trailer 26,782)
      Correct drive: printed 28,110, should be 35,377 (it took the cargo to be mid-trailer)
      Correct legal: printed yes, should be no

    3. Machinery at the doors
      In hole 3: over a limit
        steer    11,012 lb  limit 12,000
        drive    19,317 lb  limit 34,000
        trailer  38,271 lb  limit 34,000  over by 4,271
        gross    68,600 lb
        span        432 in  limit 456
      Workable holes: none
      Recommended: none, as sliding the axles isn't enough
      Reload: move pallet 2 to 453 in and use hole 7 (steer 11,236, drive 23,397, trailer 33,967)

    3 exercises, 2 printed answers to correct. The rounding allowance is 1 lb on each axle group.
    $ echo $?
    1

The exit code is 1 because two printed answers need correcting. It's 0 if none does, 2 if the workbook or
the command line can't be used, 3 if the key or the help couldn't be written, and 101 if the C module gave
a wrong answer.

`--holes` adds the loads in every hole, `--compare` adds the old calculation's loads, and `--scale` adds
the weights as a truck scale prints them.

A hole is *workable* if it meets every supplied limit, and the truck doesn't *tip*: no axle group lifts,
and the trailer doesn't pull up on the fifth wheel. A value right at its limit passes. Limits are compared
with the whole-pound loads that the key shows, so an exact load that's over by less than a pound can pass
too. The recommended hole is the workable one nearest the exercise's own, and the front one wins a tie.
The *rounding allowance* is 1 lb on each axle group.

## The workbook
A workbook is a JSON file of named `rigs`, named sets of `limits`, and `exercises`. Start from
[examples/workbook.json](examples/workbook.json). Weights are whole pounds, and lengths are whole inches.
A group of axles is measured at its middle, and the *span* runs from the kingpin to the trailer's axles.

| In | Field | Meaning |
|-|-|-|
| a rig's `tractor` | `steer_lb`, `drive_lb` | its axle weights with no trailer |
| | `wheelbase_in` | from the steer axle to the drive axles |
| | `fifth_wheel_in` | how far the fifth wheel is ahead of the drive axles, or negative for behind |
| a rig's `trailer` | `length_in`, `kingpin_in` | its length, and the kingpin's distance from the nose |
| | `body_lb`, `body_center_in` | its empty weight without the slider, and where that's centered, from the nose |
| a trailer's `slider` | `weight_lb` | the weight of the sliding axles |
| | `first_hole_in`, `spacing_in`, `holes` | the span in hole 1 (the front one), the distance between holes, and their number |
| a set of limits | `steer_lb`, `drive_lb`, `trailer_lb`, `gross_lb`, `span_in` | the most that's allowed. One that's left out isn't checked. A `null` is refused, even in a set that no exercise uses |
| an exercise | `name`, `rig`, `limits`, `hole` | its title, the names of its rig and limits, and the hole that the axles are in |
| | `pallets` | each one's `weight_lb`, its `center_in` from the nose, and perhaps its `length_in`, from 1 to 10,000 and never `null`. Give lengths to all of an exercise's pallets, or to none |
| | `printed` | the answers to recheck, if there are any. Each of those below may be left out, but only the last two may be `null` |
| `printed` | `steer_lb`, `drive_lb`, `trailer_lb` | right if within the allowance, and on the same side of the limit as the real load. If all three are printed, they also have to add up, as below |
| | `gross_lb` | right only if exact |
| | `legal` | whether the exercise's own hole is workable |
| | `workable_holes` | a list of them all, in any order, or `[]` for none |
| | `recommended_hole` | right if it's any workable hole. `null` means "none", which is right if no hole works |
| | `reload` | see "Reloading", below |

When all three axle loads are printed, each is first judged by itself. If the three, with those
corrections made, add up to the truck's real total, the others stand. If not, each of the others that
differs at all from the key's load is corrected too, whatever gross was printed, and even for centered
cargo:

    Correct drive: printed 27,756, should be 27,757 (so that the loads add up)

### Mistakes in a workbook
After any mistake, the program prints no key and exits with 2. It's a mistake if an exercise:
- names a rig, limits or a hole that isn't there
- has a pallet whose center is behind the trailer, or over a billion pounds of cargo
- has lengths on only some pallets, or has lengths and pallets that don't fit (see "Reloading")
- has a printed reload and no lengths

The message gives the exercise's number, counting from 1, and its name, which may be shared:

    exercise 2 (Coils): pallet 1 is behind the trailer

Other mistakes are found while the JSON is decoded, such as an unknown or repeated field, a number out of
range or an impossible rig. Those get their line and path instead, in which `exercises[0]` is the first.

## Reloading
A pallet that has a length fills the trailer's width, for half that length on each side of its center.
So **enter two pallets abreast as one,** with their combined weight. Pallets *fit* if none overlaps
another or overhangs an end of the trailer. Touching is fine. Pallets that don't fit are a mistake in the
workbook. They're numbered from 1, as listed.

When an exercise has lengths and no workable hole, the key gives one change after which the pallets fit
and a hole is workable. It's the first of these kinds that can do it:
1. **Move** one pallet's center to any whole inch, even past other pallets. The shortest move wins, then
   the lowest number, then the place toward the front.
2. **Swap** the centers of two pallets. The closest pair wins, then the lowest numbers.
3. **Take off** one pallet. The lightest wins, then the lowest number.

The line has the hole that would be recommended for the changed load, and the loads in it. The rest of
the key is about the load as written. The example's third exercise gets:

    Reload: move pallet 2 to 453 in and use hole 7 (steer 11,236, drive 23,397, trailer 33,967)

If no change works, it says `Reload: none, as one change isn't enough`.

An exercise with lengths may have a printed `reload`, in one of these forms:

    {"move": 2, "to_in": 453, "hole": 7}
    {"swap": [4, 1], "hole": 7}
    {"take_off": 3, "hole": 7}
    null

A change is right if no hole works without it, the pallets fit after it, and its own hole is then
workable. It needn't be the key's. But a take-off is right only if no move or swap would do, though it
needn't be of the lightest pallet. `null` means "none", which is right if a hole already works or no
change does. A pallet, place or hole that the truck doesn't have is corrected, and so is a swap of a
pallet with itself. Any other form, a pallet or hole 0, a negative place or a number over 10,000 is a
mistake in the workbook. So is any `reload`, even `null`, in an exercise with no lengths or no pallets.

## On the scale
A truck scale reads in steps of 20 lb. `--scale` gives each exercise one more line, for its own hole and
the load as written. It follows "Recommended" and any "Reload" line. The example's second exercise gets:

    On the scale: steer 11,900, drive 35,380, trailer 25,320, gross 72,600

The gross is the truck's weight to the nearest 20 lb. Each axle group's weight is the step nearest the
key's load, and a half goes to the higher step, even for a negative load. But if the three then don't add
up to that gross, the group that's nearest halfway takes the step on its other side, so a half can go down.
If two groups are equally far past a step and only one can go up, it's the one toward the front.

Limits, holes, reloads and printed answers are still judged in whole pounds. So a drive load of 34,004 is
over a limit of 34,000, whatever the scale shows. The line names each weight that's over its limit on the
scale but not in whole pounds, or the other way around, in the order steer, drive, trailer, gross. A weight
right at its limit passes, and one with no limit is never named. A drive load of 34,013 can get:

    On the scale: steer 11,820, drive 34,000, trailer 26,880, gross 72,700 (on the wrong side of the limit: drive)

## Good to know
- "Workable" and "legal" mean only the limits that you supplied, and that the truck doesn't tip. There's no
  least weight on the fifth wheel.
- Nothing checks that a moved pallet can get past the others.
- The old loads from `--compare` can miss the gross by a pound.
- A reload on a slider with thousands of holes can take over a minute.

## What's proved, and what's only tested
The proofs start once the workbook's JSON is decoded, and hold for every workbook.

Nothing is proved about the C code, so its answers are **checked on every call.** The limit check has to
give exactly the amount over each limit, and each old load has to be less than a pound from the exact
balance for cargo in mid-trailer. A wrong answer would stop the program with exit code 101, perhaps partway
through the key. Given those checks, these things are **proved:**
- Each exercise is worked as it's written. A decoded workbook is refused exactly for the four kinds of
  mistake listed above, and the message begins with the number and name of an exercise that has one.
- In every hole, the axle loads add up to the total weight. Each is less than a pound from the exact lever
  balance, is rounded as NOTES.md says, and can't overflow.
- For centered cargo, the old and new loads are at most 1 lb apart, and no correction blames the old ones.
- The workable holes, the recommended hole, the reload and the scale's weights follow the rules above.
  `--scale` changes no answer, correction or exit code, unless output is lost.
- A printed answer is corrected exactly when it's wrong by the rules above. Once the corrections are made,
  three printed axle loads add up, and a second run finds nothing to correct.
- The "Reload", "On the scale" and "Correct" lines appear when and where they should, with the right words.
- Unless output is lost, every exercise is printed once, in order, and then the number of wrong answers,
  which decides between exit codes 0 and 1. Lost output exits with 3. Apart from help, the program never
  exits with 0 or 1 unless it printed the whole key.

These things are **only tested:**
- The other lines show the right answers. That includes the table of loads, "Workable holes",
  "Recommended", a list of holes in a correction, and what `--holes` and `--compare` add, with or without
  `--scale`.
- Decoding the JSON drops no limit or printed answer, and refuses the mistakes that it should.
- The help's text, the rest of each message about a mistake or lost output, and how a message is printed
  are right.
- The C code passes its checks.
- The program doesn't crash with exit code 101, as it would if the search for a reload overflowed.

The tests also compare the built program with plain models, on 1,600 random exercises for the key and 4,000
for reloads, and try the largest trailer and weights. A thousand ordinary reloads have to take under 10
seconds. To check everything, run `stet prove --thorough` and then `stet test --thorough --scripts`.
