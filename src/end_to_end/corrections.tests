// Which printed loads and holes are corrected, and in what words. Printed reloads are in
// reloads.tests.

import server/scenarios { CommandResult }
import ../main { run_exercises }
import ../samples { simple_van }
import ./exercises { Entry, coils, corrections_in, example_van, exercise, pallet, paper }

test "each wrong printed answer is corrected" with scenarios {
  // The drive load is the old module's for this cargo, and the others are slips.
  printed = `{"steer_lb": 10580, "drive_lb": 22060, "trailer_lb": 3700,`
    + `"gross_lb": 72001, "legal": true, "workable_holes": [4, 1, 2, 2], "recommended_hole": 1}`
  ending = """
      Correct steer: printed 10,580, should be 10,850
      Correct drive: printed 22,060, should be 24,150 (it took the cargo to be mid-trailer)
      Correct trailer: printed 3,700, should be 37,000
      Correct gross: printed 72,001, should be 72,000
      Correct legal: printed yes, should be no
      Correct workable holes: printed 1 to 2, 4, should be 5 to 11
      Correct recommended hole: printed 1, should be 5

    1 exercise, 7 printed answers to correct. The rounding allowance is 1 lb on each axle group.

    """
  run = run_exercises([exercise(simple_van, 1, [pallet(40_000, 296)]).printing(printed)])
  expect run.exit_code == 1 and run.stdout.ends_with(ending)
}

test "three printed loads can't hide that the truck is over its gross limit" with scenarios {
  // Each is within the allowance, but they add up to 79,998.
  printed = `{"steer_lb": 11799, "drive_lb": 33623, "trailer_lb": 34576}`
  key = """
    A
      In hole 11: over a limit
        steer    11,800 lb  limit 12,000
        drive    33,624 lb  limit 34,000
        trailer  34,577 lb  limit 34,000  over by 577
        gross    80,001 lb  limit 80,000  over by 1
        span        480 in
      Workable holes: none
      Recommended: take weight off
      Correct steer: printed 11,799, should be 11,800 (so that the loads add up)
      Correct drive: printed 33,623, should be 33,624 (so that the loads add up)
      Correct trailer: printed 34,576, should be 34,577 (so that the loads add up)

    1 exercise, 3 printed answers to correct. The rounding allowance is 1 lb on each axle group.

    """
  expect run_exercises([exercise(example_van, 11, [pallet(47_401, 290)]).printing(printed)])
    == CommandResult { exit_code: 1, stdout: key }
}

test "a load that's corrected for the total doesn't blame the old calculation" with scenarios {
  centered = Entry { ..coils(), hole: 10 }.printing(
    `{"steer_lb": 11476, "drive_lb": 27756, "trailer_lb": 33367, "gross_lb": 72600}`
  )
  printed = `{"steer_lb": 10657, "drive_lb": 12863, "trailer_lb": 10079}`
  nearly_centered = exercise(example_van, 11, [pallet(1000, 317)]).printing(printed)
  expect corrections_in(run_exercises([centered, nearly_centered])) == [
    "drive: printed 27,756, should be 27,757 (so that the loads add up)",
    "drive: printed 12,863, should be 12,864 (so that the loads add up)",
  ]
}

test "loads keep their allowance if they add up, or if one isn't printed" with scenarios {
  run = run_exercises([
    coils().printing(`{"steer_lb": 11497, "drive_lb": 28109, "trailer_lb": 32994}`),
    coils().printing(`{"steer_lb": 11497, "drive_lb": 28111, "gross_lb": 72600}`),
    coils()
      .printing(`{"steer_lb": 11497, "drive_lb": 28109, "trailer_lb": 32994, "gross_lb": 72601}`),
  ])
  expect corrections_in(run) == ["gross: printed 72,601, should be 72,600"]
}

test "the loads are added up after the wrong ones are corrected" with scenarios {
  adds_up_before = paper().printing(`{"steer_lb": 11897, "drive_lb": 35877, "trailer_lb": 24826}`)
  expect corrections_in(run_exercises([adds_up_before])) == [
    "steer: printed 11,897, should be 11,896 (so that the loads add up)",
    "drive: printed 35,877, should be 35,377",
    "trailer: printed 24,826, should be 25,327",
  ]

  adds_up_after = paper().printing(`{"steer_lb": 11897, "drive_lb": 35376, "trailer_lb": 25237}`)
  expect corrections_in(run_exercises([adds_up_after]))
    == ["trailer: printed 25,237, should be 25,327"]
}

test "correcting a load that's across its limit can upset the total" with scenarios {
  printed = `{"steer_lb": 11573, "drive_lb": 34001, "trailer_lb": 30628, "legal": false}`
  entry = exercise(example_van, 6, [pallet(43_602, 250)]).with_fifth_wheel(10)
  expect corrections_in(run_exercises([entry.printing(printed)])) == [
    "drive: printed 34,001, should be 34,000",
    "trailer: printed 30,628, should be 30,629 (so that the loads add up)",
    "legal: printed no, should be yes",
  ]
}

test "a printed answer that no hole works is corrected when one does" with scenarios {
  no_hole = `{"recommended_hole": null}`
  run = run_exercises([
    exercise(simple_van, 1, [pallet(40_000, 296)]).printing(no_hole),
    exercise(simple_van, 6, [pallet(48_001, 296)]).printing(no_hole),
  ])
  parts = run.stdout.split_text("\n\n").list()
  expect run.exit_code == 1 and parts.size == 3
  expect parts[0].ends_with("\n  Correct recommended hole: printed none, should be 5")
  expect parts[1].ends_with("take weight off")
  expect parts[2].starts_with("2 exercises, 1 printed answer to correct. ")
}

test "corrections stay with their exercise, and are counted over the whole workbook"
    with scenarios {
  // The same answer is wrong in hole 1 and right in hole 6. The last exercise needs no correcting.
  legal = `{"legal": true}`
  run = run_exercises([
    exercise(simple_van, 1, [pallet(40_000, 296)]).printing(legal),
    exercise(simple_van, 6, [pallet(48_001, 296)])
      .printing(`{"gross_lb": 80000, "recommended_hole": 6}`),
    exercise(simple_van, 6, [pallet(40_000, 296)]).printing(legal),
  ])
  parts = run.stdout.split_text("\n\n").list()
  expect run.exit_code == 1 and parts.size == 4
  expect parts[0].ends_with("34,000)\n  Correct legal: printed yes, should be no")
  expect parts[1].ends_with(
    "take weight off\n  Correct gross: printed 80,000, should be 80,001\n"
      + "  Correct recommended hole: printed 6, should be none"
  )
  expect parts[2].ends_with("stay in hole 6")
  expect parts[3].starts_with("3 exercises, 3 printed answers to correct. ")
}

test "the old module's answers stand for centered cargo, unless all three miss the total"
    with scenarios {
  // The new drive load is 10,854.
  centered = exercise(simple_van, 1, [pallet(12, 318)])
  run = run_exercises([centered.printing(`{"steer_lb": 10150, "drive_lb": 10853}`)])
  expect run.exit_code == 0 and run.stdout.contains("10,854") and not run.stdout.contains("Correct")

  three = `{"steer_lb": 10150, "drive_lb": 10853, "trailer_lb": 11008}`
  expect corrections_in(run_exercises([centered.printing(three)]))
    == ["drive: printed 10,853, should be 10,854 (so that the loads add up)"]
}

test "printed holes may be in any order, and any workable one may be recommended" with scenarios {
  key = """
    Wrong holes
      In hole 1: over a limit
        steer    11,276 lb  limit 12,000
        drive    24,117 lb  limit 34,000
        trailer  37,207 lb  limit 34,000  over by 3,207
        gross    72,600 lb  limit 80,000
        span        420 in
      Workable holes: 9 to 15
      Recommended: slide the axles back to hole 9 (steer 11,457, drive 27,393, trailer 33,750)
      Correct workable holes: printed 3, 9 to 10, 15, should be 9 to 15
      Correct recommended hole: printed 8, should be 9

    Right holes
      In hole 1: over a limit
        steer    11,276 lb  limit 12,000
        drive    24,117 lb  limit 34,000
        trailer  37,207 lb  limit 34,000  over by 3,207
        gross    72,600 lb  limit 80,000
        span        420 in
      Workable holes: 9 to 15
      Recommended: slide the axles back to hole 9 (steer 11,457, drive 27,393, trailer 33,750)

    Said none
      In hole 1: over a limit
        steer    11,276 lb  limit 12,000
        drive    24,117 lb  limit 34,000
        trailer  37,207 lb  limit 34,000  over by 3,207
        gross    72,600 lb  limit 80,000
        span        420 in
      Workable holes: 9 to 15
      Recommended: slide the axles back to hole 9 (steer 11,457, drive 27,393, trailer 33,750)
      Correct recommended hole: printed none, should be 9

    3 exercises, 3 printed answers to correct. The rounding allowance is 1 lb on each axle group.

    """
  entry = exercise(example_van, 1, [pallet(40_000, 318)])
  wrong = entry.printing(`{"workable_holes": [15, 9, 10, 10, 3], "recommended_hole": 8}`)
  right = entry.printing(`{"workable_holes": [15, 14, 13, 12, 11, 10, 9], "recommended_hole": 15}`)
  said_none = entry.printing(`{"recommended_hole": null}`)
  expect run_exercises([
    Entry { ..wrong, name: "Wrong holes" },
    Entry { ..right, name: "Right holes" },
    Entry { ..said_none, name: "Said none" },
  ]) == CommandResult { exit_code: 1, stdout: key }
}
