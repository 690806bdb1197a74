// The loads, holes and advice that every exercise gets, and what --compare and --holes add.

import server/scenarios { CommandResult }
import ../main { run_exercises }
import ../samples { simple_van }
import ../truck { Limits }
import ./exercises { Entry, exercise, pallet }

test "the key gives loads, workable holes and a recommendation" with scenarios {
  key = """
    A
      In hole 1: over a limit
        steer    10,850 lb  limit 12,000
        drive    24,150 lb  limit 34,000
        trailer  37,000 lb  limit 34,000  over by 3,000
        gross    72,000 lb  limit 80,000
        span        400 in
      Workable holes: 5 to 11
      Recommended: slide the axles back to hole 5 (steer 11,000, drive 27,000, trailer 34,000)

    1 exercise, 0 printed answers to correct. The rounding allowance is 1 lb on each axle group.

    """
  expect run_exercises([exercise(simple_van, 1, [pallet(40_000, 296)])])
    == CommandResult { stdout: key }
}

test "each verdict and each kind of advice" with scenarios {
  (entry, verdict, advice) = each(
    (exercise(simple_van, 6, [pallet(40_000, 296)]), "workable", "stay in hole 6"),
    (
      exercise(simple_van, 11, [pallet(40_000, 236)]),
      "over a limit",
      "slide the axles forward to hole 8",
    ),
    (exercise(simple_van, 6, [pallet(48_001, 296)]), "over a limit", "take weight off"),
    (exercise(simple_van, 6, [pallet(40_000, 600)]), "over a limit, and tips", "none, as sliding"),
    (
      exercise(simple_van, 4, [pallet(10_000, 636)], Limits {}),
      "tips",
      "slide the axles back to hole 5",
    ),
  )
  key = run_exercises([entry]).stdout
  expect key.contains(": {verdict}\n") and key.contains("Recommended: {advice}")
}

test "a workbook with no exercises has nothing to correct" with scenarios {
  run = run_exercises([])
  expect run.exit_code == 0 and run.stdout.starts_with("0 exercises, 0 printed answers to correct.")
}

test "--compare shows the old loads, and --holes shows every hole" with scenarios {
  first_rows = """
      In every hole:
        hole  span   steer   drive  trailer
           1   400  10,850  24,150   37,000  over a limit
    """
  entry = exercise(simple_van, 1, [pallet(40_000, 296)])
  compared = run_exercises([entry], "--compare").stdout
  expect compared.contains("\n  Old calculation: steer 10,740, drive 22,060, trailer 39,200\n")

  key = run_exercises([entry], "--holes").stdout
  expect key.contains(first_rows)
  expect key.contains("\n      11   500  11,180  30,420   30,400  workable\n\n")
}

test "a name can't break the key's lines, or control the terminal" with scenarios {
  entry = Entry { ..exercise(simple_van, 1, [pallet(0, 0)], Limits {}), name: "A\n\u{1b}" }
  expect run_exercises([entry]).stdout.starts_with("A\u{fffd}\u{fffd}\n")
}
