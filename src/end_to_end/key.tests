// The loads, holes and advice that every exercise gets, and what --compare and --holes add.

import server/scenarios { CommandResult }
import ../main { run_exercises }
import ../samples { simple_van }
import ../truck { Limits }
import ./exercises { Entry, example_van, exercise, pallet }

test "the key gives loads, workable holes and a recommendation" with scenarios {
  key = """
    A
      In hole 1: over a limit
        steer    10,850 lb  limit 12,000
        drive    24,150 lb  limit 34,000
        trailer  37,000 lb  limit 34,000  over by 3,000
        gross    72,000 lb  limit 80,000
        span        400 in
      Workable holes: 5 to 11
      Recommended: slide the axles back to hole 5 (steer 11,000, drive 27,000, trailer 34,000)

    1 exercise, 0 printed answers to correct. The rounding allowance is 1 lb on each axle group.

    """
  expect run_exercises([exercise(simple_van, 1, [pallet(40_000, 296)])])
    == CommandResult { stdout: key }
}

test "each verdict and each kind of advice" with scenarios {
  (entry, verdict, advice) = each(
    (exercise(simple_van, 6, [pallet(40_000, 296)]), "workable", "stay in hole 6"),
    (
      exercise(simple_van, 11, [pallet(40_000, 236)]),
      "over a limit",
      "slide the axles forward to hole 8",
    ),
    (exercise(simple_van, 6, [pallet(48_001, 296)]), "over a limit", "take weight off"),
    (exercise(simple_van, 6, [pallet(40_000, 600)]), "over a limit, and tips", "none, as sliding"),
    (
      exercise(simple_van, 4, [pallet(10_000, 636)], Limits {}),
      "tips",
      "slide the axles back to hole 5",
    ),
  )
  key = run_exercises([entry]).stdout
  expect key.contains(": {verdict}\n") and key.contains("Recommended: {advice}")
}

test "a truck that tips isn't legal, even with no limits" with scenarios {
  key = """
    At the doors
      In hole 1: tips
        steer    10,331 lb
        drive     6,948 lb
        trailer  27,321 lb
        gross    44,600 lb
        span        420 in
      Workable holes: 3 to 4
      Recommended: slide the axles back to hole 3 (steer 10,429, drive 8,730, trailer 25,441)
      In every hole:
        hole  span   steer  drive  trailer
           1   420  10,331  6,948   27,321  tips
           2   438  10,382  7,876   26,342  tips
           3   456  10,429  8,730   25,441  workable
           4   474  10,473  9,519   24,608  workable
      Correct legal: printed yes, should be no

    1 exercise, 1 printed answer to correct. The rounding allowance is 1 lb on each axle group.

    """
  entry = exercise(example_van, 1, [pallet(12_000, 630)], Limits {})
    .with_slider(spacing_in: 18, holes: 4)
    .printing(`{"legal": true}`)
  expect run_exercises([Entry { ..entry, name: "At the doors" }], "--holes")
    == CommandResult { exit_code: 1, stdout: key }
}

test "of two workable holes that are equally near, the key gives the front one" with scenarios {
  key = """
    A tie
      In hole 6: over a limit
        steer     14,368 lb
        drive     91,002 lb  limit 91,001  over by 1
        trailer    4,030 lb
        gross    109,400 lb
        span         450 in
      Workable holes: 1 to 5, 7
      Recommended: slide the axles forward to hole 5 (steer 14,368, drive 91,001, trailer 4,031)

    1 exercise, 0 printed answers to correct. The rounding allowance is 1 lb on each axle group.

    """
  entry = exercise(simple_van, 6, [pallet(77_400, 0)], Limits { drive_lb: 91_001 })
  expect run_exercises([Entry { ..entry, name: "A tie" }]) == CommandResult { stdout: key }
}

test "a workbook with no exercises has nothing to correct" with scenarios {
  options = each("", "--holes --compare --scale")
  expect run_exercises([], options) == CommandResult {
    stdout: "0 exercises, 0 printed answers to correct. "
      + "The rounding allowance is 1 lb on each axle group.\n",
  }
}

test "--compare shows the old loads, and --holes shows every hole" with scenarios {
  first_rows = """
      In every hole:
        hole  span   steer   drive  trailer
           1   400  10,850  24,150   37,000  over a limit
    """
  entry = exercise(simple_van, 1, [pallet(40_000, 296)])
  compared = run_exercises([entry], "--compare").stdout
  expect compared.contains("\n  Old calculation: steer 10,740, drive 22,060, trailer 39,200\n")

  key = run_exercises([entry], "--holes").stdout
  expect key.contains(first_rows)
  expect key.contains("\n      11   500  11,180  30,420   30,400  workable\n\n")
}

test "a name can't break the key's lines, or control the terminal" with scenarios {
  entry = Entry { ..exercise(simple_van, 1, [pallet(0, 0)], Limits {}), name: "A\n\u{1b}" }
  expect run_exercises([entry]).stdout.starts_with("A\u{fffd}\u{fffd}\n")
}
