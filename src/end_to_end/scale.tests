// The line that --scale adds, and its place in the key.

import server/scenarios { CommandResult }
import ../main { run_exercises }
import ../samples { highway }
import ../truck { Limits }
import ./exercises {
  Entry, corrections_in, example_van, exercise, lines_after, machinery, pallet, paper,
}

test "the scale's line comes between the recommendation and the corrections" with scenarios {
  key = """
    A
      In hole 11: over a limit
        steer    11,896 lb  limit 12,000
        drive    35,377 lb  limit 34,000  over by 1,377
        trailer  25,327 lb  limit 34,000
        gross    72,600 lb  limit 80,000
        span        480 in
      Workable holes: 1 to 6
      Recommended: slide the axles forward to hole 6 (steer 11,820, drive 33,998, trailer 26,782)
      On the scale: steer 11,900, drive 35,380, trailer 25,320, gross 72,600
      Correct drive: printed 28,110, should be 35,377 (it took the cargo to be mid-trailer)
      Correct legal: printed yes, should be no

    1 exercise, 2 printed answers to correct. The rounding allowance is 1 lb on each axle group.

    """
  entry = paper().printing(`{"drive_lb": 28110, "gross_lb": 72600, "legal": true}`)
  expect run_exercises([entry], "--scale") == CommandResult { exit_code: 1, stdout: key }
}

test "the scale's line follows the reload, and comes before what other options add" with scenarios {
  ending = """
      Recommended: none, as sliding the axles isn't enough
      Reload: move pallet 2 to 453 in and use hole 3 (steer 11,236, drive 23,397, trailer 33,967)
      On the scale: steer 11,040, drive 19,760, trailer 37,800, gross 68,600
      Old calculation: steer 11,274, drive 24,079, trailer 33,247
      In every hole:
        hole  span   steer   drive  trailer
           1   420  10,960  18,376   39,264  over a limit
           2   438  11,037  19,768   37,795  over a limit
           3   456  11,107  21,052   36,441  over a limit
      Correct reload: printed none, should be move pallet 2 to 453 in and use hole 3

    1 exercise, 1 printed answer to correct. The rounding allowance is 1 lb on each axle group.

    """
  entry = Entry { ..machinery(), limits: highway, hole: 2 }.with_slider(spacing_in: 18, holes: 3)
  run = run_exercises([entry.printing(`{"reload": null}`)], "--holes --scale --compare")
  expect run.exit_code == 1 and run.stdout.ends_with(ending)
}

test "each exercise gets a scale's line, and the key is otherwise the same" with scenarios {
  exercises = [
    exercise(example_van, 11, [pallet(30_054, 300)]),  // The drive load is halfway.
    exercise(example_van, 11, [pallet(30_010, 300)]),  // The gross is halfway.
    exercise(example_van, 3, []),
    exercise(example_van, 1, [pallet(40_000, 630)]),
    exercise(example_van, 1, [pallet(29_701, 630)]),   // The drive load is -3 lb.
    exercise(example_van, 11, [pallet(30_029, 300)]),  // The nearest steps would add up to 62,640.
  ]
  run = run_exercises(exercises, "--scale")
  expect lines_after("  On the scale: ", run) == [
    "steer 11,340, drive 25,300, trailer 26,020, gross 62,660",
    "steer 11,340, drive 25,280, trailer 26,000, gross 62,620",
    "steer 10,600, drive 11,840, trailer 10,160, gross 32,600",
    "steer 9,720, drive -4,040, trailer 66,920, gross 72,600",
    "steer 9,940, drive 0, trailer 52,360, gross 62,300",
    "steer 11,340, drive 25,280, trailer 26,000, gross 62,620",
  ]

  plain = run_exercises(exercises)
  expect run.exit_code == 0 and plain.exit_code == 0
  expect plain.stdout.lines()
    == run.stdout.lines().filter(line => not line.starts_with("  On the scale: "))
}

test "limits and printed answers are judged in whole pounds, whatever the scale shows"
    with scenarios {
  printed = `{"drive_lb": 34000, "legal": true}`
  run = run_exercises(
    [exercise(example_van, 11, [pallet(40_840, 249)]).printing(printed)],
    "--scale",
  )
  expect run.stdout.contains("drive    34,004 lb  limit 34,000  over by 4\n")
  expect run.stdout.contains(
    "scale: steer 11,820, drive 34,000, trailer 27,620, gross 73,440"
      + " (on the wrong side of the limit: drive)\n"
  )
  expect corrections_in(run)
    == ["drive: printed 34,000, should be 34,004", "legal: printed yes, should be no"]
}

test "the scale's line warns of an overload that it hides" with scenarios {
  run = run_exercises(
    [
      exercise(example_van, 11, [pallet(40_108, 244)]),
      exercise(example_van, 11, [pallet(40_531, 247)]),
    ],
    "--scale",
  )
  expect run.exit_code == 0
  expect run.stdout.contains("drive    34,013 lb  limit 34,000  over by 13\n")
  expect run.stdout.contains("drive    34,000 lb  limit 34,000\n")
  expect lines_after("  On the scale: ", run) == [
    "steer 11,820, drive 34,000, trailer 26,880, gross 72,700"
      + " (on the wrong side of the limit: drive)",
    "steer 11,820, drive 34,000, trailer 27,320, gross 73,140",
  ]
}

test "the scale's line names each weight that it puts across a limit, either way" with scenarios {
  // The key's loads are 11,821, 34,013 and 26,874 lb, and its gross is 72,708.
  (limits, warning) = each(
    (
      Limits { steer_lb: 11_820, drive_lb: 33_000, trailer_lb: 34_000, gross_lb: 72_700 },
      " (on the wrong side of the limit: steer, gross)",
    ),
    (
      Limits { steer_lb: 12_000, drive_lb: 35_000, trailer_lb: 26_875 },
      " (on the wrong side of the limit: trailer)",
    ),
    (
      Limits { gross_lb: 72_707, trailer_lb: 26_874, drive_lb: 34_012, steer_lb: 11_820 },
      " (on the wrong side of the limit: steer, drive, trailer, gross)",
    ),
    (Limits { steer_lb: 11_821, drive_lb: 33_999, trailer_lb: 26_880, gross_lb: 72_708 }, ""),
    (Limits { steer_lb: 12_000 }, ""),
  )
  run = run_exercises([exercise(example_van, 11, [pallet(40_108, 244)], limits)], "--scale")
  expect run.exit_code == 0
  expect run.stdout.contains(
    "\n  On the scale: steer 11,820, drive 34,000, trailer 26,880, gross 72,700{warning}\n"
  )
}
