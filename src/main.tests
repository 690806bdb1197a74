// These tests run the real main, with the real C module, on a simulated machine.
import json
import server/scenarios { CommandResult, run_command, write_file }
import ./end_to_end/exercises { Entry, corrections_in, workbook_with }
import ./samples { pallets_of, workbook_of }
import ./truck { Inches, Length, Pounds }

// Runs the program where the only file is book.json, which holds `workbook`.
pub fn run_main(workbook: Str, arguments: Str) -> CommandResult {
  var run = CommandResult {}
  scenarios.run(main, autostart: false, () => {
    write_file("book.json", workbook)
    run = run_command(arguments)
  })

  run
}

pub fn run_exercises(exercises: [Entry], options: Str = "") -> CommandResult {
  run_main(workbook_with(exercises), "{options} book.json")
}

// An exercise on the van, with one pallet. `more` is any further fields.
fn exercise(limits: Str, hole: Int, weight_lb: Int, center_in: Int, more: Str = "") -> Text {
  pallet = `{"weight_lb": ` + "{weight_lb}" + `, "center_in": ` + "{center_in}" + `}`
  `{"name": "A", "rig": "van", "limits": "`
    + limits
    + `", "hole": `
    + "{hole}"
    + `, "pallets": [`
    + pallet
    + `]`
    + more
    + `}`
}

fn with_workbook(exercises: [Str], scene: fn()) {
  scenarios.run(main, autostart: false, () => {
    write_file("book.json", workbook_of(exercises))
    scene()
  })
}

// Runs the program on exercises for the van in examples/workbook.json. `other` is one more set of
// limits, by that name.
fn run_on_example_van(
  exercises: [Text],
  fifth_wheel_in: Int = 12,
  options: Str = "",
  spacing_in: Int = 6,
  holes: Int = 15,
  other: Str = `{}`,
) -> CommandResult {
  book = [
    `{"rigs": {"van": {"tractor": {"steer_lb": 10400, "drive_lb": 8200, "wheelbase_in": 230,`,
    `"fifth_wheel_in": ` + "{fifth_wheel_in}" + `},`,
    `"trailer": {"length_in": 636, "kingpin_in": 36, "body_lb": 10500, "body_center_in": 310,`,
    `"slider": {"weight_lb": 3500, "first_hole_in": 420,`,
    `"spacing_in": ` + "{spacing_in}" + `, "holes": ` + "{holes}" + `}}}},`,
    `"limits": {"highway": {"steer_lb": 12000, "drive_lb": 34000, "trailer_lb": 34000,`,
    `"gross_lb": 80000}, "short span": {"steer_lb": 12000, "drive_lb": 34000,`,
    `"trailer_lb": 34000, "span_in": 456}, "other": ` + other + `},`,
    `"exercises": [` + exercises.join(",") + `]}`,
  ]
  var run = CommandResult {}
  scenarios.run(main, autostart: false, () => {
    write_file("book.json", book.join("\n"))
    run = run_command("{options} book.json")
  })

  run
}

// An exercise with the pallets of the example's second. Its loads are 11,896, 35,377 and 25,327 lb.
fn paper(printed: Str) -> Text {
  exercise("highway", 11, 15_000, 96, `, "printed": ` + printed).replace(
    "}]",
    `}, {"weight_lb": 15000, "center_in": 240}, {"weight_lb": 10000, "center_in": 400}]`,
  )
}

test "a blank limit is refused, and isn't taken as no limit" with scenarios {
  book = workbook_of([exercise("highway", 11, 40_000, 236)])
  scenarios.run(main, autostart: false, () => {
    write_file("book.json", book.replace(`"drive_lb": 34000`, `"drive_lb": null`))
    expect run_command("book.json") == CommandResult {
      exit_code: 2,
      stderr: "axle-key: book.json: line 5: limits.highway.drive_lb: is null\n",
    }
  })
}

test "a mistake anywhere in the workbook means that no key is printed" with scenarios {
  with_workbook([exercise("highway", 1, 0, 0), exercise("city", 1, 0, 0)], () => {
    expect run_command("book.json") == CommandResult {
      exit_code: 2,
      stderr: "axle-key: book.json: exercise 2 (A): there are no limits named city\n",
    }

    expect run_command("lost.json")
      == CommandResult { exit_code: 2, stderr: "axle-key: \"lost.json\": no such file or folder\n" }
    expect run_command("").exit_code == 2
  })
}

test "a mistake gives its exercise's number, as names may be shared" with scenarios {
  coils_at_318 = exercise("highway", 11, 40_000, 318).replace(`"A"`, `"Coils"`)
  expect run_on_example_van([coils_at_318, coils_at_318]).exit_code == 0
  expect run_on_example_van([coils_at_318, coils_at_318.replace("318", "700")]) == CommandResult {
    exit_code: 2,
    stderr: "axle-key: book.json: exercise 2 (Coils): pallet 1 is behind the trailer\n",
  }

  no_such_hole = exercise("highway", 16, 40_000, 318).replace(`"A"`, `"Paper"`)
  expect run_on_example_van([no_such_hole, coils_at_318]) == CommandResult {
    exit_code: 2,
    stderr: "axle-key: book.json: exercise 1 (Paper): there's no hole 16, since the last is 15\n",
  }
}

// An exercise whose pallets each have a weight, a center and a length.
fn loaded(
  limits: Str,
  hole: Int,
  pallets: [(Pounds, Inches, Length)],
  printed: Str = `{}`,
) -> Text {
  `{"name": "A", "rig": "van", "limits": `
    + "\"{limits}\", \"hole\": {hole}, \"pallets\": {json.encode(pallets_of(pallets))}, "
    + "\"printed\": {printed}}"
}

fn machinery(printed: Str = `{}`) -> Text {
  loaded("short span", 3, [(12_000, 120, 96), (24_000, 500, 120)], printed)
}

test "pallets that don't fit mean that no key is printed" with scenarios {
  (entry, message) = each(
    (loaded("highway", 11, [(4000, 100, 48), (4000, 148, 49)]), "pallets 1 and 2 overlap"),
    (
      loaded("highway", 11, [(4000, 24, 48), (4000, 612, 49)]),
      "pallet 2 overhangs an end of the trailer",
    ),
  )
  expect run_on_example_van([machinery(), entry])
    == CommandResult { exit_code: 2, stderr: "axle-key: book.json: exercise 2 (A): {message}\n" }
}

fn printed_reload(written: Str) -> Text { `{"reload": ` + written + `}` }

test "the scale's line comes between the recommendation and the corrections" with scenarios {
  key = """
    A
      In hole 11: over a limit
        steer    11,896 lb  limit 12,000
        drive    35,377 lb  limit 34,000  over by 1,377
        trailer  25,327 lb  limit 34,000
        gross    72,600 lb  limit 80,000
        span        480 in
      Workable holes: 1 to 6
      Recommended: slide the axles forward to hole 6 (steer 11,820, drive 33,998, trailer 26,782)
      On the scale: steer 11,900, drive 35,380, trailer 25,320, gross 72,600
      Correct drive: printed 28,110, should be 35,377 (it took the cargo to be mid-trailer)
      Correct legal: printed yes, should be no

    1 exercise, 2 printed answers to correct. The rounding allowance is 1 lb on each axle group.

    """
  entry = paper(`{"drive_lb": 28110, "gross_lb": 72600, "legal": true}`)
  expect run_on_example_van([entry], options: "--scale")
    == CommandResult { exit_code: 1, stdout: key }
}

test "the scale's line follows the reload, and comes before what other options add" with scenarios {
  ending = """
      Recommended: none, as sliding the axles isn't enough
      Reload: move pallet 2 to 453 in and use hole 3 (steer 11,236, drive 23,397, trailer 33,967)
      On the scale: steer 11,040, drive 19,760, trailer 37,800, gross 68,600
      Old calculation: steer 11,274, drive 24,079, trailer 33,247
      In every hole:
        hole  span   steer   drive  trailer
           1   420  10,960  18,376   39,264  over a limit
           2   438  11,037  19,768   37,795  over a limit
           3   456  11,107  21,052   36,441  over a limit
      Correct reload: printed none, should be move pallet 2 to 453 in and use hole 3

    1 exercise, 1 printed answer to correct. The rounding allowance is 1 lb on each axle group.

    """
  entry = loaded("highway", 2, [(12_000, 120, 96), (24_000, 500, 120)], printed_reload("null"))
  run = run_on_example_van([entry], options: "--holes --scale --compare", spacing_in: 18, holes: 3)
  expect run.exit_code == 1 and run.stdout.ends_with(ending)
}

test "each exercise gets a scale's line, and the key is otherwise the same" with scenarios {
  exercises = [
    exercise("highway", 11, 30_054, 300),  // The drive load is halfway.
    exercise("highway", 11, 30_010, 300),  // The gross is halfway.
    loaded("highway", 3, []),
    exercise("highway", 1, 40_000, 630),
    exercise("highway", 1, 29_701, 630),   // The drive load is -3 lb.
    exercise("highway", 11, 30_029, 300),  // The nearest steps would add up to 62,640.
  ]
  run = run_on_example_van(exercises, options: "--scale")
  expect run.stdout.lines().filter_map(line => line.strip_prefix("  On the scale: ")) == [
    "steer 11,340, drive 25,300, trailer 26,020, gross 62,660",
    "steer 11,340, drive 25,280, trailer 26,000, gross 62,620",
    "steer 10,600, drive 11,840, trailer 10,160, gross 32,600",
    "steer 9,720, drive -4,040, trailer 66,920, gross 72,600",
    "steer 9,940, drive 0, trailer 52,360, gross 62,300",
    "steer 11,340, drive 25,280, trailer 26,000, gross 62,620",
  ]

  plain = run_on_example_van(exercises)
  expect run.exit_code == 0 and plain.exit_code == 0
  expect plain.stdout.lines()
    == run.stdout.lines().filter(line => not line.starts_with("  On the scale: "))
}

test "limits and printed answers are judged in whole pounds, whatever the scale shows"
    with scenarios {
  printed = `, "printed": {"drive_lb": 34000, "legal": true}`
  run = run_on_example_van([exercise("highway", 11, 40_840, 249, printed)], options: "--scale")
  expect run.stdout.contains("drive    34,004 lb  limit 34,000  over by 4\n")
  expect run.stdout.contains(
    "scale: steer 11,820, drive 34,000, trailer 27,620, gross 73,440"
      + " (on the wrong side of the limit: drive)\n"
  )
  expect corrections_in(run)
    == ["drive: printed 34,000, should be 34,004", "legal: printed yes, should be no"]
}

test "the scale's line warns of an overload that it hides" with scenarios {
  run = run_on_example_van(
    [exercise("highway", 11, 40_108, 244), exercise("highway", 11, 40_531, 247)],
    options: "--scale",
  )
  expect run.exit_code == 0
  expect run.stdout.contains("drive    34,013 lb  limit 34,000  over by 13\n")
  expect run.stdout.contains("drive    34,000 lb  limit 34,000\n")
  expect run.stdout.lines().filter_map(line => line.strip_prefix("  On the scale: ")) == [
    "steer 11,820, drive 34,000, trailer 26,880, gross 72,700"
      + " (on the wrong side of the limit: drive)",
    "steer 11,820, drive 34,000, trailer 27,320, gross 73,140",
  ]
}

test "the scale's line names each weight that it puts across a limit, either way" with scenarios {
  // The key's loads are 11,821, 34,013 and 26,874 lb, and its gross is 72,708.
  (limits, warning) = each(
    (
      `{"steer_lb": 11820, "drive_lb": 33000, "trailer_lb": 34000, "gross_lb": 72700}`,
      " (on the wrong side of the limit: steer, gross)",
    ),
    (
      `{"steer_lb": 12000, "drive_lb": 35000, "trailer_lb": 26875}`,
      " (on the wrong side of the limit: trailer)",
    ),
    (
      `{"gross_lb": 72707, "trailer_lb": 26874, "drive_lb": 34012, "steer_lb": 11820}`,
      " (on the wrong side of the limit: steer, drive, trailer, gross)",
    ),
    (`{"steer_lb": 11821, "drive_lb": 33999, "trailer_lb": 26880, "gross_lb": 72708}`, ""),
    (`{"steer_lb": 12000}`, ""),
  )
  run = run_on_example_van([exercise("other", 11, 40_108, 244)], options: "--scale", other: limits)
  expect run.exit_code == 0
  expect run.stdout.contains(
    "\n  On the scale: steer 11,820, drive 34,000, trailer 26,880, gross 72,700{warning}\n"
  )
}

test "help lists every option, and exits with 0" with scenarios {
  help = """
    usage: axle-key [options] WORKBOOK
    Works out the axle loads and slider holes for each exercise, and rechecks its printed answers.
      WORKBOOK   a JSON file of rigs, limits and exercises
      --holes    also show the loads in every hole
      --compare  also show the loads that the old mid-trailer calculation gives
      --scale    also show the weights as a truck scale prints them, in steps of 20 lb
      -h, --help

    """
  arguments = each("--help", "-h", "--scale book.json -h")
  with_workbook([], () => {
    expect run_command(arguments) == CommandResult { stdout: help }
  })
}
