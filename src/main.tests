// These tests run the real main, with the real C module, on a simulated machine.
import json
import server/scenarios { CommandResult, run_command, write_file }
import ./end_to_end/exercises { Entry, workbook_with }
import ./samples { pallets_of, workbook_of }
import ./truck { Inches, Length, Pounds }

// Runs the program where the only file is book.json, which holds `workbook`.
pub fn run_main(workbook: Str, arguments: Str) -> CommandResult {
  var run = CommandResult {}
  scenarios.run(main, autostart: false, () => {
    write_file("book.json", workbook)
    run = run_command(arguments)
  })

  run
}

pub fn run_exercises(exercises: [Entry], options: Str = "") -> CommandResult {
  run_main(workbook_with(exercises), "{options} book.json")
}

// An exercise on the van, with one pallet. `more` is any further fields.
fn exercise(limits: Str, hole: Int, weight_lb: Int, center_in: Int, more: Str = "") -> Text {
  pallet = `{"weight_lb": ` + "{weight_lb}" + `, "center_in": ` + "{center_in}" + `}`
  `{"name": "A", "rig": "van", "limits": "`
    + limits
    + `", "hole": `
    + "{hole}"
    + `, "pallets": [`
    + pallet
    + `]`
    + more
    + `}`
}

fn with_workbook(exercises: [Str], scene: fn()) {
  scenarios.run(main, autostart: false, () => {
    write_file("book.json", workbook_of(exercises))
    scene()
  })
}

// Runs the program on exercises for the van in examples/workbook.json. `other` is one more set of
// limits, by that name.
fn run_on_example_van(
  exercises: [Text],
  fifth_wheel_in: Int = 12,
  options: Str = "",
  spacing_in: Int = 6,
  holes: Int = 15,
  other: Str = `{}`,
) -> CommandResult {
  book = [
    `{"rigs": {"van": {"tractor": {"steer_lb": 10400, "drive_lb": 8200, "wheelbase_in": 230,`,
    `"fifth_wheel_in": ` + "{fifth_wheel_in}" + `},`,
    `"trailer": {"length_in": 636, "kingpin_in": 36, "body_lb": 10500, "body_center_in": 310,`,
    `"slider": {"weight_lb": 3500, "first_hole_in": 420,`,
    `"spacing_in": ` + "{spacing_in}" + `, "holes": ` + "{holes}" + `}}}},`,
    `"limits": {"highway": {"steer_lb": 12000, "drive_lb": 34000, "trailer_lb": 34000,`,
    `"gross_lb": 80000}, "short span": {"steer_lb": 12000, "drive_lb": 34000,`,
    `"trailer_lb": 34000, "span_in": 456}, "other": ` + other + `},`,
    `"exercises": [` + exercises.join(",") + `]}`,
  ]
  var run = CommandResult {}
  scenarios.run(main, autostart: false, () => {
    write_file("book.json", book.join("\n"))
    run = run_command("{options} book.json")
  })

  run
}

test "a blank limit is refused, and isn't taken as no limit" with scenarios {
  book = workbook_of([exercise("highway", 11, 40_000, 236)])
  scenarios.run(main, autostart: false, () => {
    write_file("book.json", book.replace(`"drive_lb": 34000`, `"drive_lb": null`))
    expect run_command("book.json") == CommandResult {
      exit_code: 2,
      stderr: "axle-key: book.json: line 5: limits.highway.drive_lb: is null\n",
    }
  })
}

test "a mistake anywhere in the workbook means that no key is printed" with scenarios {
  with_workbook([exercise("highway", 1, 0, 0), exercise("city", 1, 0, 0)], () => {
    expect run_command("book.json") == CommandResult {
      exit_code: 2,
      stderr: "axle-key: book.json: exercise 2 (A): there are no limits named city\n",
    }

    expect run_command("lost.json")
      == CommandResult { exit_code: 2, stderr: "axle-key: \"lost.json\": no such file or folder\n" }
    expect run_command("").exit_code == 2
  })
}

test "a mistake gives its exercise's number, as names may be shared" with scenarios {
  coils_at_318 = exercise("highway", 11, 40_000, 318).replace(`"A"`, `"Coils"`)
  expect run_on_example_van([coils_at_318, coils_at_318]).exit_code == 0
  expect run_on_example_van([coils_at_318, coils_at_318.replace("318", "700")]) == CommandResult {
    exit_code: 2,
    stderr: "axle-key: book.json: exercise 2 (Coils): pallet 1 is behind the trailer\n",
  }

  no_such_hole = exercise("highway", 16, 40_000, 318).replace(`"A"`, `"Paper"`)
  expect run_on_example_van([no_such_hole, coils_at_318]) == CommandResult {
    exit_code: 2,
    stderr: "axle-key: book.json: exercise 1 (Paper): there's no hole 16, since the last is 15\n",
  }
}

// An exercise whose pallets each have a weight, a center and a length.
fn loaded(
  limits: Str,
  hole: Int,
  pallets: [(Pounds, Inches, Length)],
  printed: Str = `{}`,
) -> Text {
  `{"name": "A", "rig": "van", "limits": `
    + "\"{limits}\", \"hole\": {hole}, \"pallets\": {json.encode(pallets_of(pallets))}, "
    + "\"printed\": {printed}}"
}

fn machinery(printed: Str = `{}`) -> Text {
  loaded("short span", 3, [(12_000, 120, 96), (24_000, 500, 120)], printed)
}

test "pallets that don't fit mean that no key is printed" with scenarios {
  (entry, message) = each(
    (loaded("highway", 11, [(4000, 100, 48), (4000, 148, 49)]), "pallets 1 and 2 overlap"),
    (
      loaded("highway", 11, [(4000, 24, 48), (4000, 612, 49)]),
      "pallet 2 overhangs an end of the trailer",
    ),
  )
  expect run_on_example_van([machinery(), entry])
    == CommandResult { exit_code: 2, stderr: "axle-key: book.json: exercise 2 (A): {message}\n" }
}

test "help lists every option, and exits with 0" with scenarios {
  help = """
    usage: axle-key [options] WORKBOOK
    Works out the axle loads and slider holes for each exercise, and rechecks its printed answers.
      WORKBOOK   a JSON file of rigs, limits and exercises
      --holes    also show the loads in every hole
      --compare  also show the loads that the old mid-trailer calculation gives
      --scale    also show the weights as a truck scale prints them, in steps of 20 lb
      -h, --help

    """
  arguments = each("--help", "-h", "--scale book.json -h")
  with_workbook([], () => {
    expect run_command(arguments) == CommandResult { stdout: help }
  })
}
