// Runs the real main, with the real C module, on a simulated machine. The command line is tested
// here, and each other subject has a file in end_to_end/.

import server/scenarios { CommandResult, run_command, write_file }
import ./end_to_end/exercises { Entry, workbook_with }

// Runs the program where the only file is book.json, which holds `workbook`.
pub fn run_main(workbook: Str, arguments: Str) -> CommandResult {
  var run = CommandResult {}
  scenarios.run(main, autostart: false, () => {
    write_file("book.json", workbook)
    run = run_command(arguments)
  })

  run
}

pub fn run_exercises(exercises: [Entry], options: Str = "") -> CommandResult {
  run_main(workbook_with(exercises), "{options} book.json")
}

test "a workbook has to be named, and has to be there" with scenarios {
  expect run_main(workbook_with([]), "").exit_code == 2
  expect run_main(workbook_with([]), "lost.json")
    == CommandResult { exit_code: 2, stderr: "axle-key: \"lost.json\": no such file or folder\n" }
}

test "help lists every option, and exits with 0" with scenarios {
  help = """
    usage: axle-key [options] WORKBOOK
    Works out the axle loads and slider holes for each exercise, and rechecks its printed answers.
      WORKBOOK   a JSON file of rigs, limits and exercises
      --holes    also show the loads in every hole
      --compare  also show the loads that the old mid-trailer calculation gives
      --scale    also show the weights as a truck scale prints them, in steps of 20 lb
      -h, --help

    """
  arguments = each("--help", "-h", "--scale book.json -h")
  expect run_main(workbook_with([]), arguments) == CommandResult { stdout: help }
}
