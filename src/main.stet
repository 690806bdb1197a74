// axle-key WORKBOOK
//
// Prints the answer key to a workbook of loading exercises.

import cli
import io
import printf
import ./report
import ./slider
import ./workbook { Exercise }

// Works out the axle loads and the slider holes for each exercise in a workbook.
data Options {
  workbook: cli.File,  // a JSON file of rigs, limits and exercises
}

Options is cli.Cli { workbook as "WORKBOOK" }

fn print_key(exercises: [Exercise]) {
  for exercise in exercises {
    io.write_stdout(report.answers(exercise, slider.solve(exercise.problem)) + "\n")
  }

  io.write_stdout("{exercises.size.with_noun("exercise")}.\n")
}

fn main() -> u8 {
  options = cli.read<Options>("axle-key") catch e { return cli.report(e) }
  source = io.read_text(options.workbook.path()) catch e { return io.report(2, "axle-key: {e}") }
  exercises = workbook.read(source) catch e {
    io.print_error("axle-key: {options.workbook}: {printf.replace_control_chars(e.message)}")
    return 2
  }

  print_key(exercises) catch e { return io.report(3, "axle-key: output was lost: {e}") }
  0
}
