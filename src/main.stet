// axle-key [--holes] [--compare] WORKBOOK
//
// Prints the answer key to a workbook of loading exercises. It exits with 1 if a printed answer
// needs correcting, with 2 if it can't use the workbook, and with 3 if output was lost.

import cli
import io
import printf
import ./old_module
import ./recheck
import ./report
import ./slider
import ./workbook { Exercise }

// Works out the axle loads and slider holes for each exercise, and rechecks its printed answers.
data Options {
  workbook: cli.File,  // a JSON file of rigs, limits and exercises
  holes: Bool,         // also show the loads in every hole
  compare: Bool,       // also show the loads that the old mid-trailer calculation gives
}

Options is cli.Cli { workbook as "WORKBOOK" }

// Returns the number of printed answers that need correcting.
fn print_key(exercises: [Exercise], options: Options) -> Size {
  var to_correct: Size = 0
  for exercise in exercises {
    problem = exercise.problem
    solution = slider.solve(problem)
    wrong = recheck.wrong_answers(exercise.printed, solution, problem.limits)
    old_loads = old_module.old_loads(problem.rig, problem.cargo, solution.given.span_in)
    corrections = report.corrections(wrong, solution, old_loads)
    to_correct += corrections.size

    var text = report.answers(exercise, solution)
    if options.compare { text += report.old_answer(old_loads) }
    if options.holes { text += report.hole_table(solution) }
    io.write_stdout(text + corrections.join("") + "\n")
  }

  io.write_stdout(report.summary(exercises.size, to_correct))
  to_correct
}

fn main() -> u8 {
  options = cli.read<Options>("axle-key") catch e { return cli.report(e) }
  source = io.read_text(options.workbook.path()) catch e { return io.report(2, "axle-key: {e}") }
  exercises = workbook.read(source) catch e {
    io.print_error("axle-key: {options.workbook}: {printf.replace_control_chars(e.message)}")
    return 2
  }

  to_correct = print_key(exercises, options) catch e {
    return io.report(3, "axle-key: output was lost: {e}")
  }

  if to_correct > 0 { 1 } else { 0 }
}
