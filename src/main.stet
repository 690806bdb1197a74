// axle-key [--holes] [--compare] [--scale] WORKBOOK
//
// Prints the answer key to a workbook of loading exercises. It exits with 1 if a printed answer
// needs correcting, with 2 if it can't use the workbook, and with 3 if output was lost.

import cli
import io
import printf
import ./answers { Answers }
import ./recheck
import ./report/answer_lines
import ./report/correction_lines
import ./report/scale_line
import ./workbook { Exercise }

// Works out the axle loads and slider holes for each exercise, and rechecks its printed answers.
data Options {
  workbook: cli.File,  // a JSON file of rigs, limits and exercises
  holes: Bool,         // also show the loads in every hole
  compare: Bool,       // also show the loads that the old mid-trailer calculation gives
  scale: Bool,         // also show the weights as a truck scale prints them, in steps of 20 lb
}

Options is cli.Cli { workbook as "WORKBOOK" }

// One exercise's part of the key.
data Page { text: Text, to_correct: Size }

fn page_for(exercise: Exercise, options: Options) -> Page {
  claim result.to_correct == recheck.wrong_count(exercise.shipment, exercise.printed)

  // The page has this exercise's answers, what each option adds, its corrections and a blank line.
  // So no option changes any other line.
  claim any Answers.work_out(shipment) returned answers {
    shipment == exercise.shipment and is_page(result.text, exercise, options, answers)
  }

  answers = Answers.work_out(exercise.shipment)
  corrections = correction_lines.list(recheck.check(exercise.printed, answers))

  var text = answer_lines.opening(exercise.name, answers) + answer_lines.reload_line(answers)
  if options.scale { text += scale_line.text(answers.loads(), answers.limits()) }
  if options.compare { text += answer_lines.old_answer(answers.old_loads) }
  if options.holes { text += answer_lines.hole_table(answers.solution) }
  ending = corrections.join("") + "\n"

  prove ending.bytes
    == correction_lines.list_spec(recheck.check(exercise.printed, answers)).join("") + "\n"
  prove is_page(text.bytes + ending.bytes, exercise, options, answers)
  Page { text: text + ending, to_correct: corrections.size }
}

spec fn is_page(text: [u8], exercise: Exercise, options: Options, answers: Answers) -> Bool {
  opaque
  limits = exercise.shipment.problem().limits
  text
    == answer_lines.opening(exercise.name, answers).bytes
      + answer_lines.reload_line(answers)
      + added_if(options.scale, scale_line.text_spec(answers.solution.given.loads, limits))
      + added_if(options.compare, answer_lines.old_answer(answers.old_loads))
      + added_if(options.holes, answer_lines.hole_table(answers.solution))
      + correction_lines.list_spec(recheck.check(exercise.printed, answers)).join("")
      + "\n"
}

spec fn added_if(is_asked_for: Bool, lines: [u8]) -> [u8] {
  if is_asked_for { lines } else { [] }
}

// Returns the number of printed answers that need correcting.
fn print_key(exercises: [Exercise], options: Options) -> Size {
  claim if succeeds { result == total_wrong(exercises) }

  // It prints each exercise's page with these options, in order, then the count, and nothing else.
  claim before page_for(exercise, _) { exercises.get(page_for.calls.size) == exercise }
  claim before page_for(_, passed) { identical(passed, options) }
  claim if succeeds { page_for.calls.size == exercises.size }
  claim if succeeds {
    io.printed() == text_of(page_for.calls) + answer_lines.summary(exercises.size, result)
  }

  var to_correct: Size = 0
  for at, exercise in exercises {
    invariant to_correct == total_wrong(exercises[..at])
    invariant io.printed() == text_of(page_for.calls)

    page = page_for(exercise, options)
    to_correct += page.to_correct
    io.write_stdout(page.text)
  }

  io.write_stdout(answer_lines.summary(exercises.size, to_correct))
  to_correct
}

spec fn text_of(pages: [CallOf<page_for>]) -> [u8] {
  pages.flat_map(call => call.result?.text.bytes else [])
}

spec fn total_wrong(exercises: [Exercise]) -> Int {
  exercises.sum(exercise => recheck.wrong_count(exercise.shipment, exercise.printed))
}

fn print_help(lines: [LogLine]) {
  io.write_stdout(lines.map(line => line.unquoted() + "\n").join(""))
}

fn report_lost_output(error: io.Error) -> u8 { io.report(3, "axle-key: output was lost: {error}") }

fn main() -> u8 {
  // The key is for the workbook and the options on the command line, and waits until all of that
  // workbook is read.
  claim before print_key(exercises, passed) {
    any cli.read<Options>(_, _, _, _, _) returned options {
      any io.read_text(path, _) returned source {
        identical(passed, options)
          and path.display() == options.workbook.path().display()
          and workbook.is_read_from(source, exercises)
      }
    }
  }

  // Each step that succeeds leads to the next, and there's never a second key.
  claim cli.read<Options>(_, _, _, _, _) called
  claim after cli.read<Options>(_, _, _, _, _) returned _ { io.read_text called }
  claim after io.read_text(_, _) returned _ { workbook.read called }
  claim after workbook.read(_) returned _ { print_key called }
  claim print_key.calls.size <= 1

  // Only a whole key or the help exits with 0 or 1. After a key, that says whether any printed
  // answer is wrong.
  claim if result <= 1 { print_key returned _ or print_help returned _ }
  claim every print_key(exercises, _) returned _ {
    result == if total_wrong(exercises) > 0 { 1 } else { 0 }
  }

  // A workbook that can't be used exits with 2, and gets no key.
  claim if workbook.read failed _ or io.read_text failed _ {
    result == 2 and print_key never called
  }

  // Help is printed only when it's asked for, and exits with 0.
  claim before print_help(_) {
    any cli.read<Options>(_, _, _, _, _) failed e { e.reason is :help }
  }

  claim if print_help returned _ { result == 0 }

  // Whatever output is lost, the exit code is 3. So cli, which would choose its own, never prints.
  claim if io.write_stdout failed _ { result == 3 }
  claim if print_key failed _ { result == 3 }
  claim before cli.read<Options>(_, _, _, _, prints_help) { not prints_help }
  claim before cli.report(e) { e.reason is not :help }
  claim never uses Stdout except [print_key, print_help, cli.read, cli.report]

  options = cli.read<Options>("axle-key", prints_help: false) catch e {
    if e.reason is not :help { return cli.report(e) }
    print_help(e.help) catch lost { return report_lost_output(lost) }
    return 0
  }

  source = io.read_text(options.workbook.path()) catch e { return io.report(2, "axle-key: {e}") }
  exercises = workbook.read(source) catch e {
    io.print_error("axle-key: {options.workbook}: {printf.replace_control_chars(e.message)}")
    return 2
  }

  to_correct = print_key(exercises, options) catch e { return report_lost_output(e) }

  if to_correct > 0 { 1 } else { 0 }
}
