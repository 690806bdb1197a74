// Words the key's own answers to an exercise, and the key's last line.

import printf
import unicode
import ../answers { Answers }
import ../balance { rounding_allowance_lb }
import ../reload { Remedy }
import ../slider { Setting, Solution }
import ../truck { Limits, Loads }
import ./phrases { hole_list, load_list, reload_or_none, reload_words }

// Returns the lines that every exercise gets, from its name to the recommendation.
pub fn opening(name: Str, answers: Answers) -> Text {
  solution = answers.solution
  given = solution.given
  printf.replace_control_chars(name)
    + "\n"
    + "  In hole {given.hole}: {verdict(given)}\n"
    + indented(load_table(given, answers.limits()))
    + "  Workable holes: {hole_list(solution.workable_holes())}\n"
    + "  Recommended: {advice(solution)}\n"
}

// Returns the line that follows the recommendation. It's empty if there's nothing to reload.
pub fn reload_line(answers: Answers) -> Text {
  claim result.bytes
    == if answers.shipment is :stowed(_) and answers.solution.recommended is none {
      reload_line_spec(answers.remedy)
    } else {
      []
    }

  if answers.shipment is :weighed(_) or answers.solution.recommended is not none { return "" }

  found = answers.remedy else return "  Reload: none, as one change isn't enough\n"
  "  Reload: {reload_or_none(found.reload)} ({load_list(found.loads)})\n"
}

spec fn reload_line_spec(remedy: Remedy?) -> [u8] {
  opaque
  Remedy { reload: advice, loads } =
    remedy else return "  Reload: none, as one change isn't enough\n"
  "  Reload: ".bytes
    + reload_words(advice)
    + " (steer "
    + decimal_with_commas(loads.steer_lb)
    + ", drive "
    + decimal_with_commas(loads.drive_lb)
    + ", trailer "
    + decimal_with_commas(loads.trailer_lb)
    + ")\n"
}

// Returns a table of the loads in every hole.
pub fn hole_table(solution: Solution) -> Text {
  var rows: List<List<Text>> = [["hole", "span", "steer", "drive", "trailer"]]
  for setting in solution.settings {
    Loads { steer_lb, drive_lb, trailer_lb } = setting.loads
    numbers: List<Int> = [setting.hole, setting.span_in, steer_lb, drive_lb, trailer_lb]
    var row = numbers.map(number => number.with_commas())
    row.push(verdict(setting))
    rows.push(row)
  }

  "  In every hole:\n" + indented(unicode.format_table(rows, [:right; 5]))
}

pub fn old_answer(old_loads: Loads) -> Text { "  Old calculation: {load_list(old_loads)}\n" }

pub fn summary(exercises: Size, corrections: Size) -> Text {
  claim result.bytes.starts_with(
    "{exercises.with_noun("exercise")}, {corrections.with_noun("printed answer")} to correct. "
  )

  "{exercises.with_noun("exercise")}, {corrections.with_noun("printed answer")} to correct. "
    + "The rounding allowance is {rounding_allowance_lb} lb on each axle group.\n"
}

fn verdict(setting: Setting) -> Str {
  match (setting.meets_limits(), setting.tips) {
    (true, false) => "workable"
    (true, true) => "tips"
    (false, false) => "over a limit"
    (false, true) => "over a limit, and tips"
  }
}

fn load_table(setting: Setting, limits: Limits) -> Text {
  Setting { loads, excess, .. } = setting
  rows = [
    load_row("steer", loads.steer_lb, "lb", limits.steer_lb, excess.steer_lb),
    load_row("drive", loads.drive_lb, "lb", limits.drive_lb, excess.drive_lb),
    load_row("trailer", loads.trailer_lb, "lb", limits.trailer_lb, excess.trailer_lb),
    load_row("gross", loads.gross_lb(), "lb", limits.gross_lb, excess.gross_lb),
    load_row("span", setting.span_in, "in", limits.span_in, excess.span_in),
  ]
  unicode.format_table(rows, [:left, :right])
}

fn load_row(label: Str, value: Int, unit: Str, limit: Int?, excess: Int) -> List<Text> {
  var row: List<Text> = [label, "{value.with_commas()} {unit}"]
  if limit is some(most) { row.push("limit {most.with_commas()}") }
  if excess > 0 { row.push("over by {excess.with_commas()}") }
  row
}

fn advice(solution: Solution) -> Text {
  best = solution.recommended else {
    is_overweight = solution.given.excess.gross_lb > 0
    return if is_overweight { "take weight off" } else { "none, as sliding the axles isn't enough" }
  }

  holes_back = best.hole - solution.given.hole
  if holes_back == 0 { return "stay in hole {best.hole}" }

  direction = if holes_back > 0 { "back" } else { "forward" }
  "slide the axles {direction} to hole {best.hole} ({load_list(best.loads)})"
}

fn indented(text: Str) -> Text { text.lines().map(line => "    {line}\n").join("") }
