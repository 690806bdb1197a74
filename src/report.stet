// Words the answer key.

import printf
import unicode
import ./answers { Answers }
import ./balance { rounding_allowance_lb }
import ./old_module
import ./recheck { Printed }
import ./reload { Reload, Remedy }
import ./scale
import ./slider { Problem, Setting, Solution }
import ./truck { Hole, Length, Limits, Load, Loads }

// Returns the lines that every exercise gets, from its name to the recommendation.
pub fn opening(name: Str, answers: Answers) -> Text {
  solution = answers.solution
  given = solution.given
  printf.replace_control_chars(name)
    + "\n"
    + "  In hole {given.hole}: {verdict(given)}\n"
    + indented(load_table(given, answers.limits()))
    + "  Workable holes: {hole_list(solution.workable_holes())}\n"
    + "  Recommended: {advice(solution)}\n"
}

// Returns the line that follows the recommendation. It's empty if there's nothing to reload.
pub fn reload_advice(answers: Answers) -> Text {
  claim result.bytes
    == if answers.shipment is :stowed(_) and answers.solution.recommended is none {
      remedy_line(answers.remedy)
    } else {
      []
    }

  if answers.shipment is :weighed(_) or answers.solution.recommended is not none { return "" }

  found = answers.remedy else return "  Reload: none, as one change isn't enough\n"
  "  Reload: {reload_or_none(found.reload)} ({load_list(found.loads)})\n"
}

// Returns the line that shows these loads as a truck scale would, and warns of any that it puts on
// the wrong side of a limit.
pub fn scale_ticket(loads: Loads, limits: Limits) -> Text {
  claim result.bytes == scale_line(loads, limits)

  shown = scale.reading(loads)
  warning = limit_warning(shown, loads, limits)
  "  On the scale: {load_list(shown)}, gross {shown.gross_lb().with_commas()}{warning}\n"
}

// Returns a table of the loads in every hole.
pub fn hole_table(solution: Solution) -> Text {
  var rows: List<List<Text>> = [["hole", "span", "steer", "drive", "trailer"]]
  for setting in solution.settings {
    Loads { steer_lb, drive_lb, trailer_lb } = setting.loads
    numbers: List<Int> = [setting.hole, setting.span_in, steer_lb, drive_lb, trailer_lb]
    var row = numbers.map(number => number.with_commas())
    row.push(verdict(setting))
    rows.push(row)
  }

  "  In every hole:\n" + indented(unicode.format_table(rows, [:right; 5]))
}

pub fn old_answer(old_loads: Loads) -> Text { "  Old calculation: {load_list(old_loads)}\n" }

// Returns a line for each wrong answer.
pub fn corrections(wrong: Printed, answers: Answers) -> List<Text> {
  claim result.size == wrong.count()
  claim result.map(line => line.bytes) == correction_lines(wrong, answers)

  Answers { solution, remedy, old_loads, .. } = answers
  loads = answers.loads()
  limits = answers.limits()
  var lines = List<Text>()
  for (label, printed, actual, limit, old_lb) in [
    ("steer", wrong.steer_lb, loads.steer_lb, limits.steer_lb, old_loads.steer_lb),
    ("drive", wrong.drive_lb, loads.drive_lb, limits.drive_lb, old_loads.drive_lb),
    ("trailer", wrong.trailer_lb, loads.trailer_lb, limits.trailer_lb, old_loads.trailer_lb),
  ] {
    load = printed else continue
    right = actual.with_commas() + reason(load, actual, limit, old_lb)
    lines.push(correction(label, load.with_commas(), right))
  }

  if wrong.gross_lb is some(gross) {
    lines.push(correction("gross", gross.with_commas(), loads.gross_lb().with_commas()))
  }

  if wrong.legal is some(legal) {
    lines.push(correction("legal", yes_or_no(legal), yes_or_no(not legal)))
  }

  if wrong.workable_holes is some(holes) {
    printed = hole_list(Set.of(holes).keys().sorted())
    lines.push(correction("workable holes", printed, hole_list(solution.workable_holes())))
  }

  if wrong.recommended_hole is some(printed) {
    right = hole_or_none(solution.recommended?.hole)
    lines.push(correction("recommended hole", hole_or_none(printed), right))
  }

  if wrong.reload is some(printed) {
    lines.push(correction("reload", reload_or_none(printed), reload_or_none(remedy?.reload)))
  }

  lines
}

pub fn summary(exercises: Size, corrections: Size) -> Text {
  claim result.bytes.starts_with(
    "{exercises.with_noun("exercise")}, {corrections.with_noun("printed answer")} to correct. "
  )

  "{exercises.with_noun("exercise")}, {corrections.with_noun("printed answer")} to correct. "
    + "The rounding allowance is {rounding_allowance_lb} lb on each axle group.\n"
}

fn correction(label: Str, printed: Str, right: Str) -> Text {
  "  Correct {label}: printed {printed}, should be {right}\n"
}

// Says why an axle load is corrected. If it would stand by itself, that can only be for the total.
fn reason(printed: Load, actual: Load, limit: Int?, old_lb: Load) -> Str {
  if recheck.is_right_alone(printed, actual, limit) { return " (so that the loads add up)" }

  is_old_answer = (printed - old_lb).abs() <= rounding_allowance_lb
    and (actual - old_lb).abs() > rounding_allowance_lb
  if is_old_answer { " (it took the cargo to be mid-trailer)" } else { "" }
}

fn limit_warning(shown: Loads, loads: Loads, limits: Limits) -> Text {
  claim result.bytes == warning_words(shown, loads, limits)

  var across = List<Str>()
  for (label, weight, actual, limit) in [
    ("steer", shown.steer_lb, loads.steer_lb, limits.steer_lb),
    ("drive", shown.drive_lb, loads.drive_lb, limits.drive_lb),
    ("trailer", shown.trailer_lb, loads.trailer_lb, limits.trailer_lb),
    ("gross", shown.gross_lb(), loads.gross_lb(), limits.gross_lb),
  ] {
    if truck.crosses_limit(weight, actual, limit) { across.push(label) }
  }

  if across.is_empty() { "" } else { " (on the wrong side of the limit: {across.join(", ")})" }
}

fn yes_or_no(answer: Bool) -> Str {
  if answer { "yes" } else { "no" }
}

fn hole_or_none(answer: Hole?) -> Text {
  if answer is some(hole) { "{hole}" } else { "none" }
}

fn reload_or_none(answer: Reload?) -> Text {
  claim if answer is some(advice) { result.bytes == reload_words(advice) } else { result == "none" }

  Reload { change, hole } = answer else return "none"
  action = match change {
    :move(pallet, to_in) => "move pallet {pallet} to {to_in} in"
    :swap(first, second) => "swap pallets {min(first, second)} and {max(first, second)}"
    :take_off(pallet) => "take off pallet {pallet}"
  }

  "{action} and use hole {hole}"
}

fn verdict(setting: Setting) -> Str {
  match (setting.meets_limits(), setting.tips) {
    (true, false) => "workable"
    (true, true) => "tips"
    (false, false) => "over a limit"
    (false, true) => "over a limit, and tips"
  }
}

fn load_table(setting: Setting, limits: Limits) -> Text {
  Setting { loads, excess, .. } = setting
  rows = [
    load_row("steer", loads.steer_lb, "lb", limits.steer_lb, excess.steer_lb),
    load_row("drive", loads.drive_lb, "lb", limits.drive_lb, excess.drive_lb),
    load_row("trailer", loads.trailer_lb, "lb", limits.trailer_lb, excess.trailer_lb),
    load_row("gross", loads.gross_lb(), "lb", limits.gross_lb, excess.gross_lb),
    load_row("span", setting.span_in, "in", limits.span_in, excess.span_in),
  ]
  unicode.format_table(rows, [:left, :right])
}

fn load_row(label: Str, value: Int, unit: Str, limit: Int?, excess: Int) -> List<Text> {
  var row: List<Text> = [label, "{value.with_commas()} {unit}"]
  if limit is some(most) { row.push("limit {most.with_commas()}") }
  if excess > 0 { row.push("over by {excess.with_commas()}") }
  row
}

fn advice(solution: Solution) -> Text {
  best = solution.recommended else {
    is_overweight = solution.given.excess.gross_lb > 0
    return if is_overweight { "take weight off" } else { "none, as sliding the axles isn't enough" }
  }

  holes_back = best.hole - solution.given.hole
  if holes_back == 0 { return "stay in hole {best.hole}" }

  direction = if holes_back > 0 { "back" } else { "forward" }
  "slide the axles {direction} to hole {best.hole} ({load_list(best.loads)})"
}

fn load_list(loads: Loads) -> Text {
  "steer {loads.steer_lb.with_commas()}, drive {loads.drive_lb.with_commas()}, "
    + "trailer {loads.trailer_lb.with_commas()}"
}

// Takes holes in rising order, and writes each run of them as a range.
fn hole_list(holes: [Hole]) -> Text {
  if holes.is_empty() { return "none" }

  runs_of(holes)
    .map(((first, last)) => if first == last { "{first}" } else { "{first} to {last}" })
    .join(", ")
}

// Returns the first and last hole of each run.
fn runs_of(holes: [Hole]) -> List<(Hole, Hole)> {
  claim every hole: Hole {
    holes.has(hole) == any run in result { run.0 <= hole <= run.1 }
  }

  var runs = List<(Hole, Hole)>()
  for hole in holes {
    invariant every run in runs { run.0 <= run.1 }

    if edit runs.last() is some(run) and run.1 + 1 == hole {
      run.1 = hole
    } else {
      runs.push((hole, hole))
    }
  }

  runs
}

fn indented(text: Str) -> Text { text.lines().map(line => "    {line}\n").join("") }

// Each wrong answer has one line, with what was printed and what's right. There are no others.
pub spec fn correction_lines(wrong: Printed, answers: Answers) -> [[u8]] {
  Answers { solution, remedy, old_loads, .. } = answers
  loads = solution.given.loads
  limits = answers.shipment.problem().limits
  load_line("steer", wrong.steer_lb, loads.steer_lb, limits.steer_lb, old_loads.steer_lb)
    + load_line("drive", wrong.drive_lb, loads.drive_lb, limits.drive_lb, old_loads.drive_lb)
    + load_line(
      "trailer",
      wrong.trailer_lb,
      loads.trailer_lb,
      limits.trailer_lb,
      old_loads.trailer_lb,
    )
    + gross_line(wrong.gross_lb, loads.steer_lb + loads.drive_lb + loads.trailer_lb)
    + legal_line(wrong.legal)
    + workable_line(wrong.workable_holes, solution)
    + recommended_line(wrong.recommended_hole, solution)
    + reload_line(wrong.reload, remedy)
}

spec fn load_line(label: [u8], printed: Int?, actual: Int, limit: Int?, old_lb: Int) -> [[u8]] {
  load = printed else return []
  cause: [u8] = if recheck.is_right_alone_spec(load, actual, limit) {
    " (so that the loads add up)"
  } else if is_blamed(load, actual, old_lb) {
    " (it took the cargo to be mid-trailer)"
  } else {
    ""
  }

  [line_of(label, decimal_with_commas(load), decimal_with_commas(actual) + cause)]
}

spec fn is_blamed(printed: Int, actual: Int, old_lb: Int) -> Bool {
  old_lb - 1 <= printed <= old_lb + 1 and not (old_lb - 1 <= actual <= old_lb + 1)
}

// Nobody is told that it was a mistake to take cargo to be mid-trailer when that's where it is.
pub proof fn centered_cargo_is_never_blamed(
  problem: Problem,
  span_in: Length,
  old_loads: Loads,
  printed: Int,
) {
  require old_module.is_centered(problem.rig, problem.cargo)
  require old_module.is_mid_trailer(problem.rig, span_in, problem.cargo.weight_lb, old_loads)

  spec loads = balance.axle_loads(problem.rig, problem.cargo, span_in)
  claim not is_blamed(printed, loads.steer_lb, old_loads.steer_lb)
    and not is_blamed(printed, loads.drive_lb, old_loads.drive_lb)
    and not is_blamed(printed, loads.trailer_lb, old_loads.trailer_lb)

  old_module.centered_loads_agree(problem.rig, problem.cargo, span_in, old_loads, loads)
}

spec fn gross_line(printed: Int?, actual: Int) -> [[u8]] {
  gross = printed else return []
  [line_of("gross", decimal_with_commas(gross), decimal_with_commas(actual))]
}

spec fn legal_line(printed: Bool?) -> [[u8]] {
  legal = printed else return []
  if legal { [line_of("legal", "yes", "no")] } else { [line_of("legal", "no", "yes")] }
}

spec fn workable_line(printed: List<Hole>?, solution: Solution) -> [[u8]] {
  holes = printed else return []
  [
    line_of(
      "workable holes",
      hole_list(Set.of(holes).keys().sorted()),
      hole_list(solution.workable_holes()),
    ),
  ]
}

spec fn recommended_line(printed: Hole??, solution: Solution) -> [[u8]] {
  advice = printed else return []
  said: [u8] = if advice is some(hole) { signed_decimal(hole) } else { "none" }
  right: [u8] = if solution.recommended is some(best) { signed_decimal(best.hole) } else { "none" }
  [line_of("recommended hole", said, right)]
}

spec fn reload_line(printed: Reload??, remedy: Remedy?) -> [[u8]] {
  advice = printed else return []
  said: [u8] = if advice is some(change) { reload_words(change) } else { "none" }
  right: [u8] = if remedy is some(best) { reload_words(best.reload) } else { "none" }
  [line_of("reload", said, right)]
}

spec fn remedy_line(remedy: Remedy?) -> [u8] {
  opaque
  Remedy { reload: advice, loads } =
    remedy else return "  Reload: none, as one change isn't enough\n"
  "  Reload: ".bytes
    + reload_words(advice)
    + " (steer "
    + decimal_with_commas(loads.steer_lb)
    + ", drive "
    + decimal_with_commas(loads.drive_lb)
    + ", trailer "
    + decimal_with_commas(loads.trailer_lb)
    + ")\n"
}

pub spec fn scale_line(loads: Loads, limits: Limits) -> [u8] {
  opaque
  shown = scale.reading(loads)
  "  On the scale: steer ".bytes
    + decimal_with_commas(shown.steer_lb)
    + ", drive "
    + decimal_with_commas(shown.drive_lb)
    + ", trailer "
    + decimal_with_commas(shown.trailer_lb)
    + ", gross "
    + decimal_with_commas(scale.nearest_step(loads.steer_lb + loads.drive_lb + loads.trailer_lb))
    + warning_words(shown, loads, limits)
    + "\n"
}

// It names each weight that passes its limit on the scale or in the key, but not in both.
spec fn warning_words(shown: Loads, loads: Loads, limits: Limits) -> [u8] {
  opaque
  names = name_if_across("steer", shown.steer_lb, loads.steer_lb, limits.steer_lb)
    + name_if_across("drive", shown.drive_lb, loads.drive_lb, limits.drive_lb)
    + name_if_across("trailer", shown.trailer_lb, loads.trailer_lb, limits.trailer_lb)
    + name_if_across("gross", shown.gross_lb(), loads.gross_lb(), limits.gross_lb)
  if names.is_empty() { return [] }
  " (on the wrong side of the limit: ".bytes + names.join(", ") + ")"
}

spec fn name_if_across(name: [u8], shown: Int, actual: Int, limit: Int?) -> [[u8]] {
  if slider.is_at_most(shown, limit) == slider.is_at_most(actual, limit) { [] } else { [name] }
}

// Unless the line has a warning, a trainee who checks the ticket against the limits agrees with the
// key.
pub proof fn no_ticket_misleads_silently(loads: Loads, limits: Limits, span_in: Length) {
  claim if warning_words(scale.reading(loads), loads, limits).is_empty() {
    slider.is_within(limits, scale.reading(loads), span_in)
      == slider.is_within(limits, loads, span_in)
  }
}

spec fn reload_words(advice: Reload) -> [u8] {
  opaque
  action: [u8] = match advice.change {
    :move(pallet, to_in) =>
      "move pallet ".bytes + signed_decimal(pallet) + " to " + signed_decimal(to_in) + " in"
    :swap(a, b) =>
      "swap pallets ".bytes + signed_decimal(min(a, b)) + " and " + signed_decimal(max(a, b))
    :take_off(pallet) => "take off pallet ".bytes + signed_decimal(pallet)
  }

  action + " and use hole " + signed_decimal(advice.hole)
}

spec fn line_of(label: [u8], printed: [u8], right: [u8]) -> [u8] {
  "  Correct ".bytes + label + ": printed " + printed + ", should be " + right + "\n"
}
