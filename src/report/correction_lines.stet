// Words the "Correct" lines.

import ../answers { Answers }
import ../blame
import ../recheck { Printed }
import ../reload { Reload, Remedy }
import ../slider { Solution }
import ../truck { Hole, Load }
import ./phrases { hole_list, reload_or_none, reload_words }

// Returns a line for each wrong answer.
pub fn list(wrong: Printed, answers: Answers) -> List<Text> {
  claim result.size == wrong.count()
  claim result.map(line => line.bytes) == list_spec(wrong, answers)

  Answers { solution, remedy, old_loads, .. } = answers
  loads = answers.loads()
  limits = answers.limits()
  var lines = List<Text>()
  for (label, printed, actual, limit, old_lb) in [
    ("steer", wrong.steer_lb, loads.steer_lb, limits.steer_lb, old_loads.steer_lb),
    ("drive", wrong.drive_lb, loads.drive_lb, limits.drive_lb, old_loads.drive_lb),
    ("trailer", wrong.trailer_lb, loads.trailer_lb, limits.trailer_lb, old_loads.trailer_lb),
  ] {
    load = printed else continue
    right = actual.with_commas() + reason(load, actual, limit, old_lb)
    lines.push(correction(label, load.with_commas(), right))
  }

  if wrong.gross_lb is some(gross) {
    lines.push(correction("gross", gross.with_commas(), loads.gross_lb().with_commas()))
  }

  if wrong.legal is some(legal) {
    lines.push(correction("legal", yes_or_no(legal), yes_or_no(not legal)))
  }

  if wrong.workable_holes is some(holes) {
    printed = hole_list(Set.of(holes).keys().sorted())
    lines.push(correction("workable holes", printed, hole_list(solution.workable_holes())))
  }

  if wrong.recommended_hole is some(printed) {
    right = hole_or_none(solution.recommended?.hole)
    lines.push(correction("recommended hole", hole_or_none(printed), right))
  }

  if wrong.reload is some(printed) {
    lines.push(correction("reload", reload_or_none(printed), reload_or_none(remedy?.reload)))
  }

  lines
}

fn correction(label: Str, printed: Str, right: Str) -> Text {
  "  Correct {label}: printed {printed}, should be {right}\n"
}

// Says why an axle load is corrected. If it would stand by itself, that can only be for the total.
fn reason(printed: Load, actual: Load, limit: Int?, old_lb: Load) -> Str {
  if recheck.is_right_alone(printed, actual, limit) { return " (so that the loads add up)" }

  if blame.is_blamed(printed, actual, old_lb) {
    " (it took the cargo to be mid-trailer)"
  } else {
    ""
  }
}

fn yes_or_no(answer: Bool) -> Str {
  if answer { "yes" } else { "no" }
}

fn hole_or_none(answer: Hole?) -> Text {
  if answer is some(hole) { "{hole}" } else { "none" }
}

// Each wrong answer has one line, with what was printed and what's right. There are no others.
pub spec fn list_spec(wrong: Printed, answers: Answers) -> [[u8]] {
  Answers { solution, remedy, old_loads, .. } = answers
  loads = solution.given.loads
  limits = answers.shipment.problem().limits
  load_line("steer", wrong.steer_lb, loads.steer_lb, limits.steer_lb, old_loads.steer_lb)
    + load_line("drive", wrong.drive_lb, loads.drive_lb, limits.drive_lb, old_loads.drive_lb)
    + load_line(
      "trailer",
      wrong.trailer_lb,
      loads.trailer_lb,
      limits.trailer_lb,
      old_loads.trailer_lb,
    )
    + gross_line(wrong.gross_lb, loads.steer_lb + loads.drive_lb + loads.trailer_lb)
    + legal_line(wrong.legal)
    + workable_line(wrong.workable_holes, solution)
    + recommended_line(wrong.recommended_hole, solution)
    + correct_reload_line(wrong.reload, remedy)
}

spec fn load_line(label: [u8], printed: Int?, actual: Int, limit: Int?, old_lb: Int) -> [[u8]] {
  load = printed else return []
  cause: [u8] = if recheck.is_right_alone_spec(load, actual, limit) {
    " (so that the loads add up)"
  } else if blame.is_blamed_spec(load, actual, old_lb) {
    " (it took the cargo to be mid-trailer)"
  } else {
    ""
  }

  [line_of(label, decimal_with_commas(load), decimal_with_commas(actual) + cause)]
}

spec fn gross_line(printed: Int?, actual: Int) -> [[u8]] {
  gross = printed else return []
  [line_of("gross", decimal_with_commas(gross), decimal_with_commas(actual))]
}

spec fn legal_line(printed: Bool?) -> [[u8]] {
  legal = printed else return []
  if legal { [line_of("legal", "yes", "no")] } else { [line_of("legal", "no", "yes")] }
}

spec fn workable_line(printed: List<Hole>?, solution: Solution) -> [[u8]] {
  holes = printed else return []
  [
    line_of(
      "workable holes",
      hole_list(Set.of(holes).keys().sorted()),
      hole_list(solution.workable_holes()),
    ),
  ]
}

spec fn recommended_line(printed: Hole??, solution: Solution) -> [[u8]] {
  advice = printed else return []
  said: [u8] = if advice is some(hole) { signed_decimal(hole) } else { "none" }
  right: [u8] = if solution.recommended is some(best) { signed_decimal(best.hole) } else { "none" }
  [line_of("recommended hole", said, right)]
}

spec fn correct_reload_line(printed: Reload??, remedy: Remedy?) -> [[u8]] {
  advice = printed else return []
  said: [u8] = if advice is some(change) { reload_words(change) } else { "none" }
  right: [u8] = if remedy is some(best) { reload_words(best.reload) } else { "none" }
  [line_of("reload", said, right)]
}

spec fn line_of(label: [u8], printed: [u8], right: [u8]) -> [u8] {
  "  Correct ".bytes + label + ": printed " + printed + ", should be " + right + "\n"
}
