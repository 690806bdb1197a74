// Words the "Correct" lines.

import ../recheck { Cause, Correction, Corrections, LoadCorrection }
import ../reload { Reload }
import ../truck { Hole }
import ./phrases { hole_list, reload_or_none, reload_words }

// Returns a line for each correction.
pub fn list(corrections: Corrections) -> List<Text> {
  claim result.size == corrections.count()
  claim result.map(line => line.bytes) == list_spec(corrections)

  var lines = List<Text>()
  if corrections.loads.steer is some(load) { lines.push(correct_load("steer", load)) }
  if corrections.loads.drive is some(load) { lines.push(correct_load("drive", load)) }
  if corrections.loads.trailer is some(load) { lines.push(correct_load("trailer", load)) }
  if corrections.gross is some(gross) {
    lines.push(correct("gross", gross.printed.with_commas(), gross.right.with_commas()))
  }

  if corrections.legal is some(legal) {
    lines.push(correct("legal", yes_or_no(legal.printed), yes_or_no(legal.right)))
  }

  if corrections.workable_holes is some(holes) {
    printed = hole_list(Set.of(holes.printed).keys().sorted())
    lines.push(correct("workable holes", printed, hole_list(holes.right)))
  }

  if corrections.recommended_hole is some(hole) {
    lines.push(correct("recommended hole", hole_or_none(hole.printed), hole_or_none(hole.right)))
  }

  if corrections.reload is some(advice) {
    lines.push(correct("reload", reload_or_none(advice.printed), reload_or_none(advice.right)))
  }

  lines
}

// Each correction has one line, with what was printed and what's right. There are no others.
pub spec fn list_spec(corrections: Corrections) -> [[u8]] {
  correct_load_spec("steer", corrections.loads.steer)
    + correct_load_spec("drive", corrections.loads.drive)
    + correct_load_spec("trailer", corrections.loads.trailer)
    + correct_gross_spec(corrections.gross)
    + correct_legal_spec(corrections.legal)
    + correct_workable_spec(corrections.workable_holes)
    + correct_recommended_spec(corrections.recommended_hole)
    + correct_reload_spec(corrections.reload)
}

fn correct(label: Str, printed: Str, right: Str) -> Text {
  "  Correct {label}: printed {printed}, should be {right}\n"
}

spec fn correct_spec(label: [u8], printed: [u8], right: [u8]) -> [u8] {
  "  Correct ".bytes + label + ": printed " + printed + ", should be " + right + "\n"
}

fn correct_load(label: Str, load: LoadCorrection) -> Text {
  correct(label, load.printed.with_commas(), load.right.with_commas() + reason(load.cause))
}

table reason(cause: Cause) -> Str {
  :total       => " (so that the loads add up)"
  :mid_trailer => " (it took the cargo to be mid-trailer)"
  :unknown     => ""
}

spec fn correct_load_spec(label: [u8], correction: LoadCorrection?) -> [[u8]] {
  load = correction else return []
  cause: [u8] = match load.cause {
    :total => " (so that the loads add up)"
    :mid_trailer => " (it took the cargo to be mid-trailer)"
    :unknown => ""
  }

  [correct_spec(label, decimal_with_commas(load.printed), decimal_with_commas(load.right) + cause)]
}

spec fn correct_gross_spec(correction: Correction<Int>?) -> [[u8]] {
  gross = correction else return []
  [correct_spec("gross", decimal_with_commas(gross.printed), decimal_with_commas(gross.right))]
}

fn yes_or_no(answer: Bool) -> Str {
  if answer { "yes" } else { "no" }
}

spec fn correct_legal_spec(correction: Correction<Bool>?) -> [[u8]] {
  legal = correction else return []
  said: [u8] = if legal.printed { "yes" } else { "no" }
  right: [u8] = if legal.right { "yes" } else { "no" }
  [correct_spec("legal", said, right)]
}

spec fn correct_workable_spec(correction: Correction<List<Hole>>?) -> [[u8]] {
  holes = correction else return []
  said = hole_list(Set.of(holes.printed).keys().sorted())
  [correct_spec("workable holes", said, hole_list(holes.right))]
}

fn hole_or_none(answer: Hole?) -> Text {
  if answer is some(hole) { "{hole}" } else { "none" }
}

spec fn correct_recommended_spec(correction: Correction<Hole?>?) -> [[u8]] {
  advice = correction else return []
  said: [u8] = if advice.printed is some(hole) { signed_decimal(hole) } else { "none" }
  right: [u8] = if advice.right is some(best) { signed_decimal(best) } else { "none" }
  [correct_spec("recommended hole", said, right)]
}

spec fn correct_reload_spec(correction: Correction<Reload?>?) -> [[u8]] {
  advice = correction else return []
  said: [u8] = if advice.printed is some(change) { reload_words(change) } else { "none" }
  right: [u8] = if advice.right is some(best) { reload_words(best) } else { "none" }
  [correct_spec("reload", said, right)]
}
