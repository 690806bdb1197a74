// Rechecks the answers that were printed for an exercise.

part recheck/loads

import json { Json }
import ./answers { Answers }
import ./balance { rounding_allowance_lb }
import ./blame
import ./reload { Change, Reload }
import ./shipment { Shipment }
import ./slider { loads_in, works_in }
import ./truck { Hole, Limits, Load, Loads }

// An answer that's left out wasn't printed. The first five are for the exercise's own hole.
pub data Printed {
  steer_lb: Load? = none,
  drive_lb: Load? = none,
  trailer_lb: Load? = none,
  gross_lb: Load? = none,
  legal: Bool? = none,
  workable_holes: List<Hole>? = none,  // in any order
  recommended_hole: Hole?? = none,  // null, which is some(none), says that no hole works
  reload: Reload?? = none,  // null says that none is needed, or that one change isn't enough
}

// Any other null is refused, so that it can't go unchecked as if it were left out.
Printed is Json { null_is_none = false }

// A printed answer that's wrong, and the key's own.
pub data Correction<T> { printed: T, right: T }

// Each is none if its answer is right, or wasn't printed.
pub data Corrections {
  loads: LoadCorrections,
  gross: Correction<Int>?,
  legal: Correction<Bool>?,
  workable_holes: Correction<List<Hole>>?,
  recommended_hole: Correction<Hole?>?,
  reload: Correction<Reload?>?,
}

pub fn check(printed: Printed, answers: Answers) -> Corrections {
  // Each answer's rule is claimed by the function that judges it, and nothing overrules that.
  claim result.loads == check_loads(printed, answers)
    and result.gross == check_gross(printed, answers)
    and result.legal == check_legal(printed, answers)
    and result.workable_holes == check_workable_holes(printed, answers)
    and result.recommended_hole == check_recommended_hole(printed, answers)
    and result.reload == check_reload(printed, answers)

  claim result.count() == wrong_count(answers.shipment, printed)

  // Whatever the rules say, a trainee who adds up the corrected loads gets the truck's weight.
  spec actual = answers.solution.given.loads
  claim if (printed.steer_lb, printed.drive_lb, printed.trailer_lb)
      is (some(steer), some(drive), some(trailer)) {
    (result.loads.steer?.right else steer)
        + (result.loads.drive?.right else drive)
        + (result.loads.trailer?.right else trailer)
      == actual.steer_lb + actual.drive_lb + actual.trailer_lb
  }

  // Nobody is told to change a load that's the key's own.
  claim if printed.steer_lb == actual.steer_lb { result.loads.steer is none }
  claim if printed.drive_lb == actual.drive_lb { result.loads.drive is none }
  claim if printed.trailer_lb == actual.trailer_lb { result.loads.trailer is none }

  // No answer that stands leaves cargo behind that could be carried.
  claim if printed.reload is some(some(Reload { change: :take_off(_), .. }))
      and result.reload is none
      and answers.shipment is :stowed(stowage) {
    every other: Change {
      if reload.helps(stowage, other) { other is :take_off(_) }
    }
  }

  Corrections {
    loads: check_loads(printed, answers),
    gross: check_gross(printed, answers),
    legal: check_legal(printed, answers),
    workable_holes: check_workable_holes(printed, answers),
    recommended_hole: check_recommended_hole(printed, answers),
    reload: check_reload(printed, answers),
  }
}

fn check_gross(printed: Printed, answers: Answers) -> Correction<Int>? {
  spec actual = answers.solution.given.loads
  spec total_lb = actual.steer_lb + actual.drive_lb + actual.trailer_lb
  claim corrects(
    result,
    printed.gross_lb,
    total_lb,
    printed.gross_lb is some(gross) and gross == total_lb,
  )

  right = answers.loads().gross_lb()
  correct_unless<Int>(try printed.gross_lb, right, gross => gross == right)
}

fn check_legal(printed: Printed, answers: Answers) -> Correction<Bool>? {
  spec is_legal = answers.solution.given.is_workable()
  claim corrects(result, printed.legal, is_legal, printed.legal == is_legal)

  right = answers.solution.given.is_workable()
  correct_unless(try printed.legal, right, legal => legal == right)
}

fn check_workable_holes(printed: Printed, answers: Answers) -> Correction<List<Hole>>? {
  claim corrects(
    result,
    printed.workable_holes,
    answers.solution.workable_holes(),
    printed.workable_holes is some(holes)
      and every hole: Hole { holes.has(hole) == answers.solution.has_workable(hole) },
  )

  right = answers.solution.workable_holes()
  correct_unless(try printed.workable_holes, right, holes => Set.of(holes) == Set.of(right))
}

// Any workable hole is right, even if the key recommends another.
fn check_recommended_hole(printed: Printed, answers: Answers) -> Correction<Hole?>? {
  claim corrects(
    result,
    printed.recommended_hole,
    answers.solution.recommended?.hole,
    match printed.recommended_hole {
      some(some(hole)) => answers.solution.has_workable(hole)
      else => every hole: Hole { not answers.solution.has_workable(hole) }
    },
  )

  correct_unless(try printed.recommended_hole, answers.solution.recommended?.hole, advice => {
    workable = answers.solution.workable_holes()
    if advice is some(hole) { workable.has(hole) } else { workable.is_empty() }
  })
}

fn check_reload(printed: Printed, answers: Answers) -> Correction<Reload?>? {
  claim corrects(
    result,
    printed.reload,
    answers.remedy?.reload,
    printed.reload is some(advice) and is_right_reload_spec(answers.shipment, advice),
  )

  correct_unless(
    try printed.reload,
    answers.remedy?.reload,
    advice => is_right_reload(answers, advice),
  )
}

// A change needn't be the key's, but it has to be needed, and to work.
fn is_right_reload(answers: Answers, printed: Reload?) -> Bool {
  claim result == is_right_reload_spec(answers.shipment, printed)

  advice = printed else return answers.remedy is none
  :stowed(stowage) = answers.shipment else return false

  // The key takes a pallet off only if no move or swap would do.
  is_needless =
    advice.change is :take_off(_) and answers.remedy?.reload.change is not some(:take_off(_))
  answers.solution.recommended is none and not is_needless and advice.works(stowage)
}

spec fn is_right_reload_spec(shipment: Shipment, printed: Reload?) -> Bool {
  opaque
  :stowed(stowage) = shipment else return printed is none
  advice = printed else return reload.is_none_right(stowage)
  not slider.some_hole_works(stowage.problem)
    and reload.works_after(stowage, advice.change, advice.hole)
    and not (advice.change is :take_off(_) and reload.can_carry_all(stowage))
}

fn correct_unless<T: Copy>(printed: T, right: T, is_right: fn(T) -> Bool) -> Correction<T>? {
  if is_right(printed) { none } else { Correction { printed, right } }
}

// A printed answer is corrected exactly when it isn't right, and then to `right`.
spec fn corrects<T: Equal>(
  correction: Correction<T>?,
  printed: T?,
  right: T,
  is_right: Bool,
) -> Bool {
  answer = printed else return correction is none
  if is_right { return correction is none }
  correction is some(made) and made.printed == answer and made.right == right
}

pub spec fn Corrections.count(self) -> Int {
  Int(@loads.steer is not none)
    + Int(@loads.drive is not none)
    + Int(@loads.trailer is not none)
    + Int(@gross is not none)
    + Int(@legal is not none)
    + Int(@workable_holes is not none)
    + Int(@recommended_hole is not none)
    + Int(@reload is not none)
}

// The number of an exercise's printed answers that are wrong, going by the exercise alone.
pub spec fn wrong_count(shipment: Shipment, printed: Printed) -> Int {
  opaque
  problem = shipment.problem()
  limits = problem.limits
  actual = loads_in(problem, problem.hole)
  Loads { steer_lb, drive_lb, trailer_lb } = actual
  is_exact = must_be_exact_spec(printed, actual, limits)
  Int(
    printed.steer_lb is some(load) and not is_right_load(load, steer_lb, limits.steer_lb, is_exact)
  )
    + Int(
      printed.drive_lb is some(load)
        and not is_right_load(load, drive_lb, limits.drive_lb, is_exact)
    )
    + Int(
      printed.trailer_lb is some(load)
        and not is_right_load(load, trailer_lb, limits.trailer_lb, is_exact)
    )
    + Int(printed.gross_lb is some(gross) and gross != steer_lb + drive_lb + trailer_lb)
    + Int(printed.legal is some(legal) and legal != works_in(problem, problem.hole))
    + Int(
      printed.workable_holes is some(holes)
        and not every hole: Hole { holes.has(hole) == works_in(problem, hole) }
    )
    + Int(printed.recommended_hole is some(some(hole)) and not works_in(problem, hole))
    + Int(printed.recommended_hole is some(none) and any hole: Hole { works_in(problem, hole) })
    + Int(printed.reload is some(advice) and not is_right_reload_spec(shipment, advice))
}

// Once the corrections are made, a second run finds nothing to correct.
pub proof fn corrections_settle(printed: Printed, answers: Answers) {
  claim check(corrected(printed, check(printed, answers)), answers).count() == 0
}

// The printed answers, with the key's own in place of those that are wrong.
spec fn corrected(printed: Printed, made: Corrections) -> Printed {
  Printed {
    steer_lb: made.loads.steer?.right else printed.steer_lb,
    drive_lb: made.loads.drive?.right else printed.drive_lb,
    trailer_lb: made.loads.trailer?.right else printed.trailer_lb,
    gross_lb: if made.gross is some(gross) { Load.of(gross.right) } else { printed.gross_lb },
    legal: replaced(printed.legal, made.legal),
    workable_holes: replaced(printed.workable_holes, made.workable_holes),
    recommended_hole: replaced(printed.recommended_hole, made.recommended_hole),
    reload: replaced(printed.reload, made.reload),
  }
}

spec fn replaced<T>(printed: T?, correction: Correction<T>?) -> T? {
  if correction is some(made) { some(made.right) } else { printed }
}
