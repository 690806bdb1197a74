// Rechecks the answers that were printed for an exercise.

import json { Json }
import ./answers { Answers }
import ./balance { rounding_allowance_lb }
import ./reload { Change, Reload, Remedy }
import ./shipment { Shipment }
import ./slider { Solution, loads_in, works_in }
import ./truck { Hole, Limits, Load, Loads }

// An answer that's left out wasn't printed. The first five are for the exercise's own hole.
pub data Printed {
  steer_lb: Load? = none,
  drive_lb: Load? = none,
  trailer_lb: Load? = none,
  gross_lb: Load? = none,
  legal: Bool? = none,
  workable_holes: List<Hole>? = none,  // in any order
  recommended_hole: Hole?? = none,  // null, which is some(none), says that no hole works
  reload: Reload?? = none,  // null says that none is needed, or that one change isn't enough
}

// Any other null is refused, so that it can't go unchecked as if it were left out.
Printed is Json { null_is_none = false }

// Returns just the printed answers that need correcting.
pub fn wrong_answers(printed: Printed, answers: Answers) -> Printed {
  spec problem = answers.shipment.problem()
  spec actual = answers.solution.given.loads
  spec is_exact = must_be_exact(printed, actual, problem.limits)
  claim marks(
    result.steer_lb,
    printed.steer_lb,
    is_right_load(printed.steer_lb, actual.steer_lb, problem.limits.steer_lb, is_exact),
  )
  claim marks(
    result.drive_lb,
    printed.drive_lb,
    is_right_load(printed.drive_lb, actual.drive_lb, problem.limits.drive_lb, is_exact),
  )
  claim marks(
    result.trailer_lb,
    printed.trailer_lb,
    is_right_load(printed.trailer_lb, actual.trailer_lb, problem.limits.trailer_lb, is_exact),
  )
  claim marks(
    result.gross_lb,
    printed.gross_lb,
    printed.gross_lb is some(gross)
      and gross == actual.steer_lb + actual.drive_lb + actual.trailer_lb,
  )
  claim marks(result.legal, printed.legal, printed.legal == answers.solution.given.is_workable())
  claim marks(
    result.workable_holes,
    printed.workable_holes,
    printed.workable_holes is some(holes)
      and every hole: Hole { holes.has(hole) == answers.solution.has_workable(hole) },
  )
  claim marks(result.recommended_hole, printed.recommended_hole, match printed.recommended_hole {
    some(some(hole)) => answers.solution.has_workable(hole)
    else => every hole: Hole { not answers.solution.has_workable(hole) }
  })

  claim marks(result.reload, printed.reload, match printed.reload {
    some(some(advice)) => (every hole: Hole { not answers.solution.has_workable(hole) })
      and answers.shipment is :stowed(stowage)
      and reload.works_after(stowage, advice.change, advice.hole)
      and (advice.change is not :take_off(_) or answers.remedy?.reload.change is some(:take_off(_)))
    else => answers.remedy is none
  })

  // Whatever the rules above say, a trainee who adds up the corrected loads gets the truck's
  // weight, and nobody is told to change a load that's the key's own.
  claim if (printed.steer_lb, printed.drive_lb, printed.trailer_lb)
      is (some(steer), some(drive), some(trailer)) {
    (if result.steer_lb is none { steer } else { actual.steer_lb })
        + (if result.drive_lb is none { drive } else { actual.drive_lb })
        + (if result.trailer_lb is none { trailer } else { actual.trailer_lb })
      == actual.steer_lb + actual.drive_lb + actual.trailer_lb
  }

  claim if printed.steer_lb == actual.steer_lb { result.steer_lb is none }
  claim if printed.drive_lb == actual.drive_lb { result.drive_lb is none }
  claim if printed.trailer_lb == actual.trailer_lb { result.trailer_lb is none }

  limits = answers.shipment.problem().limits
  loads = answers.solution.given.loads
  workable = Set.of(answers.solution.workable_holes())
  var wrong = Printed {
    steer_lb: unless(
      printed.steer_lb,
      load => is_right_alone(load, loads.steer_lb, limits.steer_lb),
    ),
    drive_lb: unless(
      printed.drive_lb,
      load => is_right_alone(load, loads.drive_lb, limits.drive_lb),
    ),
    trailer_lb: unless(
      printed.trailer_lb,
      load => is_right_alone(load, loads.trailer_lb, limits.trailer_lb),
    ),
    gross_lb: unless(printed.gross_lb, gross => gross == loads.gross_lb()),
    legal: unless(printed.legal, legal => legal == answers.solution.given.is_workable()),
    workable_holes: unless(printed.workable_holes, holes => Set.of(holes) == workable),
    recommended_hole: unless(printed.recommended_hole, advice => {
      if advice is some(hole) { workable.has(hole) } else { workable.is_empty() }
    }),
    reload: unless(printed.reload, answer => {
      advice = answer else return answers.remedy is none

      // The key takes a pallet off only if no move or swap would do.
      is_needless =
        advice.change is :take_off(_) and answers.remedy?.reload.change is not some(:take_off(_))
      workable.is_empty()
        and not is_needless
        and answers.shipment is :stowed(stowage)
        and advice.works(stowage)
    }),
  }

  // Three loads that would still miss the total get no allowance.
  if corrected_total(printed, wrong, loads) is some(total) and total != loads.gross_lb() {
    wrong.steer_lb = unless(printed.steer_lb, load => load == loads.steer_lb)
    wrong.drive_lb = unless(printed.drive_lb, load => load == loads.drive_lb)
    wrong.trailer_lb = unless(printed.trailer_lb, load => load == loads.trailer_lb)
  }

  wrong
}

// Judges a load by itself. One that's within the allowance is still wrong if it would mislead about
// its limit.
pub fn is_right_alone(load: Load, actual: Load, limit: Int?) -> Bool {
  not truck.crosses_limit(load, actual, limit) and (load - actual).abs() <= rounding_allowance_lb
}

// Adds up the printed loads, with the wrong ones corrected. It's none unless all three were
// printed.
fn corrected_total(printed: Printed, wrong: Printed, loads: Loads) -> Int? {
  steer_lb = if wrong.steer_lb is none { try printed.steer_lb } else { loads.steer_lb }
  drive_lb = if wrong.drive_lb is none { try printed.drive_lb } else { loads.drive_lb }
  trailer_lb = if wrong.trailer_lb is none { try printed.trailer_lb } else { loads.trailer_lb }
  steer_lb + drive_lb + trailer_lb
}

fn unless<T: Copy>(answer: T?, is_right: fn(T) -> Bool) -> T? {
  if is_right(try answer) { none } else { answer }
}

// An answer is marked for correction exactly when it isn't right.
spec fn marks<T: Exact>(marked: T?, printed: T?, is_right: Bool) -> Bool {
  if is_right { marked is none } else { marked == printed }
}

spec fn is_right_load(printed: Int?, actual: Int, limit: Int?, is_exact: Bool) -> Bool {
  if is_exact { printed == actual } else { is_right_alone_spec(printed, actual, limit) }
}

// All three loads were printed, and the errors in those that are near don't cancel out.
spec fn must_be_exact(printed: Printed, actual: Loads, limits: Limits) -> Bool {
  steer = printed.steer_lb else return false
  drive = printed.drive_lb else return false
  trailer = printed.trailer_lb else return false
  allowed_error(steer, actual.steer_lb, limits.steer_lb)
      + allowed_error(drive, actual.drive_lb, limits.drive_lb)
      + allowed_error(trailer, actual.trailer_lb, limits.trailer_lb)
    != 0
}

spec fn allowed_error(printed: Int, actual: Int, limit: Int?) -> Int {
  if is_right_alone_spec(printed, actual, limit) { printed - actual } else { 0 }
}

// The printed load is within a pound, and on the same side of its limit.
pub spec fn is_right_alone_spec(printed: Int?, actual: Int, limit: Int?) -> Bool {
  load = printed else return false
  if limit is some(most) and min(load, actual) <= most < max(load, actual) { return false }
  actual - 1 <= load <= actual + 1
}

// The number of answers that are here.
pub spec fn Printed.count(self) -> Int {
  Int(@steer_lb is not none)
    + Int(@drive_lb is not none)
    + Int(@trailer_lb is not none)
    + Int(@gross_lb is not none)
    + Int(@legal is not none)
    + Int(@workable_holes is not none)
    + Int(@recommended_hole is not none)
    + Int(@reload is not none)
}

// The number of an exercise's printed answers that are wrong, going by the exercise alone.
pub spec fn wrong_count(shipment: Shipment, printed: Printed) -> Int {
  opaque
  problem = shipment.problem()
  limits = problem.limits
  actual = loads_in(problem, problem.hole)
  Loads { steer_lb, drive_lb, trailer_lb } = actual
  is_exact = must_be_exact(printed, actual, limits)
  Int(
    printed.steer_lb is some(load) and not is_right_load(load, steer_lb, limits.steer_lb, is_exact)
  )
    + Int(
      printed.drive_lb is some(load)
        and not is_right_load(load, drive_lb, limits.drive_lb, is_exact)
    )
    + Int(
      printed.trailer_lb is some(load)
        and not is_right_load(load, trailer_lb, limits.trailer_lb, is_exact)
    )
    + Int(printed.gross_lb is some(gross) and gross != steer_lb + drive_lb + trailer_lb)
    + Int(printed.legal is some(legal) and legal != works_in(problem, problem.hole))
    + Int(
      printed.workable_holes is some(holes)
        and not every hole: Hole { holes.has(hole) == works_in(problem, hole) }
    )
    + Int(printed.recommended_hole is some(some(hole)) and not works_in(problem, hole))
    + Int(printed.recommended_hole is some(none) and any hole: Hole { works_in(problem, hole) })
    + Int(printed.reload is some(advice) and not is_right_reload(shipment, advice))
}

pub spec fn is_right_reload(shipment: Shipment, printed: Reload?) -> Bool {
  opaque
  :stowed(stowage) = shipment else return printed is none
  advice = printed else return reload.is_none_right(stowage)
  not slider.some_hole_works(stowage.problem)
    and reload.works_after(stowage, advice.change, advice.hole)
    and not (advice.change is :take_off(_) and reload.can_carry_all(stowage))
}

// The answers that are marked are those that are wrong, going by the exercise alone.
pub proof fn marks_the_wrong_answers(printed: Printed, answers: Answers) {
  spec shipment = answers.shipment
  spec wrong = wrong_answers(printed, answers)
  claim marks(
    wrong.reload,
    printed.reload,
    printed.reload is some(advice) and is_right_reload(shipment, advice),
  )
  claim wrong.count() == wrong_count(shipment, printed)

  // Whatever counts as right, no answer that stands leaves cargo behind that could be carried.
  claim if printed.reload is some(some(Reload { change: :take_off(_), .. }))
      and wrong.reload is none {
    every other: Change {
      if shipment is :stowed(stowage) and reload.helps(stowage, other) { other is :take_off(_) }
    }
  }
}

// Once the corrections are made, a second run finds nothing to correct.
pub proof fn corrections_settle(printed: Printed, answers: Answers) {
  spec wrong = wrong_answers(printed, answers)
  spec second = corrected(printed, wrong, answers.solution, answers.remedy)
  claim wrong_answers(second, answers).count() == 0
}

// The printed answers, with the key's own in place of those that are wrong.
spec fn corrected(
  printed: Printed,
  wrong: Printed,
  solution: Solution,
  remedy: Remedy?,
) -> Printed {
  Loads { steer_lb, drive_lb, trailer_lb } = solution.given.loads
  Printed {
    steer_lb: replaced(printed.steer_lb, wrong.steer_lb, steer_lb),
    drive_lb: replaced(printed.drive_lb, wrong.drive_lb, drive_lb),
    trailer_lb: replaced(printed.trailer_lb, wrong.trailer_lb, trailer_lb),
    gross_lb: replaced(printed.gross_lb, wrong.gross_lb, Load.of(steer_lb + drive_lb + trailer_lb)),
    legal: replaced(printed.legal, wrong.legal, solution.given.is_workable()),
    workable_holes: replaced(
      printed.workable_holes,
      wrong.workable_holes,
      solution.workable_holes(),
    ),
    recommended_hole: replaced(
      printed.recommended_hole,
      wrong.recommended_hole,
      some(solution.recommended?.hole),
    ),
    reload: replaced(printed.reload, wrong.reload, some(remedy?.reload)),
  }
}

spec fn replaced<T>(printed: T?, marked: T?, right: T?) -> T? {
  if marked is none { printed } else { right }
}
