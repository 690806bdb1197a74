// Judges the three printed axle loads, which are wrong either by themselves or for their total.

part of recheck

pub data LoadCorrections {
  steer: LoadCorrection?,
  drive: LoadCorrection?,
  trailer: LoadCorrection?,
}

pub data LoadCorrection { printed: Load, right: Load, cause: Cause }

pub type Cause =
  | total        // It would be right by itself, but the three loads don't add up.
  | mid_trailer  // It took the cargo to be mid-trailer.
  | unknown

fn check_loads(printed: Printed, answers: Answers) -> LoadCorrections {
  spec actual = answers.solution.given.loads
  spec most = answers.shipment.problem().limits
  spec before = answers.old_loads
  spec exact = must_be_exact_spec(printed, actual, most)
  claim corrects_load(
    result.steer, printed.steer_lb, actual.steer_lb, most.steer_lb, before.steer_lb, exact,
  )
  claim corrects_load(
    result.drive, printed.drive_lb, actual.drive_lb, most.drive_lb, before.drive_lb, exact,
  )
  claim corrects_load(
    result.trailer, printed.trailer_lb, actual.trailer_lb, most.trailer_lb, before.trailer_lb,
    exact,
  )

  (loads, limits, old_loads) = (answers.loads(), answers.limits(), answers.old_loads)
  is_exact = must_be_exact(printed, loads, limits)
  LoadCorrections {
    steer: check_load(
      printed.steer_lb, loads.steer_lb, limits.steer_lb, old_loads.steer_lb, is_exact,
    ),
    drive: check_load(
      printed.drive_lb, loads.drive_lb, limits.drive_lb, old_loads.drive_lb, is_exact,
    ),
    trailer: check_load(
      printed.trailer_lb, loads.trailer_lb, limits.trailer_lb, old_loads.trailer_lb, is_exact,
    ),
  }
}

fn check_load(
  printed: Load?,
  actual: Load,
  limit: Int?,
  old_lb: Load,
  is_exact: Bool,
) -> LoadCorrection? {
  claim corrects_load(result, printed, actual, limit, old_lb, is_exact)

  load = try printed
  is_right = if is_exact { load == actual } else { is_right_alone(load, actual, limit) }
  if is_right { return none }

  LoadCorrection { printed: load, right: actual, cause: cause_of(load, actual, limit, old_lb) }
}

// A printed load is corrected exactly when it isn't right, and then to the real one.
spec fn corrects_load(
  correction: LoadCorrection?,
  printed: Int?,
  actual: Int,
  limit: Int?,
  old_lb: Int,
  is_exact: Bool,
) -> Bool {
  load = printed else return correction is none
  if is_right_load(load, actual, limit, is_exact) { return correction is none }
  correction is some(made)
    and made.printed == load
    and made.right == actual
    and made.cause == cause_of_spec(load, actual, limit, old_lb)
}

spec fn is_right_load(printed: Int?, actual: Int, limit: Int?, is_exact: Bool) -> Bool {
  if is_exact { printed == actual } else { is_right_alone_spec(printed, actual, limit) }
}

// Judges a load by itself. One that's within the allowance is still wrong if it would mislead about
// its limit.
fn is_right_alone(load: Load, actual: Load, limit: Int?) -> Bool {
  claim result == is_right_alone_spec(load, actual, limit)

  not truck.crosses_limit(load, actual, limit) and (load - actual).abs() <= rounding_allowance_lb
}

// The printed load is within a pound, and on the same side of its limit.
spec fn is_right_alone_spec(printed: Int?, actual: Int, limit: Int?) -> Bool {
  load = printed else return false
  if limit is some(most) and min(load, actual) <= most < max(load, actual) { return false }
  actual - 1 <= load <= actual + 1
}

// Three loads get no allowance if they'd miss the total once each had been judged by itself.
fn must_be_exact(printed: Printed, loads: Loads, limits: Limits) -> Bool {
  claim result == must_be_exact_spec(printed, loads, limits)

  steer_lb = printed.steer_lb else return false
  drive_lb = printed.drive_lb else return false
  trailer_lb = printed.trailer_lb else return false
  total_lb = corrected_alone(steer_lb, loads.steer_lb, limits.steer_lb)
    + corrected_alone(drive_lb, loads.drive_lb, limits.drive_lb)
    + corrected_alone(trailer_lb, loads.trailer_lb, limits.trailer_lb)
  total_lb != loads.gross_lb()
}

fn corrected_alone(load: Load, actual: Load, limit: Int?) -> Load {
  if is_right_alone(load, actual, limit) { load } else { actual }
}

// All three loads were printed, and the errors in those that are right alone don't cancel out.
spec fn must_be_exact_spec(printed: Printed, actual: Loads, limits: Limits) -> Bool {
  steer = printed.steer_lb else return false
  drive = printed.drive_lb else return false
  trailer = printed.trailer_lb else return false
  allowed_error(steer, actual.steer_lb, limits.steer_lb)
      + allowed_error(drive, actual.drive_lb, limits.drive_lb)
      + allowed_error(trailer, actual.trailer_lb, limits.trailer_lb)
    != 0
}

spec fn allowed_error(printed: Int, actual: Int, limit: Int?) -> Int {
  if is_right_alone_spec(printed, actual, limit) { printed - actual } else { 0 }
}

// Says why a load is corrected. If it would stand by itself, that can only be for the total.
fn cause_of(printed: Load, actual: Load, limit: Int?, old_lb: Load) -> Cause {
  claim result == cause_of_spec(printed, actual, limit, old_lb)

  if is_right_alone(printed, actual, limit) { return :total }
  if blame.is_blamed(printed, actual, old_lb) { :mid_trailer } else { :unknown }
}

spec fn cause_of_spec(printed: Int, actual: Int, limit: Int?, old_lb: Int) -> Cause {
  match (
    is_right_alone_spec(printed, actual, limit),
    blame.is_blamed_spec(printed, actual, old_lb),
  ) {
    (true, _) => :total
    (false, true) => :mid_trailer
    (false, false) => :unknown
  }
}
