// The school's older C module, which is in legacy/. old_module.c answers this port by calling it.

import ./balance { Cargo }
import ./truck { Length, Limits, Loads, Pounds, Rig }

// How far each limit is exceeded. It's 0 for a limit that's met, or that wasn't supplied.
pub data Excess {
  steer_lb: Size = 0,
  drive_lb: Size = 0,
  trailer_lb: Size = 0,
  gross_lb: Size = 0,
  span_in: Size = 0,
}

pub port OldModule {
  // The old weight calculation, which takes all cargo to sit in the middle of the trailer.
  mid_trailer_loads(rig: Rig, span_in: Length, cargo_lb: Pounds) readonly -> Loads
    // Nothing is proved about C, so each of its answers is tested against these claims.
    guarded claim is_mid_trailer(rig, span_in, cargo_lb, result)

  check_limits(loads: Loads, span_in: Length, limits: Limits) readonly -> Excess
    guarded claim result.steer_lb == amount_over(loads.steer_lb, limits.steer_lb)
      and result.drive_lb == amount_over(loads.drive_lb, limits.drive_lb)
      and result.trailer_lb == amount_over(loads.trailer_lb, limits.trailer_lb)
      and result.gross_lb == amount_over(loads.gross_lb(), limits.gross_lb)
      and result.span_in == amount_over(span_in, limits.span_in)
}

fn amount_over(value: Int, limit: Int?) -> Int {
  if limit is some(most) and value > most { value - most } else { 0 }
}

// Says that each load is less than a pound from the exact lever balance for cargo in the middle of
// the trailer. Moments are doubled, since that middle may be on a half inch.
pub fn is_mid_trailer(rig: Rig, span_in: Length, cargo_lb: Pounds, loads: Loads) -> Bool {
  claim never panics

  Rig { tractor, trailer } = rig
  rear = cargo_lb * (trailer.length_in - 2 * trailer.kingpin_in)
    + 2 * trailer.body_lb * (trailer.body_center_in - trailer.kingpin_in)
  kingpin = 2 * (cargo_lb + trailer.body_lb) * span_in - rear
  steer = kingpin * tractor.fifth_wheel_in
  drive = kingpin * tractor.wheelbase_in - steer
  both_levers = 2 * span_in * tractor.wheelbase_in

  is_within_a_pound(loads.trailer_lb - trailer.slider.weight_lb, rear, 2 * span_in)
    and is_within_a_pound(loads.steer_lb - tractor.steer_lb, steer, both_levers)
    and is_within_a_pound(loads.drive_lb - tractor.drive_lb, drive, both_levers)
}

// A wrong load may be far too large to multiply in 64 bits.
fn is_within_a_pound(pounds: i128, numerator: i128, denominator: i128) -> Bool {
  -denominator < pounds * denominator - numerator < denominator
}

// Returns the loads that the old calculation gives for this cargo, wherever it stands.
pub fn old_loads(rig: Rig, cargo: Cargo, span_in: Length) -> Loads {
  claim is_mid_trailer(rig, span_in, cargo.weight_lb, result)
  claim if is_centered(rig, cargo) { agree(result, balance.axle_loads(rig, cargo, span_in)) }

  loads = OldModule.mid_trailer_loads(rig, span_in, cargo.weight_lb)
  proof centered_loads_agree(rig, cargo, span_in, loads, balance.axle_loads(rig, cargo, span_in))
  loads
}

// The cargo's center of weight is halfway along the trailer, however the pallets are spread.
pub spec fn is_centered(rig: Rig, cargo: Cargo) -> Bool {
  2 * cargo.moment == cargo.weight_lb * rig.trailer.length_in
}

// The allowance is written out, so that raising the program's own can't loosen the claim.
pub spec fn agree(before: Loads, after: Loads) -> Bool {
  -1 <= before.steer_lb - after.steer_lb <= 1
    and -1 <= before.drive_lb - after.drive_lb <= 1
    and -1 <= before.trailer_lb - after.trailer_lb <= 1
}

// For centered cargo, both calculations are less than a pound from the same exact values.
pub proof fn centered_loads_agree(
  rig: Rig,
  cargo: Cargo,
  span_in: Length,
  before: Loads,
  after: Loads,
) {
  require is_mid_trailer(rig, span_in, cargo.weight_lb, before)
  require balance.is_balanced(rig, cargo, span_in, after)
  claim if is_centered(rig, cargo) { agree(before, after) }

  if not is_centered(rig, cargo) { return }

  Rig { tractor, trailer } = rig
  rear = balance.about_kingpin(rig, cargo)
  kingpin = (cargo.weight_lb + trailer.body_lb) * span_in - rear
  steer = kingpin * tractor.fifth_wheel_in
  both_levers = span_in * tractor.wheelbase_in

  slider_lb = trailer.slider.weight_lb
  a_pound_apart(before.trailer_lb - slider_lb, after.trailer_lb - slider_lb, rear, span_in)
  a_pound_apart(
    before.steer_lb - tractor.steer_lb,
    after.steer_lb - tractor.steer_lb,
    steer,
    both_levers,
  )
  a_pound_apart(
    before.drive_lb - tractor.drive_lb,
    after.drive_lb - tractor.drive_lb,
    kingpin * tractor.wheelbase_in - steer,
    both_levers,
  )
}

// Two whole numbers that are each less than 1 from a fraction are at most 1 apart.
proof fn a_pound_apart(first: Int, second: Int, numerator: Int, denominator: Int) {
  require -denominator < first * denominator - numerator < denominator
  require -denominator < second * denominator - numerator < denominator
  claim -1 <= first - second <= 1
}
