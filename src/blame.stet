// Decides when a wrong printed load is put down to the old calculation.

import ./balance { rounding_allowance_lb }
import ./old_module
import ./slider { Problem }
import ./truck { Length, Load, Loads }

// The printed load agrees with the old one, and the real load doesn't.
pub fn is_blamed(printed: Load, actual: Load, old_lb: Load) -> Bool {
  claim result == is_blamed_spec(printed, actual, old_lb)

  (printed - old_lb).abs() <= rounding_allowance_lb
    and (actual - old_lb).abs() > rounding_allowance_lb
}

pub spec fn is_blamed_spec(printed: Int, actual: Int, old_lb: Int) -> Bool {
  old_lb - 1 <= printed <= old_lb + 1 and not (old_lb - 1 <= actual <= old_lb + 1)
}

// Nobody is told that it was a mistake to take cargo to be mid-trailer when that's where it is.
pub proof fn centered_cargo_is_never_blamed(
  problem: Problem,
  span_in: Length,
  old_loads: Loads,
  printed: Int,
) {
  require old_module.is_centered(problem.rig, problem.cargo)
  require old_module.is_mid_trailer(problem.rig, span_in, problem.cargo.weight_lb, old_loads)

  spec loads = balance.axle_loads(problem.rig, problem.cargo, span_in)
  claim not is_blamed_spec(printed, loads.steer_lb, old_loads.steer_lb)
    and not is_blamed_spec(printed, loads.drive_lb, old_loads.drive_lb)
    and not is_blamed_spec(printed, loads.trailer_lb, old_loads.trailer_lb)

  old_module.centered_loads_agree(problem.rig, problem.cargo, span_in, old_loads, loads)
}
