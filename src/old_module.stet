// The school's older C module, which is in legacy/. old_module.c answers this port by calling it.

import ./truck { Length, Limits, Loads, Pounds, Rig }

// How far each limit is exceeded. It's 0 for a limit that's met, or that wasn't supplied.
pub data Excess {
  steer_lb: Size = 0,
  drive_lb: Size = 0,
  trailer_lb: Size = 0,
  gross_lb: Size = 0,
  span_in: Size = 0,
}

pub port OldModule {
  // The old weight calculation, which takes all cargo to sit in the middle of the trailer.
  mid_trailer_loads(rig: Rig, span_in: Length, cargo_lb: Pounds) readonly -> Loads

  check_limits(loads: Loads, span_in: Length, limits: Limits) readonly -> Excess
    // Nothing is proved about C, so each of its answers is tested against this.
    guarded claim result.steer_lb == amount_over(loads.steer_lb, limits.steer_lb)
      and result.drive_lb == amount_over(loads.drive_lb, limits.drive_lb)
      and result.trailer_lb == amount_over(loads.trailer_lb, limits.trailer_lb)
      and result.gross_lb == amount_over(loads.gross_lb(), limits.gross_lb)
      and result.span_in == amount_over(span_in, limits.span_in)
}

fn amount_over(value: Int, limit: Int?) -> Int {
  if limit is some(most) and value > most { value - most } else { 0 }
}
