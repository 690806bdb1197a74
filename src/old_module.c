// The C side of old_module.stet. It only converts between Stet's records and the old module's.
// files: legacy
// cc: -Ilegacy legacy/axle.c -lm
#include "axle.h"
#include "stet.h"

static Loads old_module_mid_trailer_loads(Rig rig, int64_t span_in, int64_t cargo_lb) {
  struct axle_rig old_rig = {
      .steer_weight = rig.tractor.steer_lb,
      .drive_weight = rig.tractor.drive_lb,
      .wheelbase = rig.tractor.wheelbase_in,
      .fifth_wheel = rig.tractor.fifth_wheel_in,
      .trailer_length = rig.trailer.length_in,
      .kingpin = rig.trailer.kingpin_in,
      .body_weight = rig.trailer.body_lb,
      .body_center = rig.trailer.body_center_in,
      .slider_weight = rig.trailer.slider.weight_lb,
      .span = span_in,
  };
  long long loads[AXLE_GROUPS];
  axle_loads(&old_rig, cargo_lb, loads);

  return (Loads){
      .steer_lb = loads[AXLE_STEER],
      .drive_lb = loads[AXLE_DRIVE],
      .trailer_lb = loads[AXLE_TRAILER],
  };
}

static long long old_limit(IntOrNone limit) { return limit.is_some ? limit.value : AXLE_NO_LIMIT; }

static Excess old_module_check_limits(Loads loads, int64_t span_in, Limits limits) {
  long long old_loads[AXLE_GROUPS] = {
      [AXLE_STEER] = loads.steer_lb,
      [AXLE_DRIVE] = loads.drive_lb,
      [AXLE_TRAILER] = loads.trailer_lb,
  };
  struct axle_limits old_limits = {
      .group[AXLE_STEER] = old_limit(limits.steer_lb),
      .group[AXLE_DRIVE] = old_limit(limits.drive_lb),
      .group[AXLE_TRAILER] = old_limit(limits.trailer_lb),
      .gross = old_limit(limits.gross_lb),
      .span = old_limit(limits.span_in),
  };
  struct axle_limits over = axle_check(old_loads, span_in, &old_limits);

  return (Excess){
      .steer_lb = over.group[AXLE_STEER],
      .drive_lb = over.group[AXLE_DRIVE],
      .trailer_lb = over.group[AXLE_TRAILER],
      .gross_lb = over.gross,
      .span_in = over.span,
  };
}
