#include "axle.h"

#include <math.h>

void axle_loads(const struct axle_rig *rig, double cargo, long long loads[AXLE_GROUPS]) {
  double cargo_arm = rig->trailer_length / 2 - rig->kingpin;
  double body_arm = rig->body_center - rig->kingpin;
  double on_trailer = (cargo * cargo_arm + rig->body_weight * body_arm) / rig->span;
  double on_kingpin = cargo + rig->body_weight - on_trailer;
  double on_steer = on_kingpin * rig->fifth_wheel / rig->wheelbase;

  loads[AXLE_STEER] = llround(rig->steer_weight + on_steer);
  loads[AXLE_DRIVE] = llround(rig->drive_weight + on_kingpin - on_steer);
  loads[AXLE_TRAILER] = llround(rig->slider_weight + on_trailer);
}

static long long excess(long long value, long long limit) {
  return limit != AXLE_NO_LIMIT && value > limit ? value - limit : 0;
}

struct axle_limits axle_check(const long long loads[AXLE_GROUPS], long long span,
                              const struct axle_limits *limits) {
  struct axle_limits over;
  long long gross = 0;

  for (int group = 0; group < AXLE_GROUPS; group++) {
    over.group[group] = excess(loads[group], limits->group[group]);
    gross += loads[group];
  }
  over.gross = excess(gross, limits->gross);
  over.span = excess(span, limits->span);
  return over;
}
