/* The school's axle load module, for a tractor with one semitrailer.
 * Weights are in pounds, and lengths are in inches. */
#ifndef AXLE_H
#define AXLE_H

enum axle_group { AXLE_STEER, AXLE_DRIVE, AXLE_TRAILER, AXLE_GROUPS };

struct axle_rig {
  double steer_weight, drive_weight; /* the tractor alone */
  double wheelbase;
  double fifth_wheel; /* ahead of the drive axles */
  double trailer_length;
  double kingpin;                  /* from the nose */
  double body_weight, body_center; /* the empty trailer without its axles, from the nose */
  double slider_weight;            /* the trailer's axles */
  double span;                     /* from the kingpin to the trailer's axles */
};

/* Any limit may be AXLE_NO_LIMIT. */
#define AXLE_NO_LIMIT (-1)

struct axle_limits {
  long long group[AXLE_GROUPS];
  long long gross;
  long long span;
};

/* Works out the load on each group, taking all cargo to sit in the middle of the trailer.
 * Each load is rounded by itself, so together they may miss the total by a pound. */
void axle_loads(const struct axle_rig *rig, double cargo, long long loads[AXLE_GROUPS]);

/* Returns how far each limit is exceeded, which is 0 for one that's met. */
struct axle_limits axle_check(const long long loads[AXLE_GROUPS], long long span,
                              const struct axle_limits *limits);

#endif
