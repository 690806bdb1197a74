// A tractor with one semitrailer, the loads on its axles and the limits on those.

import json { Json }

// These are far beyond any truck. They keep the lever balances exact in 64 bits, and the old
// module's floating point well within a pound.
pub type Pounds = Int where 0 <= it <= 1_000_000_000
pub type Inches = Int where 0 <= it <= 10_000
pub type Length = Int where 1 <= it <= 10_000
pub type Offset = Int where -10_000 <= it <= 10_000

// Holes are numbered from the front. They're at least an inch apart, so no trailer has more.
pub type Hole = Int where 1 <= it <= 10_000

// The weight on an axle group. It's negative if the group would have to be held down.
pub type Load = Int where -1_000_000_000_000_000 <= it <= 1_000_000_000_000_000

pub data Tractor {
  steer_lb: Pounds,  // as weighed with no trailer
  drive_lb: Pounds,
  wheelbase_in: Length,    // from the steer axle to the middle of the drive axles
  fifth_wheel_in: Offset,  // ahead of the middle of the drive axles
}
  where -wheelbase_in <= fifth_wheel_in <= wheelbase_in,
    "the fifth wheel is more than a wheelbase from the drive axles"

// The trailer's axles, which slide as one group and lock in evenly spaced holes.
pub data Slider {
  weight_lb: Pounds,
  first_hole_in: Length,  // from the kingpin to the middle of the axles
  spacing_in: Length,
  holes: Hole,
}

// Places on the trailer are measured back from its nose.
pub data Trailer {
  length_in: Length,
  kingpin_in: Inches,
  body_lb: Pounds,  // empty, and without the slider
  body_center_in: Inches,
  slider: Slider,
}
  where body_center_in <= length_in, "the body's center is behind the trailer",
    kingpin_in + slider.first_hole_in + (slider.holes - 1) * slider.spacing_in <= length_in,
    "the last hole is behind the trailer"

pub data Rig { tractor: Tractor, trailer: Trailer }

pub data Loads { steer_lb: Load, drive_lb: Load, trailer_lb: Load }

// A limit that's left out isn't checked.
pub data Limits {
  steer_lb: Pounds? = none,
  drive_lb: Pounds? = none,
  trailer_lb: Pounds? = none,
  gross_lb: Pounds? = none,
  span_in: Inches? = none,  // from the kingpin to the middle of the trailer's axles
}

Rig is Json

// A null is refused, since it may be a blank where a limit was meant.
Limits is Json { null_is_none = false }

// Returns the distance from the kingpin to the middle of the axles, when they're locked in a hole.
pub fn Trailer.span_in(self, hole: Hole) -> Length {
  require hole <= @slider.holes

  @slider.first_hole_in + (hole - 1) * @slider.spacing_in
}

pub fn Loads.gross_lb(self) -> Int { @steer_lb + @drive_lb + @trailer_lb }

// Says whether a weight that's shown is on the other side of a limit from the real one.
pub fn crosses_limit(shown: Int, actual: Int, limit: Int?) -> Bool {
  limit is some(most) and (shown > most) != (actual > most)
}
