// Rules out most of the holes that aren't workable, without trying them one by one.
//
// Rounding moves a load by less than a pound, so a hole can't work if an exact load is a pound or
// more past a bound. Multiplied by the span, each such condition is linear in the span, so the
// holes that meet them all are in one run.

import ./balance { Cargo }
import ./truck { Limits, Rig }

// Spans or holes. It's empty if `last` is before `first`.
pub data Run { first: Int, last: Int }

// The trailer's body and cargo. The kingpin carries exactly `weight_lb - moment / span`.
data Carried { weight_lb: Int, moment: Int }

// An axle group, which carries its own weight and `part / whole` of the kingpin's load.
data Group { own_lb: Int, part: Int, whole: Int }

// Every workable hole is in the result, but one that's in it may not be workable.
pub fn holes_to_try(rig: Rig, cargo: Cargo, limits: Limits) -> Run {
  Rig { tractor, trailer } = rig
  slider = trailer.slider
  weight_lb = trailer.body_lb + cargo.weight_lb
  whole_trailer_lb = slider.weight_lb + weight_lb
  if limits.gross_lb is some(most)
      and tractor.steer_lb + tractor.drive_lb + whole_trailer_lb > most {
    return Run { first: 1, last: 0 }
  }

  about_nose = cargo.moment + trailer.body_lb * trailer.body_center_in
  carried = Carried { weight_lb, moment: about_nose - weight_lb * trailer.kingpin_in }
  whole = tractor.wheelbase_in
  steer = Group { own_lb: tractor.steer_lb, part: tractor.fifth_wheel_in, whole }
  drive = Group { own_lb: tractor.drive_lb, part: whole - tractor.fifth_wheel_in, whole }
  rear = Group { own_lb: whole_trailer_lb, part: -1, whole: 1 }

  var spans = Run { first: slider.first_hole_in, last: trailer.span_in(slider.holes) }
  if limits.span_in is some(most) { spans.last = min(spans.last, most) }
  spans = spans.within(carried, steer, limits.steer_lb)
  spans = spans.within(carried, drive, limits.drive_lb)
  spans = spans.within(carried, rear, limits.trailer_lb)

  // With any more than this on its axles, the trailer would pull up on the fifth wheel.
  spans = spans.at_most(carried, rear, whole_trailer_lb)
  Run {
    first: (spans.first - slider.first_hole_in).ceil_div(slider.spacing_in) + 1,
    last: (spans.last - slider.first_hole_in).floor_div(slider.spacing_in) + 1,
  }
}

// Keeps the spans at which a group's load could be from 0 to its limit.
fn Run.within(self, carried: Carried, group: Group, limit: Int?) -> Run {
  negated = Group { ..group, own_lb: -group.own_lb, part: -group.part }
  standing = @at_most(carried, negated, 0)
  if limit is some(most) { standing.at_most(carried, group, most) } else { standing }
}

// Keeps the spans at which a group's exact load is less than a pound over `most_lb`.
fn Run.at_most(self, carried: Carried, group: Group, most_lb: Int) -> Run {
  factor = group.part * carried.weight_lb - (most_lb + 1 - group.own_lb) * group.whole
  @with_product_below(factor, group.part * carried.moment)
}

// Keeps the numbers whose product with `factor` is less than `bound`.
fn Run.with_product_below(self, factor: Int, bound: Int) -> Run {
  if factor > 0 {
    return Run { ..self, last: min(@last, (bound - 1).floor_div(factor)) }
  }

  if factor < 0 {
    return Run { ..self, first: max(@first, (-bound).floor_div(-factor) + 1) }
  }

  if bound > 0 { self } else { Run { first: 1, last: 0 } }
}
