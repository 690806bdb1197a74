// Rules out most of the holes that aren't workable, without trying them one by one.
//
// Rounding moves a load by less than a pound, so a hole can't work if an exact load is a pound or
// more past a bound. Multiplied by the span, each such condition is linear in the span, so the
// holes that meet them all are in one run.

import ./balance { Cargo }
import ./slider { Problem, loads_in, works_in }
import ./truck { Hole, Length, Loads, Rig }

// Spans or holes. It's empty if `last` is before `first`.
pub data Run { first: Int, last: Int }

// The trailer's body and cargo. The kingpin carries exactly `weight_lb - moment / span`.
data Carried { weight_lb: Int, moment: Int }

// An axle group, which carries its own weight and `part / whole` of the kingpin's load.
data Group { own_lb: Int, part: Int, whole: Int }

// Every workable hole is in the result, but one that's in it may not be workable.
pub fn holes_to_try(problem: Problem) -> Run {
  claim every hole: Hole {
    if works_in(problem, hole) { result.has(hole) }
  }

  Problem { rig, cargo, limits, .. } = problem
  Rig { tractor, trailer } = rig
  slider = trailer.slider
  weight_lb = trailer.body_lb + cargo.weight_lb
  whole_trailer_lb = slider.weight_lb + weight_lb
  if limits.gross_lb is some(most)
      and tractor.steer_lb + tractor.drive_lb + whole_trailer_lb > most {
    return Run { first: 1, last: 0 }
  }

  about_nose = cargo.moment + trailer.body_lb * trailer.body_center_in
  carried = Carried { weight_lb, moment: about_nose - weight_lb * trailer.kingpin_in }
  whole = tractor.wheelbase_in
  steer = Group { own_lb: tractor.steer_lb, part: tractor.fifth_wheel_in, whole }
  drive = Group { own_lb: tractor.drive_lb, part: whole - tractor.fifth_wheel_in, whole }
  rear = Group { own_lb: whole_trailer_lb, part: -1, whole: 1 }

  // These groups describe the same levers as the real loads do.
  prove every hole: Hole {
    if hole <= slider.holes {
      is_load_on(carried, steer, trailer.span_in(hole), loads_in(problem, hole).steer_lb)
        and is_load_on(carried, drive, trailer.span_in(hole), loads_in(problem, hole).drive_lb)
        and is_load_on(carried, rear, trailer.span_in(hole), loads_in(problem, hole).trailer_lb)
    }
  } by {
    groups_carry_the_loads(
      rig,
      cargo,
      trailer.span_in(hole),
      loads_in(problem, hole),
      carried,
      steer,
      drive,
      rear,
    )
  }

  var spans = Run { first: slider.first_hole_in, last: trailer.span_in(slider.holes) }
  if limits.span_in is some(most) { spans.last = min(spans.last, most) }
  spans = spans.within(carried, steer, limits.steer_lb)
  spans = spans.within(carried, drive, limits.drive_lb)
  spans = spans.within(carried, rear, limits.trailer_lb)

  // With any more than this on its axles, the trailer would pull up on the fifth wheel.
  spans = spans.at_most(carried, rear, whole_trailer_lb)
  prove every hole: Hole {
    if works_in(problem, hole) { spans.has(trailer.span_in(hole)) }
  }

  Run {
    first: (spans.first - slider.first_hole_in).ceil_div(slider.spacing_in) + 1,
    last: (spans.last - slider.first_hole_in).floor_div(slider.spacing_in) + 1,
  }
}

// Keeps the spans at which a group's load could be from 0 to its limit.
fn Run.within(self, carried: Carried, group: Group, limit: Int?) -> Run {
  require group.whole > 0
  claim every span_in: Length {
    every load_lb: Int {
      if @has(span_in)
          and is_load_on(carried, group, span_in, load_lb)
          and 0 <= load_lb <= (limit else load_lb) {
        result.has(span_in)
      }
    }
  }

  negated = Group { ..group, own_lb: -group.own_lb, part: -group.part }
  standing = @at_most(carried, negated, 0)
  if limit is some(most) { standing.at_most(carried, group, most) } else { standing }
}

// Keeps the spans at which a group's exact load is less than a pound over `most_lb`.
fn Run.at_most(self, carried: Carried, group: Group, most_lb: Int) -> Run {
  require group.whole > 0
  claim every span_in: Length {
    every load_lb: Int {
      if @has(span_in) and is_load_on(carried, group, span_in, load_lb) and load_lb <= most_lb {
        result.has(span_in)
      }
    }
  }

  factor = group.part * carried.weight_lb - (most_lb + 1 - group.own_lb) * group.whole
  @with_product_below(factor, group.part * carried.moment)
}

// Keeps the numbers whose product with `factor` is less than `bound`.
fn Run.with_product_below(self, factor: Int, bound: Int) -> Run {
  claim every number: Int {
    result.has(number) == (@has(number) and factor * number < bound)
  }

  if factor > 0 {
    return Run { ..self, last: min(@last, (bound - 1).floor_div(factor)) }
  }

  if factor < 0 {
    return Run { ..self, first: max(@first, (-bound).floor_div(-factor) + 1) }
  }

  if bound > 0 { self } else { Run { first: 1, last: 0 } }
}

pub spec fn Run.has(self, number: Int) -> Bool { @first <= number <= @last }

// The load is less than a pound from the group's exact one.
spec fn is_load_on(carried: Carried, group: Group, span_in: Int, load_lb: Int) -> Bool {
  opaque
  exact = group.part * (carried.weight_lb * span_in - carried.moment)
  (load_lb - 1 - group.own_lb) * group.whole * span_in
    < exact
    < (load_lb + 1 - group.own_lb) * group.whole * span_in
}

proof fn groups_carry_the_loads(
  rig: Rig,
  cargo: Cargo,
  span_in: Length,
  loads: Loads,
  carried: Carried,
  steer: Group,
  drive: Group,
  rear: Group,
) {
  require balance.is_balanced(rig, cargo, span_in, loads)
  require carried.weight_lb == rig.trailer.body_lb + cargo.weight_lb
  require carried.moment == balance.about_kingpin(rig, cargo)
  require steer.own_lb == rig.tractor.steer_lb and drive.own_lb == rig.tractor.drive_lb
  require steer.part == rig.tractor.fifth_wheel_in and drive.part == drive.whole - steer.part
  require steer.whole == rig.tractor.wheelbase_in and drive.whole == steer.whole
  require rear.own_lb == rig.trailer.slider.weight_lb + carried.weight_lb
    and rear.part == -1
    and rear.whole == 1
  claim is_load_on(carried, steer, span_in, loads.steer_lb)
  claim is_load_on(carried, drive, span_in, loads.drive_lb)
  claim is_load_on(carried, rear, span_in, loads.trailer_lb)
}
