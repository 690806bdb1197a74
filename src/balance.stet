// The new weight calculation. The trailer is a lever that rests on its kingpin and its axles, and
// the tractor is another, which carries the kingpin between its steer and drive axles.

import json { Json }
import ./truck { Inches, Length, Loads, Pounds, Rig }

// The most that rounding can put between the old and new loads on one axle group.
pub const rounding_allowance_lb = 1

// The heaviest body and cargo, on the longest lever that the types allow.
const most_moment = 2_000_000_000 * 20_000

pub data Pallet {
  weight_lb: Pounds,
  center_in: Inches,          // from the trailer's nose
  length_in: Length? = none,  // half of it is on each side of the center
}

Pallet is Json { null_is_none = false }

// A pallet with no length takes up no room.
pub fn Pallet.size_in(self) -> Inches { @length_in else 0 }

pub fn Pallet.placed_at(self, center_in: Inches) -> Pallet { Pallet { ..self, center_in } }

// A trailer's pallets, added up once for all of the holes that are tried.
pub type Cargo {
  pub readonly weight_lb: Pounds,
  pub readonly moment: Int,  // about the trailer's nose, in pound-inches
} where 0 <= moment <= weight_lb * 10_000

// Returns none if the pallets together weigh more than Pounds can hold.
pub fn Cargo.of(pallets: [Pallet]) -> Cargo? {
  claim (result is none) == (pallets.sum(pallet => pallet.weight_lb) > 1_000_000_000)
  claim if result is some(cargo) {
    cargo.weight_lb == pallets.sum(pallet => pallet.weight_lb)
      and cargo.moment == pallets.sum(pallet => pallet.weight_lb * pallet.center_in)
  }

  var cargo = Cargo { weight_lb: 0, moment: 0 }
  for pallet in pallets {
    cargo = Cargo {
      weight_lb: try Pounds.of(cargo.weight_lb + pallet.weight_lb),
      moment: cargo.moment + pallet.weight_lb * pallet.center_in,
    }
  }

  cargo
}

pub fn Cargo.without(self, pallet: Pallet) -> Cargo {
  proved require @could_include(pallet)
  claim never panics

  Cargo {
    weight_lb: @weight_lb - pallet.weight_lb,
    moment: @moment - pallet.weight_lb * pallet.center_in,
  }
}

pub fn Cargo.with_moved(self, pallet: Pallet, to_in: Inches) -> Cargo {
  proved require @could_include(pallet)
  claim never panics

  Cargo { ..self, moment: @moment + pallet.weight_lb * (to_in - pallet.center_in) }
}

// What's left without the pallet has a moment that its weight could have.
pub spec fn Cargo.could_include(self, pallet: Pallet) -> Bool {
  0 <= @moment - pallet.weight_lb * pallet.center_in <= (@weight_lb - pallet.weight_lb) * 10_000
}

pub spec fn Cargo.is_total_of(self, pallets: [Pallet]) -> Bool {
  @weight_lb == pallets.sum(pallet => pallet.weight_lb)
    and @moment == pallets.sum(pallet => pallet.weight_lb * pallet.center_in)
}

pub proof fn includes_its_pallets(cargo: Cargo, pallets: [Pallet], at: Int) {
  require cargo.is_total_of(pallets) and 0 <= at < pallets.size
  claim cargo.could_include(pallets[at])
}

// Divides to the nearest whole number. A half goes up, whatever the sign.
fn nearest(numerator: Int, denominator: Int) -> Int {
  require 0 < denominator <= 100_000_000
  require -most_moment * 10_000 <= numerator <= most_moment * 10_000
  claim if -most_moment * denominator <= numerator <= most_moment * denominator {
    -most_moment <= result <= most_moment
  }

  claim never panics
  claim -denominator < 2 * (result * denominator - numerator) <= denominator

  (2 * numerator + denominator).floor_div(2 * denominator)
}

// Returns the loads when the trailer's axles are `span_in` behind the kingpin.
pub fn axle_loads(rig: Rig, cargo: Cargo, span_in: Length) -> Loads {
  claim never panics
  claim adds_up(rig, cargo, result)
  claim is_balanced(rig, cargo, span_in, result)
  claim is_rounded(rig, cargo, span_in, result)

  Rig { tractor, trailer } = rig

  // Take moments about the trailer's axles. The kingpin carries `moment / span_in`.
  carried_lb = trailer.body_lb + cargo.weight_lb
  axles_in = trailer.kingpin_in + span_in
  moment = carried_lb * axles_in - trailer.body_lb * trailer.body_center_in - cargo.moment

  // Only two shares are rounded, each from its exact value. The others are what's left, so no pound
  // is lost.
  on_kingpin_lb = nearest(moment, span_in)
  on_steer_lb = nearest(moment * tractor.fifth_wheel_in, span_in * tractor.wheelbase_in)

  // The steer share can't overflow, since the fifth wheel is within a wheelbase of the drive axles.
  prove -most_moment <= moment <= most_moment
  proof product_is_bounded(moment, most_moment, tractor.fifth_wheel_in, tractor.wheelbase_in)
  prove span_in * tractor.wheelbase_in >= tractor.wheelbase_in
  Loads {
    steer_lb: tractor.steer_lb + on_steer_lb,
    drive_lb: tractor.drive_lb + on_kingpin_lb - on_steer_lb,
    trailer_lb: trailer.slider.weight_lb + carried_lb - on_kingpin_lb,
  }
}

// The prover can find this without a lemma, but only by a long search.
proof fn product_is_bounded(a: Int, most_a: Int, b: Int, most_b: Int) {
  require -most_a <= a <= most_a, -most_b <= b <= most_b
  claim -most_a * most_b <= a * b <= most_a * most_b

  // Each pair of these products adds up to twice the distance from `a * b` to one of its bounds.
  mul_nonnegative(most_a - a, most_b + b)  // the upper bound
  mul_nonnegative(most_a + a, most_b - b)  // the upper bound
  mul_nonnegative(most_a - a, most_b - b)  // the lower bound
  mul_nonnegative(most_a + a, most_b + b)  // the lower bound
}

pub spec fn adds_up(rig: Rig, cargo: Cargo, loads: Loads) -> Bool {
  Rig { tractor, trailer } = rig
  empty_lb = tractor.steer_lb + tractor.drive_lb + trailer.body_lb + trailer.slider.weight_lb
  loads.steer_lb + loads.drive_lb + loads.trailer_lb == empty_lb + cargo.weight_lb
}

// Says that each load is less than a pound from its exact value. It takes moments about other
// points than the code does, and multiplies through by the lever's length so that nothing is
// rounded.
pub spec fn is_balanced(rig: Rig, cargo: Cargo, span_in: Int, loads: Loads) -> Bool {
  Rig { tractor, trailer } = rig
  rear = about_kingpin(rig, cargo)
  kingpin = (cargo.weight_lb + trailer.body_lb) * span_in - rear
  about_steer = kingpin * (tractor.wheelbase_in - tractor.fifth_wheel_in)
  both_levers = span_in * tractor.wheelbase_in

  is_within_a_pound(loads.trailer_lb - trailer.slider.weight_lb, rear, span_in)
    and is_within_a_pound(loads.drive_lb - tractor.drive_lb, about_steer, both_levers)
    and is_within_a_pound(
      loads.steer_lb - tractor.steer_lb,
      kingpin * tractor.wheelbase_in - about_steer,
      both_levers,
    )
}

spec fn is_within_a_pound(pounds: Int, numerator: Int, denominator: Int) -> Bool {
  -denominator < pounds * denominator - numerator < denominator
}

// Says that the load on the kingpin and the load on the steer axle are each the nearest pound to
// the exact value, with a half going up.
pub spec fn is_rounded(rig: Rig, cargo: Cargo, span_in: Int, loads: Loads) -> Bool {
  Rig { tractor, trailer } = rig
  kingpin = (cargo.weight_lb + trailer.body_lb) * span_in - about_kingpin(rig, cargo)
  on_steer_lb = loads.steer_lb - tractor.steer_lb

  is_nearest_pound(on_steer_lb + loads.drive_lb - tractor.drive_lb, kingpin, span_in)
    and is_nearest_pound(
      on_steer_lb,
      kingpin * tractor.fifth_wheel_in,
      span_in * tractor.wheelbase_in,
    )
}

// The exact value is at least `pounds` - 1/2, and is less than `pounds` + 1/2.
spec fn is_nearest_pound(pounds: Int, numerator: Int, denominator: Int) -> Bool {
  (2 * pounds - 1) * denominator <= 2 * numerator < (2 * pounds + 1) * denominator
}

// The moment of the cargo and the trailer's body about the kingpin.
pub spec fn about_kingpin(rig: Rig, cargo: Cargo) -> Int {
  trailer = rig.trailer
  cargo.moment
    - cargo.weight_lb * trailer.kingpin_in
    + trailer.body_lb * (trailer.body_center_in - trailer.kingpin_in)
}

// The claims on `axle_loads` leave it no choice, not even of a pound.
pub proof fn rounding_has_one_answer(rig: Rig, cargo: Cargo, span_in: Length, loads: Loads) {
  require adds_up(rig, cargo, loads) and is_rounded(rig, cargo, span_in, loads)
  claim loads == axle_loads(rig, cargo, span_in)

  rounded_loads_are_equal(rig, cargo, span_in, loads, axle_loads(rig, cargo, span_in))
}

// This keeps the search out of the body of `axle_loads`, which makes it much quicker.
proof fn rounded_loads_are_equal(rig: Rig, cargo: Cargo, span_in: Length, a: Loads, b: Loads) {
  require adds_up(rig, cargo, a) and is_rounded(rig, cargo, span_in, a)
  require adds_up(rig, cargo, b) and is_rounded(rig, cargo, span_in, b)
  claim a == b
}
