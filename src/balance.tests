import ./old_module { OldModule }
import ./samples { cargo_of, simple_van }
import ./truck { Slider, Tractor, Trailer }

fn van_loads(pallets: [(Pounds, Inches)]) -> (Int, Int, Int) {
  loads = axle_loads(simple_van, cargo_of(pallets), 400)
  (loads.steer_lb, loads.drive_lb, loads.trailer_lb)
}

// The kingpin is 36 inches from the nose, and the axles are 436.
test van_loads {
  []                        => (10_150, 10_850, 11_000)
  [(2000, 36)]              => (10_250, 12_750, 11_000)
  [(2000, 436)]             => (10_150, 10_850, 13_000)
  [(2000, 236)]             => (10_200, 11_800, 12_000)
  [(2000, 636)]             => (10_100, 9900, 14_000)
  [(2000, 0)]               => (10_259, 12_921, 10_820)
  [(2000, 436), (2000, 36)] => (10_250, 12_750, 13_000)
  [(1, 236)]                => (10_150, 10_851, 11_000)
  [(40_000, 636)]           => (9150, -8150, 71_000)
}

test "a fifth wheel behind the drive axles takes weight off the steer axle" {
  rig = Rig { ..simple_van, tractor: Tractor { ..simple_van.tractor, fifth_wheel_in: -10 } }
  expect axle_loads(rig, cargo_of([]), 400)
    == Loads { steer_lb: 9850, drive_lb: 11_150, trailer_lb: 11_000 }
}

test "a half goes up, on the kingpin and on the steer axle, whatever the sign" {
  // Over the empty van's, the kingpin carries 1/2, -1/2, 10 and -10 lb. A twentieth goes to the
  // steer.
  expect van_loads([(1, 236)]) == (10_150, 10_851, 11_000)
  expect van_loads([(1, 636)]) == (10_150, 10_850, 11_001)
  expect van_loads([(10, 36)]) == (10_151, 10_859, 11_000)
  expect van_loads([(20, 636)]) == (10_150, 10_840, 11_030)

  // Here the kingpin's whole load is -1/2 lb, and then the steer axle's share of it is.
  expect van_loads([(6001, 636)]) == (10_000, 8000, 20_001)
  expect van_loads([(6020, 636)]) == (10_000, 7990, 20_030)
}

test "the steer axle's share comes from the kingpin's exact load, and not its rounded one" {
  // The kingpin gains 9.75 lb. A twentieth of that rounds down, and a twentieth of 10 would round
  // up.
  expect van_loads([(10, 46)]) == (10_150, 10_860, 11_000)
}

test "cargo is refused only past the heaviest weight" {
  half = Pallet { weight_lb: 500_000_000, center_in: 10_000 }
  expect Cargo.of([half, half]) is not none
  expect Cargo.of([half, half, Pallet { weight_lb: 1, center_in: 0 }]) is none
}

fn expect_old_and_new_agree(rig: Rig, cargo: Cargo, span_in: Length) {
  before = OldModule.mid_trailer_loads(rig, span_in, cargo.weight_lb)
  after = axle_loads(rig, cargo, span_in)
  expect (before.steer_lb - after.steer_lb).abs() <= rounding_allowance_lb
  expect (before.drive_lb - after.drive_lb).abs() <= rounding_allowance_lb
  expect (before.trailer_lb - after.trailer_lb).abs() <= rounding_allowance_lb
}

test "the old and new loads agree for centered cargo on any rig" (
  rig: Rig,
  span_in: Length,
  weight_lb: Pounds,
  place: Inches,
) {
  // Two equal pallets, one as far from the nose as the other is from the tail.
  length_in = rig.trailer.length_in
  from_end_in = place % (length_in + 1)
  cargo = cargo_of([(weight_lb / 2, from_end_in), (weight_lb / 2, length_in - from_end_in)])
  expect_old_and_new_agree(rig, cargo, span_in)
}

test "the old and new loads agree for centered cargo in every hole of the van" {
  for hole in 1..=11 {
    for weight_lb in 40_000..40_400 {
      expect_old_and_new_agree(
        simple_van,
        cargo_of([(weight_lb, 318)]),
        simple_van.trailer.span_in(hole),
      )
    }
  }
}

test "the old and new loads agree at the ends of every range" {
  most = 1_000_000_000
  wheelbase_in = each(1, 9999, 10_000)
  rig = Rig {
    tractor: Tractor {
      steer_lb: most,
      drive_lb: most,
      wheelbase_in,
      fifth_wheel_in: each(-wheelbase_in, 1 - wheelbase_in, wheelbase_in),
    },
    trailer: Trailer {
      length_in: 10_000,
      kingpin_in: each(0, 9999),
      body_lb: most,
      body_center_in: each(0, 10_000),
      slider: Slider { weight_lb: most, first_hole_in: 1, spacing_in: 1, holes: 1 },
    },
  }

  expect_old_and_new_agree(rig, cargo_of([(most, 5000)]), each(1, 7, 10_000))
}
