// These tests call the real C code.

import sim
import tasks
import ./samples { highway, simple_van }
import ./truck { Trailer }

test "the old calculation puts all cargo in the middle of the trailer" {
  // The trailer's axles take (40,000 × 282 + 10,000 × 280) / 400 = 35,200 lb. That leaves 14,800 lb
  // on the kingpin, and a twentieth of it goes to the steer axle.
  expect OldModule.mid_trailer_loads(simple_van, 400, 40_000)
    == Loads { steer_lb: 10_740, drive_lb: 22_060, trailer_lb: 39_200 }
}

test "the old loads can miss the total, since each is rounded by itself" {
  // 12 lb of cargo divides into 0.177, 3.363 and 8.46, which all round down.
  expect OldModule.mid_trailer_loads(simple_van, 400, 12).gross_lb() == 32_011
}

test "a value right at its limit passes, and one more doesn't" {
  limits = Limits { ..highway, span_in: 480 }
  full = Loads { steer_lb: 12_000, drive_lb: 34_000, trailer_lb: 34_000 }
  expect OldModule.check_limits(full, 480, limits) == Excess {}

  over = Loads { steer_lb: 12_001, drive_lb: 34_002, trailer_lb: 34_003 }
  expect OldModule.check_limits(over, 481, limits)
    == Excess { steer_lb: 1, drive_lb: 2, trailer_lb: 3, gross_lb: 6, span_in: 1 }
}

test "a limit of 0 is checked, and one that's left out isn't" {
  loads = Loads { steer_lb: 5, drive_lb: 99_000, trailer_lb: 99_000 }
  expect OldModule.check_limits(loads, 480, Limits { steer_lb: 0 }) == Excess { steer_lb: 5 }
}

// The call panics if its answer breaks the port's guarded claim.
test "the limit check gives the answer that's claimed of it" (
  loads: Loads,
  span_in: Length,
  limits: Limits,
) {
  _ = OldModule.check_limits(loads, span_in, limits)
}

// The call panics if its answer breaks the port's guarded claim.
test "the old calculation gives the answer that's claimed of it" (
  rig: Rig,
  span_in: Length,
  cargo_lb: Pounds,
) {
  _ = OldModule.mid_trailer_loads(rig, span_in, cargo_lb)
}

test "an old load that's a pound or more from the exact one is refused" {
  exact = Loads { steer_lb: 10_740, drive_lb: 22_060, trailer_lb: 39_200 }
  expect is_mid_trailer(simple_van, 400, 40_000, exact)

  off = each(-1, 1, 900_000_000_000_000)
  wrong = each(
    Loads { ..exact, steer_lb: exact.steer_lb + off },
    Loads { ..exact, drive_lb: exact.drive_lb + off },
    Loads { ..exact, trailer_lb: exact.trailer_lb + off },
  )
  expect not is_mid_trailer(simple_van, 400, 40_000, wrong)
}

test "the middle of a trailer may be on a half inch" {
  // That half inch moves 40,000 × 0.5 / 400 = 50 lb to the trailer's axles.
  rig = Rig { ..simple_van, trailer: Trailer { ..simple_van.trailer, length_in: 637 } }
  expect OldModule.mid_trailer_loads(rig, 400, 40_000).trailer_lb == 39_250
}

fn panics(call: fn()) -> Bool {
  sim.allow_panics(1)
  tasks.isolated(() => call()) catch _ { return true }
  false
}

test "a wrong load from C stops its caller" {
  wrong = Loads { steer_lb: 10_740, drive_lb: 22_061, trailer_lb: 39_200 }
  OldModule.mid_trailer_loads.answer_next(wrong)
  expect panics(() => { _ = OldModule.mid_trailer_loads(simple_van, 400, 40_000) })
}

test "a limit that C misses stops its caller" {
  over = Loads { steer_lb: 12_001, drive_lb: 0, trailer_lb: 0 }
  OldModule.check_limits.answer_next(Excess {})
  expect panics(() => { _ = OldModule.check_limits(over, 400, highway) })
}
