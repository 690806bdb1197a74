// These tests call the real C code.

import ./samples { highway, van }

test "the old calculation puts all cargo in the middle of the trailer" {
  // The trailer's axles take (40,000 × 282 + 10,000 × 280) / 400 = 35,200 lb. That leaves 14,800 lb
  // on the kingpin, and a twentieth of it goes to the steer axle.
  expect OldModule.mid_trailer_loads(van, 400, 40_000)
    == Loads { steer_lb: 10_740, drive_lb: 22_060, trailer_lb: 39_200 }
}

test "the old loads can miss the total, since each is rounded by itself" {
  // 12 lb of cargo divides into 0.177, 3.363 and 8.46, which all round down.
  expect OldModule.mid_trailer_loads(van, 400, 12).gross_lb() == 32_011
}

test "a value right at its limit passes, and one more doesn't" {
  limits = Limits { ..highway, span_in: 480 }
  full = Loads { steer_lb: 12_000, drive_lb: 34_000, trailer_lb: 34_000 }
  expect OldModule.check_limits(full, 480, limits) == Excess {}

  over = Loads { steer_lb: 12_001, drive_lb: 34_002, trailer_lb: 34_003 }
  expect OldModule.check_limits(over, 481, limits)
    == Excess { steer_lb: 1, drive_lb: 2, trailer_lb: 3, gross_lb: 6, span_in: 1 }
}

test "a limit of 0 is checked, and one that's left out isn't" {
  loads = Loads { steer_lb: 5, drive_lb: 99_000, trailer_lb: 99_000 }
  expect OldModule.check_limits(loads, 480, Limits { steer_lb: 0 }) == Excess { steer_lb: 5 }
}

// The call panics if its answer breaks the port's guarded claim.
test "the limit check gives the answer that's claimed of it" (
  loads: Loads,
  span_in: Length,
  limits: Limits,
) {
  _ = OldModule.check_limits(loads, span_in, limits)
}
