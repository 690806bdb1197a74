import ./samples { cargo_of, highway, simple_van }
import ./truck { Inches, Pounds, Tractor, Trailer }

// Returns the workable holes and the recommended one.
fn advice(
  pallet: (Pounds, Inches),
  limits: Limits,
  hole: Hole,
  rig: Rig = simple_van,
) -> (List<Hole>, Hole?) {
  solution = solve(Problem { rig, cargo: cargo_of([pallet]), limits, hole })
  (solution.workable_holes(), solution.recommended?.hole)
}

// With this cargo, the trailer's axles carry 4,000 + 13,200,000 / span, which is 34,000 in hole 5.
// The drive axles carry 55,500 - 12,540,000 / span, which is 29,375 in hole 9.
const cargo: (Pounds, Inches) = (40_000, 296)

test "the nearest workable hole is recommended" {
  limits = Limits { ..highway, drive_lb: 29_375 }
  expect advice(cargo, limits, 1) == ([5, 6, 7, 8, 9], 5)
  expect advice(cargo, limits, 7) == ([5, 6, 7, 8, 9], 7)
  expect advice(cargo, limits, 11) == ([5, 6, 7, 8, 9], 9)
}

test "of two workable holes that are equally near, the front one is recommended" {
  // The exact drive load rises with every hole, but rounding makes it 91,001, 91,002 and 91,001 lb
  // in holes 5 to 7. So a limit can rule out the one in the middle.
  expect advice((77_400, 0), Limits { drive_lb: 91_001 }, 6) == ([1, 2, 3, 4, 5, 7], 5)
}

test "each limit can rule out holes" {
  expect advice(cargo, Limits {}, 2) == ([1, 2, 3, 4, 5, 6, 7, 8, 9, 10, 11], 2)
  expect advice(cargo, Limits { steer_lb: 10_900 }, 2) == ([1, 2], 2)
  expect advice(cargo, Limits { drive_lb: 24_150 }, 2) == ([1], 1)
  expect advice(cargo, Limits { trailer_lb: 30_400 }, 2) == ([11], 11)
  expect advice(cargo, Limits { span_in: 420 }, 9) == ([1, 2, 3], 3)
  expect advice(cargo, Limits { gross_lb: 71_999 }, 2) == ([], none)
}

test "a hole in which the trailer tips backward isn't workable, even with no limits" {
  // The kingpin carries 20,000 - 8,800,000 / span, which is 0 in hole 5.
  expect advice((10_000, 636), Limits {}, 1) == ([5, 6, 7, 8, 9, 10, 11], 5)
}

test "a hole that lifts an axle isn't workable" {
  kingpin_far_back = Trailer { ..simple_van.trailer, kingpin_in: 136 }
  expect advice((36_000, 36), Limits {}, 1, Rig { ..simple_van, trailer: kingpin_far_back })
    == ([6, 7, 8, 9, 10, 11], 6)

  fifth_wheel_far_back = Tractor { ..simple_van.tractor, fifth_wheel_in: -100 }
  expect advice(cargo, Limits {}, 11, Rig { ..simple_van, tractor: fifth_wheel_far_back })
    == ([1, 2, 3, 4, 5], 5)
}
