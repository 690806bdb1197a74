import ./samples { cargo_of, highway, simple_van }
import ./truck { Inches, Limits, Pounds }

test "just the numbers whose product is below the bound are kept" {
  (factor, bound) = (each(-3..=3), each(-7..=7))
  kept = Run { first: -2, last: 5 }.with_product_below(factor, bound)
  for number in -9..=9 {
    expect (kept.first <= number <= kept.last) == (-2 <= number <= 5 and factor * number < bound)
  }
}

fn on_the_van(cargo: balance.Cargo, limits: Limits) -> Run {
  holes_to_try(Problem { rig: simple_van, cargo, limits, hole: 1 })
}

test "each limit, and tipping, shortens the list" {
  // The workable holes for these loads are worked out in slider.tests.
  cargo = cargo_of([(40_000, 296)])
  expect on_the_van(cargo, Limits { ..highway, drive_lb: 29_375 }) == Run { first: 5, last: 9 }
  expect on_the_van(cargo, Limits { steer_lb: 10_900 }) == Run { first: 1, last: 2 }
  expect on_the_van(cargo, Limits { span_in: 429 }) == Run { first: 1, last: 3 }
  expect on_the_van(cargo, Limits { gross_lb: 71_999 }) == Run { first: 1, last: 0 }
  expect on_the_van(cargo_of([(10_000, 636)]), Limits {}) == Run { first: 5, last: 11 }
}

test "no workable hole is left out, on any rig" (
  rig: Rig,
  pallet: (Pounds, Inches),
  limits: Limits,
) {
  problem = Problem { rig, cargo: cargo_of([pallet]), limits, hole: 1 }
  holes = holes_to_try(problem)
  for hole in 1..=rig.trailer.slider.holes {
    if problem.is_workable_in(hole) { expect holes.first <= hole <= holes.last }
  }
}
