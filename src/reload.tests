import ./samples { pallets_of, simple_van }
import ./truck { Length, Limits, Pounds }

// Takes each pallet's weight, center and length. The van's axles are in hole 1.
fn remedy_for(cargo: [(Pounds, Inches, Length)], limits: Limits) -> Remedy? {
  pallets = pallets_of(cargo)
  total = Cargo.of(pallets) else panic("a test's cargo isn't too heavy")
  find(Stowage(Problem { rig: simple_van, cargo: total, limits, hole: 1 }, pallets))
}

// Only hole 1 is allowed. There the trailer's axles carry 11,000 lb of the empty van, and 10 lb for
// each inch that a pallet of 4,000 lb is behind the kingpin, which is 36 inches from the nose.
fn change_for(cargo: [(Pounds, Inches, Length)], trailer_lb: Pounds) -> Change? {
  remedy_for(cargo, Limits { trailer_lb, span_in: 400 })?.reload.change
}

test "the shortest move is chosen, and then the lowest pallet" {
  expect change_for([(4000, 136, 40), (8000, 336, 40)], 17_900) == :move(2, 331)
  expect change_for([(4000, 336, 40), (4000, 136, 40)], 14_900) == :move(1, 326)
}

test "a pallet may move until it touches the nose, or past another" {
  expect change_for([(4000, 136, 72)], 11_000) == :move(1, 36)
  expect change_for([(4000, 136, 73)], 11_000) == :take_off(1)
  expect change_for([(0, 296, 41), (4000, 337, 40)], 14_000) == :move(2, 255)
}

test "of two places that are equally near, the front one is chosen" {
  // The drive load is 11,012 lb, and rounding makes it a pound less an inch away on each side.
  limits = Limits { drive_lb: 11_011, span_in: 400 }
  expect remedy_for([(381, 258, 40)], limits)?.reload.change == :move(1, 257)
}

test "the closest swap is chosen when no move works, and then the lowest pallets" {
  // These fill the trailer. Each swap of a heavy pallet with a lighter one ahead of it is enough.
  expect change_for([(0, 106, 212), (0, 318, 212), (4000, 530, 212)], 15_000) == :swap(2, 3)
  expect change_for([(4000, 318, 212), (8000, 530, 212), (0, 106, 212)], 23_000) == :swap(1, 2)
  expect change_for([(8000, 530, 212), (0, 106, 212), (4000, 318, 212)], 23_000) == :swap(1, 3)
}

test "pallets of different lengths are swapped only if they then fit" {
  expect change_for([(0, 200, 300), (4000, 486, 200)], 13_000) == :swap(1, 2)
  expect change_for([(0, 200, 301), (4000, 486, 200)], 13_000) == :take_off(2)
}

test "the lightest pallet that's enough is taken off, and then the lowest" {
  cargo: List<(Pounds, Inches, Length)> = [
    (900, 100, 40),
    (500, 200, 40),
    (99, 300, 40),
    (500, 400, 40),
  ]
  expect remedy_for(cargo, Limits { gross_lb: 33_900 })?.reload.change == :take_off(3)
  expect remedy_for(cargo, Limits { gross_lb: 33_899 })?.reload.change == :take_off(2)
  expect remedy_for(cargo, Limits { gross_lb: 33_099 })?.reload.change == :take_off(1)
  expect remedy_for(cargo, Limits { gross_lb: 33_098 }) is none
}

test "a reload has the nearest workable hole, and the loads in it" {
  cargo: List<(Pounds, Inches, Length)> = [(40_000, 296, 96), (9000, 400, 48)]
  expect remedy_for(cargo, samples.highway) == Remedy {
    reload: Reload { change: :take_off(2), hole: 5 },
    loads: Loads { steer_lb: 11_000, drive_lb: 27_000, trailer_lb: 34_000 },
  }
}
