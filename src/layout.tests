import ./samples { pallets_of }
import ./truck { Inches }

// Takes each pallet's center and length. The trailer is 100 inches long.
fn misfit_of(places: [(Inches, Length)]) -> Misfit? {
  misfit(pallets_of(places.map(((center_in, length_in)) => (0, center_in, length_in))), 100)
}

test misfit_of {
  []                            => none
  [(50, 100)]                   => none
  [(50, 101)]                   => :overhangs(1)
  [(10, 20), (90, 20)]          => none
  [(10, 21), (90, 20)]          => :overhangs(1)
  [(10, 20), (90, 21)]          => :overhangs(2)
  [(0, 1)]                      => :overhangs(1)
  [(200, 1)]                    => :overhangs(1)
  [(30, 20), (50, 20)]          => none
  [(30, 19), (50, 21)]          => none
  [(30, 20), (50, 21)]          => :overlap(1, 2)
  [(50, 1), (50, 1)]            => :overlap(1, 2)
  [(60, 2), (10, 10), (50, 60)] => :overlap(1, 3)
}

test "a place is free just if the pallets would fit with the moved one there" {
  pallets = pallets_of([(0, 70, each(1, 8, 9)), (0, 6, each(11, 12)), (0, 40, 21)])
  moved = each(0..3)
  is_free = free_places(pallets, moved, 100)
  expect is_free.size == 101
  for to_in in 0..=100 {
    var after = copy pallets
    after[moved].center_in = to_in
    expect is_free[to_in] == (misfit(after, 100) is none)
  }
}
