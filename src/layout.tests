import ./samples { pallets_of }
import ./truck { Inches }

// Takes each pallet's center and length. The trailer is 100 inches long.
fn misfit_of(places: [(Inches, Length)]) -> Misfit? {
  misfit(pallets_of(places.map(((center_in, length_in)) => (0, center_in, length_in))), 100)
}

test misfit_of {
  []                            => none
  [(50, 100)]                   => none
  [(50, 101)]                   => :overhangs(1)
  [(10, 20), (90, 20)]          => none
  [(10, 21), (90, 20)]          => :overhangs(1)
  [(10, 20), (90, 21)]          => :overhangs(2)
  [(0, 1)]                      => :overhangs(1)
  [(200, 1)]                    => :overhangs(1)
  [(30, 20), (50, 20)]          => none
  [(30, 19), (50, 21)]          => none
  [(30, 20), (50, 21)]          => :overlap(1, 2)
  [(50, 1), (50, 1)]            => :overlap(1, 2)
  [(60, 2), (10, 10), (50, 60)] => :overlap(1, 3)
}
