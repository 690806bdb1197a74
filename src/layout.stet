// Says whether pallets fit on a trailer. Distances are doubled to compare them with lengths, since
// a pallet's ends may be on a half inch.

import ./balance { Pallet }
import ./truck { Inches, Length }

// Pallets are numbered from 1, as they're listed.
pub type Misfit = overhangs(Int) | overlap(Int, Int)

// Returns none if the pallets fit. No trailer has room for more than 10,000, so however long the
// list is, the search for an overlap ends by then.
pub fn misfit(pallets: [Pallet], trailer_in: Length) -> Misfit? {
  claim (result is none) == fit(pallets, trailer_in)
  claim if result is some(:overhangs(number)) {
    1 <= number <= pallets.size and not is_inside(pallets[number - 1], trailer_in)
  }

  claim if result is some(:overlap(first, second)) {
    1 <= first < second <= pallets.size and not are_apart(pallets[first - 1], pallets[second - 1])
  }

  if pallets.find_where(pallet => overhangs(pallet, trailer_in)) is some(at) {
    return :overhangs(at + 1)
  }

  for at, pallet in pallets {
    if pallets[..at].find_where(other => overlap(pallet, other)) is some(earlier) {
      return :overlap(earlier + 1, at + 1)
    }
  }

  none
}

// Says, for each whole inch from the nose to the tail, whether the pallet at `moved` would fit with
// its center there.
pub fn free_places(pallets: [Pallet], moved: Size, trailer_in: Length) -> List<Bool> {
  require moved < pallets.size
  claim result.size == trailer_in + 1
  claim if fit(pallets, trailer_in) {
    every to_in in 0..=trailer_in {
      result[to_in] == fit(with_center(pallets, moved, to_in), trailer_in)
    }
  }

  pallet = pallets[moved]
  var is_free =
    List.filled_by(trailer_in + 1, to_in => not overhangs(pallet.placed_at(to_in), trailer_in))
  for at, other in pallets {
    invariant every to_in in 0..=trailer_in {
      is_free[to_in]
        == (is_inside(pallet.placed_at(to_in), trailer_in)
          and every i in 0..at { i == moved or are_apart(pallet.placed_at(to_in), pallets[i]) })
    }

    if at == moved { continue }

    // Centers that are less than this far apart overlap.
    clear_in = (pallet.size_in() + other.size_in() + 1) / 2
    start = max(other.center_in - clear_in + 1, 0)
    end = min(other.center_in + clear_in, is_free.size)
    for to_in in start..end { is_free[to_in] = false }
  }

  is_free
}

// Takes pallets that fit, and says whether they still would. The two stay as far from each other as
// they were, so each only has to clear the rest.
pub fn can_swap(pallets: [Pallet], first: Size, second: Size, trailer_in: Length) -> Bool {
  require first < pallets.size and second < pallets.size
  claim if fit(pallets, trailer_in) and first != second {
    result == fit(swapped(pallets, first, second), trailer_in)
  }

  a = pallets[first].placed_at(pallets[second].center_in)
  b = pallets[second].placed_at(pallets[first].center_in)
  if overhangs(a, trailer_in) or overhangs(b, trailer_in) { return false }

  for at, other in pallets {
    invariant every i in 0..at {
      i == first or i == second or (are_apart(a, pallets[i]) and are_apart(b, pallets[i]))
    }

    if at != first and at != second and (overlap(a, other) or overlap(b, other)) { return false }
  }

  true
}

fn overhangs(pallet: Pallet, trailer_in: Length) -> Bool {
  2 * min(pallet.center_in, trailer_in - pallet.center_in) < pallet.size_in()
}

fn overlap(a: Pallet, b: Pallet) -> Bool {
  2 * (a.center_in - b.center_in).abs() < a.size_in() + b.size_in()
}

// No pallet overhangs an end of the trailer or overlaps another. This goes by where their ends are,
// and the code by how far apart their centers are.
pub spec fn fit(pallets: [Pallet], trailer_in: Int) -> Bool {
  (every i in 0..pallets.size { is_inside(pallets[i], trailer_in) })
    and every i in 0..pallets.size {
      every j in 0..pallets.size { i == j or are_apart(pallets[i], pallets[j]) }
    }
}

pub spec fn is_inside(pallet: Pallet, trailer_in: Int) -> Bool {
  0 <= front(pallet) and back(pallet) <= 2 * trailer_in
}

pub spec fn are_apart(a: Pallet, b: Pallet) -> Bool { back(a) <= front(b) or back(b) <= front(a) }

// A pallet's ends, in half inches from the nose.
spec fn front(pallet: Pallet) -> Int { 2 * pallet.center_in - (pallet.length_in else 0) }
spec fn back(pallet: Pallet) -> Int { 2 * pallet.center_in + (pallet.length_in else 0) }

pub spec fn with_center(pallets: [Pallet], at: Int, center_in: Inches) -> [Pallet] {
  require 0 <= at < pallets.size

  pallets.with_item_at(at, Pallet { ..pallets[at], center_in })
}

pub spec fn swapped(pallets: [Pallet], first: Int, second: Int) -> [Pallet] {
  require 0 <= first < pallets.size and 0 <= second < pallets.size

  with_center(
    with_center(pallets, first, pallets[second].center_in),
    second,
    pallets[first].center_in,
  )
}

// Pallets that have lengths and fit all have different centers, so their number is limited.
pub proof fn few_fit(pallets: [Pallet], trailer_in: Length) {
  require fit(pallets, trailer_in) and every pallet in pallets { pallet.length_in is not none }
  claim pallets.size <= 10_000

  pigeonhole_in_range(pallets, pallet => pallet.center_in, 1, 10_001)
}
