// Says whether pallets fit on a trailer. Distances are doubled to compare them with lengths, since
// a pallet's ends may be on a half inch.

import ./balance { Pallet }
import ./truck { Length }

// Pallets are numbered from 1, as they're listed.
pub type Misfit = overhangs(Int) | overlap(Int, Int)

// Returns none if the pallets fit. No trailer has room for more than 10,000, so however long the
// list is, the search for an overlap ends by then.
pub fn misfit(pallets: [Pallet], trailer_in: Length) -> Misfit? {
  if pallets.find_where(pallet => overhangs(pallet, trailer_in)) is some(at) {
    return :overhangs(at + 1)
  }

  for at, pallet in pallets {
    if pallets[..at].find_where(other => overlap(pallet, other)) is some(earlier) {
      return :overlap(earlier + 1, at + 1)
    }
  }

  none
}

// Says, for each whole inch from the nose to the tail, whether the pallet at `moved` would fit with
// its center there.
pub fn free_places(pallets: [Pallet], moved: Size, trailer_in: Length) -> List<Bool> {
  pallet = pallets[moved]
  var is_free =
    List.filled_by(trailer_in + 1, to_in => not overhangs(pallet.placed_at(to_in), trailer_in))
  for at, other in pallets {
    if at == moved { continue }

    // Centers that are less than this far apart overlap.
    clear_in = (pallet.size_in() + other.size_in() + 1) / 2
    for to_in in max(other.center_in - clear_in + 1, 0)..min(
      other.center_in + clear_in,
      is_free.size,
    ) {
      is_free[to_in] = false
    }
  }

  is_free
}

// Takes pallets that fit, and says whether they still would. The two stay as far from each other as
// they were, so each only has to clear the rest.
pub fn can_swap(pallets: [Pallet], first: Size, second: Size, trailer_in: Length) -> Bool {
  a = pallets[first].placed_at(pallets[second].center_in)
  b = pallets[second].placed_at(pallets[first].center_in)
  if overhangs(a, trailer_in) or overhangs(b, trailer_in) { return false }

  for at, other in pallets {
    if at != first and at != second and (overlap(a, other) or overlap(b, other)) { return false }
  }

  true
}

fn overhangs(pallet: Pallet, trailer_in: Length) -> Bool {
  2 * min(pallet.center_in, trailer_in - pallet.center_in) < pallet.size_in()
}

fn overlap(a: Pallet, b: Pallet) -> Bool {
  2 * (a.center_in - b.center_in).abs() < a.size_in() + b.size_in()
}
