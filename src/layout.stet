// Says whether pallets fit on a trailer. Distances here are in half inches, since a pallet's ends
// may be on one.

import ./balance { Pallet }
import ./truck { Length }

// Pallets are numbered from 1, as they're listed.
pub type Misfit = overhangs(Int) | overlap(Int, Int)

// Returns none if the pallets fit. No trailer has room for more than 10,000, so however long the
// list is, the search for an overlap ends by then.
pub fn misfit(pallets: [Pallet], trailer_in: Length) -> Misfit? {
  if pallets.find_where(pallet => overhangs(pallet, trailer_in)) is some(at) {
    return :overhangs(at + 1)
  }

  for at, pallet in pallets {
    if pallets[..at].find_where(other => overlap(pallet, other)) is some(earlier) {
      return :overlap(earlier + 1, at + 1)
    }
  }

  none
}

fn overhangs(pallet: Pallet, trailer_in: Length) -> Bool {
  2 * min(pallet.center_in, trailer_in - pallet.center_in) < pallet.size_in()
}

fn overlap(a: Pallet, b: Pallet) -> Bool {
  2 * (a.center_in - b.center_in).abs() < a.size_in() + b.size_in()
}
