// An exercise's truck with its cargo, which is known either by its totals or pallet by pallet.

import ./balance { Pallet }
import ./layout
import ./slider { Problem }

pub type Shipment =
  | weighed(Problem)  // No pallet has a length, so the totals are all that's needed.
  | stowed(Stowage)   // The pallets have lengths, so they can be reloaded.

// A problem, and the pallets that make up its cargo.
pub type Stowage { pub readonly problem: Problem, pub readonly pallets: List<Pallet> }
  claim is_stowed(@problem, @pallets)

pub fn Stowage.new(problem: Problem, take pallets: List<Pallet>) -> Stowage {
  proved require is_stowed(problem, pallets)

  Stowage { problem, pallets }
}

pub fn Shipment.problem(self) -> Problem {
  match self {
    :weighed(problem) => problem
    :stowed(stowage) => stowage.problem
  }
}

// There are some pallets, they fit, and the problem's cargo is their total.
pub spec fn is_stowed(problem: Problem, pallets: [Pallet]) -> Bool {
  opaque
  1 <= pallets.size <= 10_000
    and layout.fit(pallets, problem.rig.trailer.length_in)
    and problem.cargo.is_total_of(pallets)
}
