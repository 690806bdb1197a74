// Finds one change to the cargo after which a hole is workable.

import json { Json }
import ./balance { Cargo, Pallet }
import ./layout
import ./shipment { Stowage }
import ./slider { Problem, loads_in, some_hole_works, works_in }
import ./truck { Hole, Inches, Loads }

// Pallets are numbered from 1. Each is at least an inch long, so no more than this can fit.
pub type Number = Int where 1 <= it <= 10_000

pub type Change = move(pallet: Number, to_in: Inches) | swap(Number, Number) | take_off(Number)

pub data Reload { change: Change, hole: Hole }

// A reload as it's written in a workbook.
pub data Written {
  move: Number? = none,
  to_in: Inches? = none,
  swap: [Number; 2]? = none,
  take_off: Number? = none,
  hole: Hole,
}
  where change_of(move, to_in, swap, take_off) is not none,
    "has to be one move (with to_in), swap or take_off"

Written is Json { null_is_none = false }

fn change_of(move: Number?, to_in: Inches?, pair: [Number; 2]?, take_off: Number?) -> Change? {
  match (move, to_in, pair, take_off) {
    (some(pallet), some(place), none, none) => :move(pallet, place)
    (none, none, some(pallets), none) => :swap(pallets[0], pallets[1])
    (none, none, none, some(pallet)) => :take_off(pallet)
    else => none
  }
}

pub Reload is StandIn {
  fn stand_in(self) -> Written {
    match @change {
      :move(pallet, to_in) => Written { move: pallet, to_in, hole: @hole }
      :swap(first, second) => Written { swap: [first, second], hole: @hole }
      :take_off(pallet) => Written { take_off: pallet, hole: @hole }
    }
  }

  fn from_stand_in(take written: Written) -> Reload? {
    change = try change_of(written.move, written.to_in, written.swap, written.take_off)
    Reload { change, hole: written.hole }
  }
}

// The key's reload, and the axle loads once it's made.
pub data Remedy { reload: Reload, loads: Loads }

// Returns none if a hole already works, or if one change isn't enough.
pub fn find(stowage: Stowage) -> Remedy? {
  claim (result is none) == is_none_right(stowage)

  // If I make the reload, the pallets fit, and its hole is workable with just these loads.
  claim if result is some(remedy) {
    works_after(stowage, remedy.reload.change, remedy.reload.hole)
      and problem_after(stowage, remedy.reload.change) is some(changed)
      and remedy.loads == loads_in(changed, remedy.reload.hole)
  }

  // No change that would do is preferred to it.
  claim if result is some(remedy) {
    every other: Change {
      if helps(stowage, other) {
        not is_preferred(stowage.pallets, other, remedy.reload.change)
      }
    }
  }

  // Whatever the order of preference says, no cargo is left behind that could have been carried.
  claim if result?.reload.change is some(:take_off(_)) {
    every other: Change {
      if helps(stowage, other) { other is :take_off(_) }
    }
  }

  // So its kind tells the recheck whether a move or swap would do.
  claim if result?.reload is some(reload) {
    (reload.change is not :take_off(_)) == can_carry_all(stowage)
  }

  // Its hole is the nearest that works, and the front one wins a tie.
  spec own_hole = stowage.problem.hole
  claim if result?.reload is some(reload) {
    every hole: Hole {
      if works_after(stowage, reload.change, hole) {
        (reload.hole - own_hole).abs() + Int(hole < reload.hole) <= (hole - own_hole).abs()
      }
    }
  }

  if stowage.problem.has_workable_hole() { return none }

  change = try (shortest_move(stowage) else closest_swap(stowage) else lightest_take_off(stowage))
  best = slider.solve(reloaded(stowage, change)).recommended
    else panic("a change is only chosen if a hole works after it")
  Remedy { reload: Reload { change, hole: best.hole }, loads: best.loads }
}

// Says whether the pallets fit after any reload that may be printed, and its hole is then workable.
pub fn Reload.works(self, stowage: Stowage) -> Bool {
  claim never panics
  claim result == works_after(stowage, @change, @hole)

  Stowage { problem, pallets } = stowage
  trailer_in = problem.rig.trailer.length_in
  fits = match @change {
    :move(number, to_in) => number <= pallets.size
      and layout.free_places(pallets, number - 1, trailer_in).get(to_in) == true
    :swap(first, second) => first != second
      and max(first, second) <= pallets.size
      and layout.can_swap(pallets, first - 1, second - 1, trailer_in)
    :take_off(number) => number <= pallets.size
  }

  fits and reloaded(stowage, @change).is_workable_in(@hole)
}

// Each of these three searches goes in the order that breaks ties, and keeps the first of its best.
fn shortest_move(stowage: Stowage) -> Change? {
  claim if result is some(change) { change is :move(_, _) and helps(stowage, change) }
  claim every other: Change {
    if other is :move(_, _) { is_no_better(stowage, other, result) }
  }

  Stowage { problem, pallets } = stowage
  var best: Change? = none, shortest_in = Int.max_value()
  for at, pallet in pallets {
    // The best so far moves an earlier pallet, which is why it wins a tie.
    invariant if best is some(change) {
      change is :move(number, _)
        and number <= at
        and helps(stowage, change)
        and cost(pallets, change) == shortest_in
    } else {
      shortest_in > 10_000
    }

    invariant every number: Number {
      every place: Inches {
        if number <= at { is_no_better(stowage, :move(number, place), best) }
      }
    }

    for to_in, is_free in layout.free_places(pallets, at, problem.rig.trailer.length_in) {
      invariant if best is some(change) {
        change is :move(number, place)
          and (number <= at or (number == at + 1 and place < to_in))
          and helps(stowage, change)
          and cost(pallets, change) == shortest_in
      } else {
        shortest_in > 10_000
      }

      invariant every number: Number {
        every place: Inches {
          if number <= at or (number == at + 1 and place < to_in) {
            is_no_better(stowage, :move(number, place), best)
          }
        }
      }

      distance_in = (to_in - pallet.center_in).abs()
      if not is_free or distance_in >= shortest_in { continue }

      change = Change.move(at + 1, to_in)
      if reloaded(stowage, change).has_workable_hole() {
        best = change
        shortest_in = distance_in
      }
    }
  }

  prove every other: Change {
    if other is :move(number, to_in) { is_no_better(stowage, :move(number, to_in), best) }
  }

  best
}

fn closest_swap(stowage: Stowage) -> Change? {
  claim if result is some(change) { change is :swap(_, _) and helps(stowage, change) }
  claim every other: Change {
    if other is :swap(_, _) { is_no_better(stowage, other, result) }
  }

  Stowage { problem, pallets } = stowage
  var best: Change? = none, closest_in = Int.max_value()
  for first in 0..pallets.size {
    for second in first + 1..pallets.size {
      invariant if best is some(change) {
        change is :swap(a, b)
          and a < b
          and (a <= first or (a == first + 1 and b <= second))
          and helps(stowage, change)
          and cost(pallets, change) == closest_in
      } else {
        closest_in > 10_000
      }

      invariant every a: Number {
        every b: Number {
          if a < b and (a <= first or (a == first + 1 and b <= second)) {
            is_no_better(stowage, :swap(a, b), best)
          }
        }
      }

      distance_in = (pallets[first].center_in - pallets[second].center_in).abs()
      change = Change.swap(first + 1, second + 1)

      // The fit is checked last, since that looks at every pallet.
      if distance_in < closest_in
          and reloaded(stowage, change).has_workable_hole()
          and layout.can_swap(pallets, first, second, problem.rig.trailer.length_in) {
        best = change
        closest_in = distance_in
      }
    }
  }

  // Each pair was tried only one way around.
  prove every a: Number {
    every b: Number { is_no_better(stowage, :swap(a, b), best) }
  } by {
    swap_is_symmetric(stowage, a, b)
  }

  prove every other: Change {
    if other is :swap(a, b) { is_no_better(stowage, :swap(a, b), best) }
  }

  best
}

fn lightest_take_off(stowage: Stowage) -> Change? {
  claim if result is some(change) { change is :take_off(_) and helps(stowage, change) }
  claim every other: Change {
    if other is :take_off(_) { is_no_better(stowage, other, result) }
  }

  pallets = stowage.pallets
  var best: Change? = none, lightest_lb = Int.max_value()
  for at, pallet in pallets {
    invariant if best is some(change) {
      change is :take_off(number)
        and number <= at
        and helps(stowage, change)
        and cost(pallets, change) == lightest_lb
    } else {
      lightest_lb > 1_000_000_000
    }

    invariant every number: Number {
      if number <= at { is_no_better(stowage, :take_off(number), best) }
    }

    change = Change.take_off(at + 1)
    if pallet.weight_lb < lightest_lb and reloaded(stowage, change).has_workable_hole() {
      best = change
      lightest_lb = pallet.weight_lb
    }
  }

  prove every other: Change {
    if other is :take_off(number) { is_no_better(stowage, :take_off(number), best) }
  }

  best
}

// Returns the problem with its cargo changed, without adding up all of the pallets again.
fn reloaded(stowage: Stowage, change: Change) -> Problem {
  proved require pallets_after(stowage.pallets, change) is not none
  claim never panics
  claim pallets_after(stowage.pallets, change) is some(changed)
    and carrying(stowage.problem, changed) == result

  Stowage { problem, pallets } = stowage
  prove every at in 0..pallets.size { problem.cargo.could_include(pallets[at]) } by {
    balance.includes_its_pallets(problem.cargo, pallets, at)
  }

  cargo = match change {
    :move(number, to_in) => problem.cargo.with_moved(pallets[number - 1], to_in)
    :swap(first, second) => {
      (a, b) = (pallets[first - 1], pallets[second - 1])
      halfway = problem.cargo.with_moved(a, b.center_in)
      proof balance.includes_its_pallets(
        halfway,
        layout.with_center(pallets, first - 1, b.center_in),
        second - 1,
      )
      halfway.with_moved(b, a.center_in)
    }
    :take_off(number) => problem.cargo.without(pallets[number - 1])
  }

  Problem { ..problem, cargo }
}

// It's none if the change names a pallet that isn't there, or the same one twice.
spec fn pallets_after(pallets: [Pallet], change: Change) -> [Pallet]? {
  match change {
    :move(number, to_in) if number <= pallets.size => layout.with_center(pallets, number - 1, to_in)
    :swap(a, b) if a != b and max(a, b) <= pallets.size => layout.swapped(pallets, a - 1, b - 1)
    :take_off(number) if number <= pallets.size => pallets.without(number - 1)
    else => none
  }
}

// The same problem, with these pallets added up afresh as its cargo.
spec fn carrying(problem: Problem, pallets: [Pallet]) -> Problem? {
  if pallets.size > 10_000 { return none }
  Problem { ..problem, cargo: try Cargo.of(pallets) }
}

// It's none unless the change can be made, and the pallets then fit.
pub spec fn problem_after(stowage: Stowage, change: Change) -> Problem? {
  opaque
  Stowage { problem, pallets } = stowage
  changed = try pallets_after(pallets, change)
  if layout.fit(changed, problem.rig.trailer.length_in) { carrying(problem, changed) } else { none }
}

pub spec fn works_after(stowage: Stowage, change: Change, hole: Hole) -> Bool {
  problem_after(stowage, change) is some(changed) and works_in(changed, hole)
}

pub spec fn helps(stowage: Stowage, change: Change) -> Bool {
  problem_after(stowage, change) is some(changed) and some_hole_works(changed)
}

// Some move or swap would do.
pub spec fn can_carry_all(stowage: Stowage) -> Bool {
  opaque
  any change: Change { change is not :take_off(_) and helps(stowage, change) }
}

// A hole already works, or no change does.
pub spec fn is_none_right(stowage: Stowage) -> Bool {
  opaque
  some_hole_works(stowage.problem) or every change: Change { not helps(stowage, change) }
}

// Changes are compared by their kind, then their cost, and then their numbers.
spec fn is_preferred(pallets: [Pallet], a: Change, b: Change) -> Bool {
  rank(pallets, a) < rank(pallets, b)
}

spec fn rank(pallets: [Pallet], change: Change) -> (Int, Int, Int, Int) {
  match change {
    :move(number, to_in) => (1, cost(pallets, change), number, to_in)
    :swap(a, b) => (2, cost(pallets, change), min(a, b), max(a, b))
    :take_off(number) => (3, cost(pallets, change), number, 0)
  }
}

// The distance that's moved, or the weight that's taken off.
spec fn cost(pallets: [Pallet], change: Change) -> Int {
  match change {
    :move(number, to_in) if number <= pallets.size => (pallets[number - 1].center_in - to_in).abs()
    :swap(a, b) if max(a, b) <= pallets.size =>
      (pallets[a - 1].center_in - pallets[b - 1].center_in).abs()
    :take_off(number) if number <= pallets.size => pallets[number - 1].weight_lb
    else => 0
  }
}

// A search that has found `best` has no need of `change`.
spec fn is_no_better(stowage: Stowage, change: Change, best: Change?) -> Bool {
  not helps(stowage, change)
    or (best is some(found) and not is_preferred(stowage.pallets, change, found))
}

proof fn swap_is_symmetric(stowage: Stowage, a: Number, b: Number) {
  claim problem_after(stowage, :swap(a, b)) == problem_after(stowage, :swap(b, a))
}
