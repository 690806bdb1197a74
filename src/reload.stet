// Finds one change to the load after which a hole is workable.

import json { Json }
import ./balance { Cargo, Pallet }
import ./layout
import ./slider { Problem }
import ./truck { Hole, Inches, Loads }

// Pallets are numbered from 1. Each is at least an inch long, so no more than this can fit.
pub type Number = Int where 1 <= it <= 10_000

pub type Change = move(pallet: Number, to_in: Inches) | swap(Number, Number) | take_off(Number)

pub data Reload { change: Change, hole: Hole }

// A reload as it's written in a workbook.
pub data Written {
  move: Number? = none,
  to_in: Inches? = none,
  swap: [Number; 2]? = none,
  take_off: Number? = none,
  hole: Hole,
}
  where change_of(move, to_in, swap, take_off) is not none,
    "has to be one move (with to_in), swap or take_off"

Written is Json { null_is_none = false }

fn change_of(move: Number?, to_in: Inches?, pair: [Number; 2]?, take_off: Number?) -> Change? {
  match (move, to_in, pair, take_off) {
    (some(pallet), some(place), none, none) => :move(pallet, place)
    (none, none, some(pallets), none) => :swap(pallets[0], pallets[1])
    (none, none, none, some(pallet)) => :take_off(pallet)
    else => none
  }
}

pub Reload is StandIn {
  fn stand_in(self) -> Written {
    match @change {
      :move(pallet, to_in) => Written { move: pallet, to_in, hole: @hole }
      :swap(first, second) => Written { swap: [first, second], hole: @hole }
      :take_off(pallet) => Written { take_off: pallet, hole: @hole }
    }
  }

  fn from_stand_in(take written: Written) -> Reload? {
    change = try change_of(written.move, written.to_in, written.swap, written.take_off)
    Reload { change, hole: written.hole }
  }
}

// The key's reload, and the axle loads once it's made.
pub data Remedy { reload: Reload, loads: Loads }

// Takes the pallets that make up the problem's cargo. Returns none if a hole already works, or if
// one change isn't enough.
pub fn find(problem: Problem, pallets: [Pallet]) -> Remedy? {
  if pallets.is_empty() or problem.has_workable_hole() { return none }

  change = try (shortest_move(problem, pallets)
    else closest_swap(problem, pallets)
    else lightest_take_off(problem, pallets))
  best = slider.solve(reloaded(problem, pallets, change)).recommended
    else panic("a change is only chosen if a hole works after it")
  Remedy { reload: Reload { change, hole: best.hole }, loads: best.loads }
}

// Says whether the pallets fit after any reload that may be printed, and its hole is then workable.
pub fn Reload.works(self, problem: Problem, pallets: [Pallet]) -> Bool {
  trailer_in = problem.rig.trailer.length_in
  fits = match @change {
    :move(number, to_in) => number <= pallets.size
      and layout.free_places(pallets, number - 1, trailer_in).get(to_in) == true
    :swap(first, second) => first != second
      and max(first, second) <= pallets.size
      and layout.can_swap(pallets, first - 1, second - 1, trailer_in)
    :take_off(number) => number <= pallets.size
  }

  fits and reloaded(problem, pallets, @change).is_workable_in(@hole)
}

// Each of these searches goes in the order that breaks ties, and keeps the first of its best.
fn shortest_move(problem: Problem, pallets: [Pallet]) -> Change? {
  var best: Change? = none, shortest_in = Int.max_value()
  for at, pallet in pallets {
    for to_in, is_free in layout.free_places(pallets, at, problem.rig.trailer.length_in) {
      distance_in = (to_in - pallet.center_in).abs()
      if not is_free or distance_in >= shortest_in { continue }

      change = Change.move(at + 1, to_in)
      if reloaded(problem, pallets, change).has_workable_hole() {
        best = change
        shortest_in = distance_in
      }
    }
  }

  best
}

fn closest_swap(problem: Problem, pallets: [Pallet]) -> Change? {
  var best: Change? = none, closest_in = Int.max_value()
  for first in 0..pallets.size {
    for second in first + 1..pallets.size {
      distance_in = (pallets[first].center_in - pallets[second].center_in).abs()
      change = Change.swap(first + 1, second + 1)

      // The fit is checked last, since that looks at every pallet.
      if distance_in < closest_in
          and reloaded(problem, pallets, change).has_workable_hole()
          and layout.can_swap(pallets, first, second, problem.rig.trailer.length_in) {
        best = change
        closest_in = distance_in
      }
    }
  }

  best
}

fn lightest_take_off(problem: Problem, pallets: [Pallet]) -> Change? {
  var best: Change? = none, lightest_lb = Int.max_value()
  for at, pallet in pallets {
    change = Change.take_off(at + 1)
    if pallet.weight_lb < lightest_lb and reloaded(problem, pallets, change).has_workable_hole() {
      best = change
      lightest_lb = pallet.weight_lb
    }
  }

  best
}

// Returns the problem with its cargo changed, without adding up all of the pallets again.
fn reloaded(problem: Problem, pallets: [Pallet], change: Change) -> Problem {
  cargo = match change {
    :move(number, to_in) => problem.cargo.with_moved(pallets[number - 1], to_in)
    :swap(first, second) => {
      (a, b) = (pallets[first - 1], pallets[second - 1])
      problem.cargo.with_moved(a, b.center_in).with_moved(b, a.center_in)
    }
    :take_off(number) => problem.cargo.without(pallets[number - 1])
  }

  Problem { ..problem, cargo }
}
