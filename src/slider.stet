// Tries the trailer's axles in each hole, and recommends one.

import ./balance { Cargo, axle_loads }
import ./old_module { Excess, OldModule }
import ./shortlist
import ./truck { Hole, Length, Limits, Loads, Rig }

// A loaded truck, the hole that its axles are in and the limits that it has to meet.
pub data Problem { rig: Rig, cargo: Cargo, limits: Limits, hole: Hole }
  where hole <= rig.trailer.slider.holes

// The truck with its axles in one hole.
pub data Setting {
  hole: Hole,
  span_in: Length,
  loads: Loads,
  excess: Excess,
  tips: Bool,  // an axle group or the trailer's nose would lift
}

pub data Solution {
  given: Setting,           // in the problem's own hole
  settings: List<Setting>,  // in every hole, from the front
  recommended: Setting?,
}

pub fn Setting.meets_limits(self) -> Bool { @excess == Excess {} }

// Limits are only maximums, so a truck that tips could meet them all.
pub fn Setting.is_workable(self) -> Bool { @meets_limits() and not @tips }

pub fn Solution.workable_holes(self) -> List<Hole> {
  claim every hole: Hole {
    result.has(hole) == any setting in @settings { setting.hole == hole and setting.is_workable() }
  }

  @settings.filter(setting => setting.is_workable()).map(setting => setting.hole)
}

fn setting_at(problem: Problem, hole: Hole) -> Setting {
  require hole <= problem.rig.trailer.slider.holes
  claim result.hole == hole and is_setting_of(problem, result)

  span_in = problem.rig.trailer.span_in(hole)
  loads = axle_loads(problem.rig, problem.cargo, span_in)
  Setting {
    hole,
    span_in,
    loads,
    excess: OldModule.check_limits(loads, span_in, problem.limits),
    tips: tips(problem.rig, loads),
  }
}

fn tips(rig: Rig, loads: Loads) -> Bool {
  on_kingpin_lb = loads.steer_lb + loads.drive_lb - rig.tractor.steer_lb - rig.tractor.drive_lb
  on_kingpin_lb < 0 or loads.steer_lb < 0 or loads.drive_lb < 0 or loads.trailer_lb < 0
}

// This is for searching, which tries too many loads to call the old module on each. A hole that the
// slider doesn't have isn't workable.
pub fn Problem.is_workable_in(self, hole: Hole) -> Bool {
  claim result == works_in(self, hole)

  if hole > @rig.trailer.slider.holes { return false }

  span_in = @rig.trailer.span_in(hole)
  loads = axle_loads(@rig, @cargo, span_in)
  not (is_over(loads.steer_lb, @limits.steer_lb)
    or is_over(loads.drive_lb, @limits.drive_lb)
    or is_over(loads.trailer_lb, @limits.trailer_lb)
    or is_over(loads.gross_lb(), @limits.gross_lb)
    or is_over(span_in, @limits.span_in)
    or tips(@rig, loads))
}

fn is_over(value: Int, limit: Int?) -> Bool { limit is some(most) and value > most }

pub fn Problem.has_workable_hole(self) -> Bool {
  claim result == some_hole_works(self)

  holes = shortlist.holes_to_try(self)
  for hole in holes.first..holes.last + 1 {
    if @is_workable_in(hole) { return true }
  }

  false
}

// Recommends the workable hole that takes the least sliding.
pub fn solve(problem: Problem) -> Solution {
  claim result.given.hole == problem.hole and is_setting_of(problem, result.given)
  claim result.settings.size == problem.rig.trailer.slider.holes
  claim every at, setting in result.settings {
    setting.hole == at + 1 and is_setting_of(problem, setting)
  }

  claim (result.recommended is none)
    == every setting in result.settings { not setting.is_workable() }
  claim if result.recommended is some(best) {
    result.settings.has(best)
      and is_within(problem.limits, best.loads, best.span_in)
      and stands(problem.rig, best.loads)
  }

  claim if result.recommended is some(best) {
    every other in result.settings {
      if other.is_workable() {
        (best.hole - problem.hole).abs() <= (other.hole - problem.hole).abs()
      }
    }
  }

  // Of two that are equally near, it's the one toward the front.
  claim if result.recommended is some(best) {
    every other in result.settings {
      if other.is_workable() and other.hole < best.hole {
        (best.hole - problem.hole).abs() < (other.hole - problem.hole).abs()
      }
    }
  }

  // These let callers state their own claims from the problem alone.
  claim result.given.loads == loads_in(problem, problem.hole)
  claim result.given.is_workable() == works_in(problem, problem.hole)
  claim every hole: Hole { result.has_workable(hole) == works_in(problem, hole) }

  var settings = List<Setting>()
  for at in 0..problem.rig.trailer.slider.holes {
    invariant settings.size == at
    invariant every done, setting in settings {
      setting.hole == done + 1 and is_setting_of(problem, setting)
    }

    settings.push(setting_at(problem, at + 1))
  }

  // A workable hole is found at its own place in the list.
  prove every hole: Hole {
    if hole <= settings.size {
      settings[hole - 1].hole == hole
        and settings[hole - 1].is_workable() == works_in(problem, hole)
    }
  }

  recommended = settings
    .filter(setting => setting.is_workable())
    .min_by(setting => (setting.hole - problem.hole).abs())
  Solution { given: settings[problem.hole - 1], settings, recommended }
}

spec fn is_setting_of(problem: Problem, setting: Setting) -> Bool {
  opaque
  slider = problem.rig.trailer.slider
  setting.span_in == slider.first_hole_in + (setting.hole - 1) * slider.spacing_in
    and balance.adds_up(problem.rig, problem.cargo, setting.loads)
    and balance.is_balanced(problem.rig, problem.cargo, setting.span_in, setting.loads)
    and balance.is_rounded(problem.rig, problem.cargo, setting.span_in, setting.loads)
    and setting.loads == loads_in(problem, setting.hole)
    and setting.is_workable() == works_in(problem, setting.hole)
    and setting.meets_limits() == is_within(problem.limits, setting.loads, setting.span_in)
    and setting.is_workable()
      == (is_within(problem.limits, setting.loads, setting.span_in)
        and stands(problem.rig, setting.loads))
}

// The loads in a hole, going by the problem alone. The claims on `axle_loads` say what they are.
pub spec fn loads_in(problem: Problem, hole: Hole) -> Loads {
  opaque

  require hole <= problem.rig.trailer.slider.holes

  axle_loads(problem.rig, problem.cargo, problem.rig.trailer.span_in(hole))
}

// Whether a hole is workable, going by the problem alone. One that the slider doesn't have isn't.
pub spec fn works_in(problem: Problem, hole: Hole) -> Bool {
  trailer = problem.rig.trailer
  hole <= trailer.slider.holes
    and is_within(problem.limits, loads_in(problem, hole), trailer.span_in(hole))
    and stands(problem.rig, loads_in(problem, hole))
}

pub spec fn some_hole_works(problem: Problem) -> Bool {
  any hole: Hole { works_in(problem, hole) }
}

pub spec fn Solution.has_workable(self, hole: Int) -> Bool {
  any setting in @settings { setting.hole == hole and setting.is_workable() }
}

pub spec fn is_within(limits: Limits, loads: Loads, span_in: Int) -> Bool {
  is_at_most(loads.steer_lb, limits.steer_lb)
    and is_at_most(loads.drive_lb, limits.drive_lb)
    and is_at_most(loads.trailer_lb, limits.trailer_lb)
    and is_at_most(loads.steer_lb + loads.drive_lb + loads.trailer_lb, limits.gross_lb)
    and is_at_most(span_in, limits.span_in)
}

pub spec fn is_at_most(value: Int, limit: Int?) -> Bool {
  if limit is some(most) { value <= most } else { true }
}

// No axle group has to be held down, and the trailer doesn't pull up on the tractor.
spec fn stands(rig: Rig, loads: Loads) -> Bool {
  loads.steer_lb >= 0
    and loads.drive_lb >= 0
    and loads.trailer_lb >= 0
    and loads.steer_lb + loads.drive_lb >= rig.tractor.steer_lb + rig.tractor.drive_lb
}
