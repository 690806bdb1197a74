// Works out the key's own answers to an exercise.

import ./old_module
import ./reload { Remedy }
import ./shipment { Shipment, Stowage }
import ./slider { Problem, Solution, loads_in, works_in }
import ./truck { Hole, Limits, Load, Loads }

// The claims tie the answers to their shipment, so that the recheck can rely on them.
pub type Answers {
  pub readonly shipment: read Shipment,
  pub readonly solution: Solution,
  pub readonly remedy: Remedy?,   // none if no reload is needed, or possible
  pub readonly old_loads: Loads,  // by the old calculation, in the exercise's own hole
}
  claim solves(@shipment.problem(), @solution)
  claim match @shipment {
    :weighed(_) => @remedy is none
    :stowed(stowage) => remedies(stowage, @remedy)
  }

pub fn Answers.work_out(shipment: Shipment) -> Answers {
  // Each part is just what its own module gave for this shipment, so that module's claims hold of
  // it.
  claim result.shipment == shipment
  claim any slider.solve(problem) returned solution {
    problem == shipment.problem() and result.solution == solution
  }

  claim if shipment is :stowed(stowage) {
    any reload.find(reloaded) returned remedy { reloaded == stowage and result.remedy == remedy }
  }

  claim any old_module.old_loads(rig, cargo, span_in) returned old_loads {
    (rig, cargo) == (shipment.problem().rig, shipment.problem().cargo)
      and span_in == result.solution.given.span_in
      and result.old_loads == old_loads
  }

  problem = shipment.problem()
  solution = slider.solve(problem)
  remedy = if shipment is :stowed(stowage) { reload.find(stowage) } else { none }
  old_loads = old_module.old_loads(problem.rig, problem.cargo, solution.given.span_in)
  Answers { shipment, solution, remedy, old_loads }
}

// The loads in the exercise's own hole.
pub fn Answers.loads(self) -> Loads { @solution.given.loads }

pub fn Answers.limits(self) -> Limits { @shipment.problem().limits }

// The solution agrees with the problem, and its gross is one that a workbook could print.
spec fn solves(problem: Problem, solution: Solution) -> Bool {
  solution.given.loads == loads_in(problem, problem.hole)
    and Load.of(solution.given.loads.gross_lb()) is not none
    and solution.given.is_workable() == works_in(problem, problem.hole)
    and (every hole: Hole { solution.has_workable(hole) == works_in(problem, hole) })
    and match solution.recommended {
      some(best) => solution.has_workable(best.hole)
      none => every hole: Hole { not solution.has_workable(hole) }
    }
}

// There's a reload just when one is right. It works, and its kind says whether a move or swap would
// do.
spec fn remedies(stowage: Stowage, remedy: Remedy?) -> Bool {
  best = remedy?.reload else return reload.is_none_right(stowage)
  not reload.is_none_right(stowage)
    and reload.works_after(stowage, best.change, best.hole)
    and (best.change is not :take_off(_)) == reload.can_carry_all(stowage)
}
