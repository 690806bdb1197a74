// Rounds a truck's loads to what a truck scale would print.

import ./truck { Loads }

const step_lb = 20

// Returns the weights on a scale ticket. They add up to the truck's weight to the nearest step, so
// one of them may have to miss its own nearest step.
pub fn reading(loads: Loads) -> Loads {
  steer_past = loads.steer_lb.floor_mod(step_lb)
  drive_past = loads.drive_lb.floor_mod(step_lb)
  trailer_past = loads.trailer_lb.floor_mod(step_lb)

  // Each group drops to the step below. What they shed is rounded to whole steps, which go back to
  // the groups that shed the most, one each. The front one wins a tie.
  spare_steps = (steer_past + drive_past + trailer_past + step_lb / 2) / step_lb
  ahead_of_steer = Int(drive_past > steer_past) + Int(trailer_past > steer_past)
  ahead_of_drive = Int(steer_past >= drive_past) + Int(trailer_past > drive_past)
  ahead_of_trailer = Int(steer_past >= trailer_past) + Int(drive_past >= trailer_past)
  Loads {
    steer_lb: loads.steer_lb - steer_past + step_lb * Int(ahead_of_steer < spare_steps),
    drive_lb: loads.drive_lb - drive_past + step_lb * Int(ahead_of_drive < spare_steps),
    trailer_lb: loads.trailer_lb - trailer_past + step_lb * Int(ahead_of_trailer < spare_steps),
  }
}
