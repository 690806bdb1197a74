// Rounds a truck's loads to what a truck scale would print.

import ./truck { Loads }

const step_lb = 20

// Returns the weights on a scale ticket. They add up to the truck's weight to the nearest step, so
// one of them may have to miss its own nearest step.
pub fn reading(loads: Loads) -> Loads {
  claim never panics
  claim is_ticket_for(loads, result)

  // Whatever the rounding does, no weight is a whole step from the key's.
  claim -20 < result.steer_lb - loads.steer_lb < 20
    and -20 < result.drive_lb - loads.drive_lb < 20
    and -20 < result.trailer_lb - loads.trailer_lb < 20
    and -20 < result.gross_lb() - loads.gross_lb() < 20

  // Only the gross can keep a group from its nearest step, and then no ticket is closer.
  claim if nearest_step(loads.steer_lb)
        + nearest_step(loads.drive_lb)
        + nearest_step(loads.trailer_lb)
      == result.gross_lb() {
    result.steer_lb == nearest_step(loads.steer_lb)
      and result.drive_lb == nearest_step(loads.drive_lb)
      and result.trailer_lb == nearest_step(loads.trailer_lb)
  }

  claim every other: Loads {
    if is_ticket_for(loads, other) { distance(loads, result) <= distance(loads, other) }
  }

  // Of tickets that are equally close, it's the one that's heaviest toward the front.
  claim every other: Loads {
    if is_ticket_for(loads, other) and distance(loads, other) == distance(loads, result) {
      other.steer_lb < result.steer_lb
        or (other.steer_lb == result.steer_lb and other.drive_lb <= result.drive_lb)
    }
  }

  steer_past = loads.steer_lb.floor_mod(step_lb)
  drive_past = loads.drive_lb.floor_mod(step_lb)
  trailer_past = loads.trailer_lb.floor_mod(step_lb)

  // Each group drops to the step below. What they shed is rounded to whole steps, which go back to
  // the groups that shed the most, one each. The front one wins a tie.
  spare_steps = (steer_past + drive_past + trailer_past + step_lb / 2) / step_lb
  ahead_of_steer = Int(drive_past > steer_past) + Int(trailer_past > steer_past)
  ahead_of_drive = Int(steer_past >= drive_past) + Int(trailer_past > drive_past)
  ahead_of_trailer = Int(steer_past >= trailer_past) + Int(drive_past >= trailer_past)
  Loads {
    steer_lb: loads.steer_lb - steer_past + step_lb * Int(ahead_of_steer < spare_steps),
    drive_lb: loads.drive_lb - drive_past + step_lb * Int(ahead_of_drive < spare_steps),
    trailer_lb: loads.trailer_lb - trailer_past + step_lb * Int(ahead_of_trailer < spare_steps),
  }
}

// Each group is on a step, and together they make the step that's nearest the truck's weight.
spec fn is_ticket_for(loads: Loads, shown: Loads) -> Bool {
  shown.steer_lb % 20 == 0
    and shown.drive_lb % 20 == 0
    and shown.trailer_lb % 20 == 0
    and shown.steer_lb + shown.drive_lb + shown.trailer_lb
      == nearest_step(loads.steer_lb + loads.drive_lb + loads.trailer_lb)
}

// A half goes up, whatever the sign.
pub spec fn nearest_step(weight_lb: Int) -> Int {
  claim result % 20 == 0 and result - 10 <= weight_lb < result + 10

  (weight_lb + 10).floor_div(20) * 20
}

spec fn distance(a: Loads, b: Loads) -> Int {
  (a.steer_lb - b.steer_lb).abs()
    + (a.drive_lb - b.drive_lb).abs()
    + (a.trailer_lb - b.trailer_lb).abs()
}
