// Words the lists of loads and holes, and the reloads, that several lines of the key have.

import ../reload { Reload }
import ../truck { Hole, Loads }

pub fn load_list(loads: Loads) -> Text {
  "steer {loads.steer_lb.with_commas()}, drive {loads.drive_lb.with_commas()}, "
    + "trailer {loads.trailer_lb.with_commas()}"
}

// Takes holes in rising order, and writes each run of them as a range.
pub fn hole_list(holes: [Hole]) -> Text {
  if holes.is_empty() { return "none" }

  runs_of(holes)
    .map(((first, last)) => if first == last { "{first}" } else { "{first} to {last}" })
    .join(", ")
}

// Returns the first and last hole of each run.
fn runs_of(holes: [Hole]) -> List<(Hole, Hole)> {
  claim every hole: Hole {
    holes.has(hole) == any run in result { run.0 <= hole <= run.1 }
  }

  var runs = List<(Hole, Hole)>()
  for hole in holes {
    invariant every run in runs { run.0 <= run.1 }

    if edit runs.last() is some(run) and run.1 + 1 == hole {
      run.1 = hole
    } else {
      runs.push((hole, hole))
    }
  }

  runs
}

pub fn reload_or_none(answer: Reload?) -> Text {
  claim if answer is some(advice) { result.bytes == reload_words(advice) } else { result == "none" }

  Reload { change, hole } = answer else return "none"
  action = match change {
    :move(pallet, to_in) => "move pallet {pallet} to {to_in} in"
    :swap(first, second) => "swap pallets {min(first, second)} and {max(first, second)}"
    :take_off(pallet) => "take off pallet {pallet}"
  }

  "{action} and use hole {hole}"
}

pub spec fn reload_words(advice: Reload) -> [u8] {
  opaque
  action: [u8] = match advice.change {
    :move(pallet, to_in) =>
      "move pallet ".bytes + signed_decimal(pallet) + " to " + signed_decimal(to_in) + " in"
    :swap(a, b) =>
      "swap pallets ".bytes + signed_decimal(min(a, b)) + " and " + signed_decimal(max(a, b))
    :take_off(pallet) => "take off pallet ".bytes + signed_decimal(pallet)
  }

  action + " and use hole " + signed_decimal(advice.hole)
}
