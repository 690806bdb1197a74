// Reads a workbook, which is a JSON file of rigs, sets of limits, and exercises that name them.

import json { Json }
import scan
import ./balance { Cargo, Pallet }
import ./layout
import ./recheck { Printed }
import ./shipment { Shipment, Stowage }
import ./slider { Problem }
import ./truck { Hole, Length, Limits, Rig }

pub data Exercise { name: Text, shipment: Shipment, printed: Printed = Printed {} }

pub data BadWorkbook { message: Text }

// What's wrong with one exercise. `read` adds which one it is.
data BadExercise { reason: Text }

data Workbook is Json { rigs: Map<Text, Rig>, limits: Map<Text, Limits>, exercises: List<Entry> }

// An exercise as it's written in the file.
data Entry {
  name: Text,
  rig: Text,
  limits: Text,
  hole: Hole,
  pallets: List<Pallet>,
  printed: Printed = Printed {},
}

pub fn read(source: Str) -> List<Exercise> {
  claim if succeeds { is_read_from(source, result) }
  claim if json.decode_strict<Workbook>(source) returns workbook {
    succeeds == every entry in workbook.exercises { is_usable(workbook, entry) }
  }

  // A mistake in an exercise leads me to that exercise, whatever the others are named.
  claim if json.decode_strict<Workbook>(source) returns workbook and fails BadWorkbook { message } {
    any at, entry in workbook.exercises {
      not is_usable(workbook, entry) and message.bytes.starts_with(heading(at + 1, entry.name))
    }
  }

  // It's strict because a misspelled limit would otherwise go unchecked.
  workbook = json.decode_strict<Workbook>(source) catch e { fail bad_json(source, e) }

  var exercises = List<Exercise>()
  for at, entry in workbook.exercises {
    exercise = workbook.exercise(entry) catch e {
      fail BadWorkbook { message: "exercise {at + 1} ({entry.name}): {e.reason}" }
    }

    exercises.push(exercise)
  }

  exercises
}

fn bad_json(source: Str, error: json.Error) -> BadWorkbook {
  line = if error.offset is some(at) { "line {scan.position(source, at).line}: " } else { "" }
  path = if error.path.is_empty() { "" } else { "{error.path}: " }
  reason = "{error.reason}"

  // The reason for an unknown name already begins with its line.
  BadWorkbook { message: "{line}{path}{reason.trim_prefix(line)}" }
}

fn Workbook.exercise(self, entry: Entry) -> Exercise {
  claim succeeds == is_usable(self, entry)
  claim if succeeds { is_as_written(self, entry, result) }

  rig = @rigs.get(entry.rig) else fail mistake("there's no rig named {entry.rig}")
  limits = @limits.get(entry.limits) else fail mistake("there are no limits named {entry.limits}")

  holes = rig.trailer.slider.holes
  if entry.hole > holes {
    fail mistake("there's no hole {entry.hole}, since the last is {holes}")
  }

  can_reload = entry.check_lengths(rig.trailer.length_in)
  if entry.pallets.find_where(pallet => pallet.center_in > rig.trailer.length_in) is some(at) {
    fail mistake("pallet {at + 1} is behind the trailer")
  }

  if not can_reload and entry.printed.reload is not none {
    fail mistake("a printed reload needs pallets with lengths")
  }

  cargo = Cargo.of(entry.pallets) else fail mistake("the cargo is over a billion pounds")
  problem = Problem { rig, cargo, limits, hole: entry.hole }
  shipment: Shipment = if can_reload {
    :stowed(Stowage(problem, entry.pallets))
  } else {
    :weighed(problem)
  }

  Exercise { name: entry.name, shipment, printed: entry.printed }
}

// Says whether any pallet has a length. If so, it fails unless they all have one, and fit.
fn Entry.check_lengths(self, trailer_in: Length) -> Bool {
  claim succeeds
    == (not has_lengths(self)
      or (@pallets.all(pallet => pallet.length_in is not none)
        and layout.fit(@pallets, trailer_in)))
  claim if succeeds { result == has_lengths(self) }
  claim if succeeds and result { @pallets.size <= 10_000 }

  with_length = @pallets.find_where(pallet => pallet.length_in is not none) else return false
  if @pallets.find_where(pallet => pallet.length_in is none) is some(without) {
    fail mistake("pallet {with_length + 1} has a length, but pallet {without + 1} doesn't")
  }

  match layout.misfit(@pallets, trailer_in) {
    some(:overhangs(pallet)) => fail mistake("pallet {pallet} overhangs an end of the trailer")
    some(:overlap(first, second)) => fail mistake("pallets {first} and {second} overlap")
    none => {}
  }

  proof layout.few_fit(@pallets, trailer_in)
  true
}

fn mistake(reason: Str) -> BadExercise { BadExercise { reason } }

// These are all of the workbook's exercises, in its order, and each is as it was written.
pub spec fn is_read_from(source: Str, exercises: [Exercise]) -> Bool {
  json.decode_strict<Workbook>(source) returns workbook
    and exercises.size == workbook.exercises.size
    and every at, entry in workbook.exercises { is_as_written(workbook, entry, exercises[at]) }
}

// Without lengths, nothing is needed of the pallets but their total weight and moment.
spec fn is_as_written(workbook: Workbook, entry: Entry, exercise: Exercise) -> Bool {
  problem = exercise.shipment.problem()
  exercise.name == entry.name
    and exercise.printed == entry.printed
    and match exercise.shipment {
      :weighed(_) => not has_lengths(entry)
      :stowed(stowage) => has_lengths(entry) and stowage.pallets == entry.pallets
    }
    and workbook.rigs.get(entry.rig) == problem.rig
    and workbook.limits.get(entry.limits) == problem.limits
    and problem.hole == entry.hole
    and problem.cargo.weight_lb == entry.pallets.sum(pallet => pallet.weight_lb)
    and problem.cargo.moment == entry.pallets.sum(pallet => pallet.weight_lb * pallet.center_in)
}

spec fn is_usable(workbook: Workbook, entry: Entry) -> Bool {
  rig = workbook.rigs.get(entry.rig) else return false
  workbook.limits.has(entry.limits)
    and entry.hole <= rig.trailer.slider.holes
    and (every pallet in entry.pallets { pallet.center_in <= rig.trailer.length_in })
    and entry.pallets.sum(pallet => pallet.weight_lb) <= 1_000_000_000
    and if has_lengths(entry) {
      (every pallet in entry.pallets { pallet.length_in is not none })
        and layout.fit(entry.pallets, rig.trailer.length_in)
    } else {
      entry.printed.reload is none
    }
}

spec fn heading(number: Int, name: [u8]) -> [u8] {
  "exercise ".bytes + signed_decimal(number) + " (" + name + "): "
}

spec fn has_lengths(entry: Entry) -> Bool {
  any pallet in entry.pallets { pallet.length_in is not none }
}
