// Builds the workbooks that the end-to-end tests run, and reads the keys that they get.

import json
import server/scenarios { CommandResult }
import ../balance { Pallet }
import ../samples { highway }
import ../truck { Hole, Inches, Length, Limits, Offset, Pounds, Rig, Slider, Tractor, Trailer }

// The rig in examples/workbook.json.
pub const example_van = Rig {
  tractor: Tractor { steer_lb: 10_400, drive_lb: 8200, wheelbase_in: 230, fifth_wheel_in: 12 },
  trailer: Trailer {
    length_in: 636,
    kingpin_in: 36,
    body_lb: 10_500,
    body_center_in: 310,
    slider: Slider { weight_lb: 3500, first_hole_in: 420, spacing_in: 6, holes: 15 },
  },
}

// An exercise to write in a workbook. It holds its own rig and limits, so a test varies one by
// `Entry { ..other, rig }`.
pub data Entry {
  name: Text = "A",
  rig: Rig,
  limits: Limits,
  hole: Hole,
  pallets: List<Pallet>,
  printed: Text? = none,  // as JSON
}

pub fn exercise(rig: Rig, hole: Hole, pallets: [Pallet], limits: Limits = highway) -> Entry {
  Entry { rig, limits, hole, pallets }
}

pub fn pallet(weight_lb: Pounds, center_in: Inches, length_in: Length? = none) -> Pallet {
  Pallet { weight_lb, center_in, length_in }
}

pub fn Entry.printing(self, printed: Str) -> Entry { Entry { ..self, printed } }

pub fn Entry.with_fifth_wheel(self, fifth_wheel_in: Offset) -> Entry {
  Entry { ..self, rig: Rig { ..@rig, tractor: Tractor { ..@rig.tractor, fifth_wheel_in } } }
}

pub fn Entry.with_slider(self, spacing_in: Length, holes: Hole) -> Entry {
  slider = Slider { ..@rig.trailer.slider, spacing_in, holes }
  Entry { ..self, rig: Rig { ..@rig, trailer: Trailer { ..@rig.trailer, slider } } }
}

// The example's first exercise, which is centered. Its loads are 11,496, 28,110 and 32,994 lb.
pub fn coils() -> Entry {
  exercise(example_van, 11, [pallet(20_000, 218), pallet(20_000, 418)])
}

// The example's second exercise. Its loads are 11,896, 35,377 and 25,327 lb.
pub fn paper() -> Entry {
  exercise(example_van, 11, [pallet(15_000, 96), pallet(15_000, 240), pallet(10_000, 400)])
}

// The example's third exercise, in which no hole works until a pallet is moved.
pub fn machinery() -> Entry {
  short_span = Limits { ..highway, gross_lb: none, span_in: 456 }
  exercise(example_van, 3, [pallet(12_000, 120, 96), pallet(24_000, 500, 120)], short_span)
}

// Each exercise's rig and limits are named by its position.
pub fn workbook_with(exercises: [Entry]) -> Text {
  var rigs = Map<Text, Rig>(), limits = Map<Text, Limits>(), entries = List<Text>()
  for at, entry in exercises {
    rigs["{at}"] = entry.rig
    limits["{at}"] = entry.limits
    var fields: List<(Str, Text)> = [
      ("name", json.encode(entry.name)),
      ("rig", json.encode("{at}")),
      ("limits", json.encode("{at}")),
      ("hole", json.encode(entry.hole)),
      ("pallets", json.encode(entry.pallets)),
    ]
    if entry.printed is some(printed) { fields.push(("printed", printed)) }
    entries.push(json_object(fields))
  }

  json_object([
    ("rigs", json.encode(rigs)),
    ("limits", json.encode(limits)),
    ("exercises", "[{entries.join(",\n")}]"),
  ])
}

fn json_object(fields: [(Str, Text)]) -> Text {
  `{` + fields.map(((name, value)) => "\"{name}\": {value}").join(", ") + `}`
}

// Returns a run's corrections, and checks that its count and exit code go by them.
pub fn corrections_in(run: CommandResult) -> List<Text> {
  lines = lines_after("  Correct ", run)
  expect run.stdout.contains(", {lines.size.with_noun("printed answer")} to correct. ")
  expect run.exit_code == if lines.is_empty() { 0 } else { 1 }
  lines
}

// Returns the rest of each line of the key that begins with `start`.
pub fn lines_after(start: Str, run: CommandResult) -> List<Text> {
  run.stdout.lines().filter_map(line => copy try line.strip_prefix(start))
}
