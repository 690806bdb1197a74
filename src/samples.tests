// Rigs, limits and cargo that the tests share.

import ./balance { Cargo, Pallet }
import ./truck { Inches, Length, Limits, Pounds, Rig, Slider, Tractor, Trailer }

// A 53-foot van whose numbers are easy to work by hand. It weighs 32,000 lb empty, and its span
// runs from 400 to 500 inches.
pub const simple_van = Rig {
  tractor: Tractor { steer_lb: 10_000, drive_lb: 8000, wheelbase_in: 200, fifth_wheel_in: 10 },
  trailer: Trailer {
    length_in: 636,
    kingpin_in: 36,
    body_lb: 10_000,
    body_center_in: 316,
    slider: Slider { weight_lb: 4000, first_hole_in: 400, spacing_in: 10, holes: 11 },
  },
}

pub const highway = Limits {
  steer_lb: 12_000,
  drive_lb: 34_000,
  trailer_lb: 34_000,
  gross_lb: 80_000,
}

// Takes each pallet's weight and center.
pub fn cargo_of(pallets: [(Pounds, Inches)]) -> Cargo {
  Cargo.of(pallets.map(((weight_lb, center_in)) => Pallet { weight_lb, center_in }))
    else panic("a test's cargo isn't too heavy")
}

// Takes each pallet's weight, center and length.
pub fn pallets_of(pallets: [(Pounds, Inches, Length)]) -> List<Pallet> {
  pallets.map(((weight_lb, center_in, length_in)) => Pallet { weight_lb, center_in, length_in })
}

// A workbook in which "van" is the simple van and "highway" is as above. Its exercises begin on
// line 7.
pub fn workbook_of(exercises: [Str]) -> Text {
  head = [
    `{"rigs": {"van": {`,
    `"tractor": {"steer_lb": 10000, "drive_lb": 8000, "wheelbase_in": 200, "fifth_wheel_in": 10},`,
    `"trailer": {"length_in": 636, "kingpin_in": 36, "body_lb": 10000, "body_center_in": 316,`,
    `"slider": {"weight_lb": 4000, "first_hole_in": 400, "spacing_in": 10, "holes": 11}}}},`,
    `"limits": {"none": {}, "highway": {"steer_lb": 12000, "drive_lb": 34000,`,
    `"trailer_lb": 34000, "gross_lb": 80000}}, "exercises": [`,
  ]
  head.join("\n") + "\n" + exercises.join(",\n") + `]}`
}
