import ./samples { cargo_of, highway, simple_van }
import ./slider { Problem }

// Returns the printed answers that are corrected. In hole 5, the loads are 11,000, 27,000 and
// 34,000 lb. Holes 5 to 11 are workable.
fn recheck(printed: Printed, limits: Limits = highway) -> Printed {
  problem = Problem { rig: simple_van, cargo: cargo_of([(40_000, 296)]), limits, hole: 5 }
  made = check(printed, Answers.work_out(:weighed(problem)))
  Printed {
    steer_lb: made.loads.steer?.printed,
    drive_lb: made.loads.drive?.printed,
    trailer_lb: made.loads.trailer?.printed,
    gross_lb: made.gross?.printed,
    legal: made.legal?.printed,
    workable_holes: made.workable_holes?.printed,
    recommended_hole: made.recommended_hole.map(correction => correction.printed),
    reload: made.reload.map(correction => correction.printed),
  }
}

test "right answers stand" {
  printed = each(
    Printed {},
    Printed { steer_lb: 11_000, drive_lb: 27_000, trailer_lb: 34_000, gross_lb: 72_000 },
    Printed { steer_lb: 11_001, drive_lb: 26_999, trailer_lb: 34_000 },
    Printed { steer_lb: 11_001, drive_lb: 27_000, trailer_lb: 33_999 },
    Printed { drive_lb: 26_999, trailer_lb: 33_999, gross_lb: 72_000 },
    Printed { legal: true, workable_holes: [5, 6, 7, 8, 9, 10, 11], recommended_hole: 5 },
    Printed { workable_holes: [11, 10, 9, 8, 7, 6, 5, 5], recommended_hole: 11 },
  )
  expect recheck(printed) == Printed {}
}

test "wrong answers are all found" {
  printed = each(
    Printed { steer_lb: 11_002, drive_lb: 26_998, trailer_lb: 33_998, gross_lb: 72_001 },
    Printed { legal: false, workable_holes: [], recommended_hole: 4 },
    Printed { workable_holes: [5, 6, 7, 8, 9, 10], recommended_hole: 12 },
    Printed { workable_holes: [4, 5, 6, 7, 8, 9, 10, 11], recommended_hole: some(none) },
  )
  expect recheck(printed) == printed
}

test "a load that's a pound off is wrong if that puts it across its limit" {
  expect recheck(Printed { trailer_lb: 34_001 }) == Printed { trailer_lb: 34_001 }
  expect recheck(Printed { trailer_lb: 34_001 }, Limits {}) == Printed {}
  expect recheck(Printed { drive_lb: 26_999 }, Limits { drive_lb: 26_999 })
    == Printed { drive_lb: 26_999 }
}

test "three loads that miss the real total are made exact, whatever gross was printed" {
  printed = Printed { steer_lb: 11_001, drive_lb: 26_999, trailer_lb: 33_999 }
  expect recheck(printed) == printed
  expect recheck(Printed { ..printed, gross_lb: 72_000 }) == printed
  expect recheck(Printed { ..printed, gross_lb: 71_999 }) == Printed { ..printed, gross_lb: 71_999 }
}

test "when no hole works, only an empty list and no recommendation are right" {
  limits = Limits { gross_lb: 71_999 }
  right = Printed { legal: false, workable_holes: [], recommended_hole: some(none) }
  expect recheck(right, limits) == Printed {}

  wrong = Printed { legal: true, workable_holes: [5], recommended_hole: 5 }
  expect recheck(wrong, limits) == wrong
}

// Each row has the printed load, the real one, its limit and the old calculation's load.
test cause_of {
  24_151, 24_150, none, 24_150   => :total
  24_151, 24_150, none, 24_152   => :total
  24_151, 24_150, 24_150, 24_150 => :unknown
  24_151, 24_150, 24_150, 24_152 => :mid_trailer
}
