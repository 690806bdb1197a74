import ./truck { Load }

// Returns the steer, drive, trailer and gross weights.
fn ticket(steer_lb: Load, drive_lb: Load, trailer_lb: Load) -> (Int, Int, Int, Int) {
  shown = reading(Loads { steer_lb, drive_lb, trailer_lb })
  (shown.steer_lb, shown.drive_lb, shown.trailer_lb, shown.gross_lb())
}

test "each weight goes to its nearest step, if they then add up" {
  expect ticket(11_896, 35_377, 25_327) == (11_900, 35_380, 25_320, 72_600)
  expect ticket(10_600, 11_840, 10_160) == (10_600, 11_840, 10_160, 32_600)
  expect ticket(11_019, 25_019, 26_019) == (11_020, 25_020, 26_020, 62_060)
  expect ticket(9726, -4047, 66_921) == (9720, -4040, 66_920, 72_600)
  expect ticket(9948, -3, 52_356) == (9940, 0, 52_360, 62_300)
}

test "a half goes up, whatever the sign" {
  expect ticket(11_341, 25_290, 26_023) == (11_340, 25_300, 26_020, 62_660)
  expect ticket(11_340, 25_271, 25_999) == (11_340, 25_280, 26_000, 62_620)
  expect ticket(10_000, -10, 50_000) == (10_000, 0, 50_000, 60_000)
  expect ticket(10_000, -30, 50_000) == (10_000, -20, 50_000, 59_980)
}

test "if the nearest steps would miss the gross, the group that's nearest halfway gives way" {
  expect ticket(11_007, 25_009, 26_008) == (11_000, 25_020, 26_000, 62_020)
  expect ticket(11_011, 25_013, 26_012) == (11_000, 25_020, 26_020, 62_040)
  expect ticket(11_000, 25_010, 26_015) == (11_000, 25_000, 26_020, 62_020)
  expect ticket(9723, -4052, 66_921) == (9720, -4040, 66_920, 72_600)
}

test "of groups that are equally far past a step, the front one goes up first" {
  expect ticket(11_341, 25_290, 26_030) == (11_340, 25_300, 26_020, 62_660)
  expect ticket(11_005, 25_005, 26_005) == (11_020, 25_000, 26_000, 62_020)
  expect ticket(11_010, 25_010, 26_010) == (11_020, 25_020, 26_000, 62_040)
}

test "the heaviest loads stay in range" {
  most = 1_000_000_000_000_000
  expect ticket(most, 1 - most, most - 1) == (most, -most, most, most)
}
