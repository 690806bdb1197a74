test hole_list {
  []              => "none"
  [4]             => "4"
  [4, 5, 6]       => "4 to 6"
  [1, 2, 4, 6, 7] => "1 to 2, 4, 6 to 7"
}

// Returns whether a correction blames the old calculation. The real drive load is 24,150 lb.
fn blames(printed_lb: Int, old_lb: Int) -> Bool {
  reason(printed_lb, 24_150, none, old_lb).contains("mid-trailer")
}

test blames {
  22_058, 22_060 => false
  22_059, 22_060 => true
  22_061, 22_060 => true
  22_062, 22_060 => false
  24_152, 24_151 => false
  24_152, 24_152 => true
  24_148, 24_149 => false
  24_148, 24_148 => true
}

test reason {
  24_151, 24_150, none, 24_150   => " (so that the loads add up)"
  24_151, 24_150, none, 24_152   => " (so that the loads add up)"
  24_151, 24_150, 24_150, 24_150 => ""
  24_151, 24_150, 24_150, 24_152 => " (it took the cargo to be mid-trailer)"
}

test "a reload's numbers have no commas, and a swap has the lower pallet first" {
  (change, words) = each(
    (reload.Change.move(1000, 9999), "move pallet 1000 to 9999 in"),
    (reload.Change.swap(2000, 1000), "swap pallets 1000 and 2000"),
    (reload.Change.take_off(1000), "take off pallet 1000"),
  )
  expect reload_or_none(Reload { change, hole: 5000 }) == "{words} and use hole 5000"
}
