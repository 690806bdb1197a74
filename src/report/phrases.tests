test hole_list {
  []              => "none"
  [4]             => "4"
  [4, 5, 6]       => "4 to 6"
  [1, 2, 4, 6, 7] => "1 to 2, 4, 6 to 7"
}

test "a reload's numbers have no commas, and a swap has the lower pallet first" {
  (change, words) = each(
    (reload.Change.move(1000, 9999), "move pallet 1000 to 9999 in"),
    (reload.Change.swap(2000, 1000), "swap pallets 1000 and 2000"),
    (reload.Change.take_off(1000), "take off pallet 1000"),
  )
  expect reload_or_none(Reload { change, hole: 5000 }) == "{words} and use hole 5000"
}
