test reason {
  24_151, 24_150, none, 24_150   => " (so that the loads add up)"
  24_151, 24_150, none, 24_152   => " (so that the loads add up)"
  24_151, 24_150, 24_150, 24_150 => ""
  24_151, 24_150, 24_150, 24_152 => " (it took the cargo to be mid-trailer)"
}
