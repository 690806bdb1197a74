test hole_list {
  []              => "none"
  [4]             => "4"
  [4, 5, 6]       => "4 to 6"
  [1, 2, 4, 6, 7] => "1 to 2, 4, 6 to 7"
}
