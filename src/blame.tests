// Each row has the printed load, the real one and the old calculation's.
test is_blamed {
  22_058, 24_150, 22_060 => false
  22_059, 24_150, 22_060 => true
  22_061, 24_150, 22_060 => true
  22_062, 24_150, 22_060 => false
  24_152, 24_150, 24_151 => false
  24_152, 24_150, 24_152 => true
  24_148, 24_150, 24_149 => false
  24_148, 24_150, 24_148 => true
}
