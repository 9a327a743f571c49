test "the check symbol matches well-known examples" {
  expect check_symbol([103, 48, 42, 42, 17, 18, 19, 35]) == 54          // PJJ123C, in set A
  expect check_symbol([104, 55, 73, 75, 73, 80, 69, 68, 73, 65]) == 88  // Wikipedia
}
