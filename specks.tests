test "a speck of at most the size is joined with both its neighbors" {
  expect clean([50, 14, 2, 14, 50], 2) == [50, 30, 50]
  expect clean([60, 2, 38, 20, 50], 2) == [100, 20, 50]
  expect clean([60, 3, 38, 14, 3, 14, 50], 2) == [60, 3, 38, 14, 3, 14, 50]
}

test "light specks are joined first, so a bar that's broken into specks is kept" {
  expect clean([50, 2, 4, 2, 4, 2, 50], 4) == [50, 14, 50]
  expect clean([50, 1, 1, 1, 50], 3) == [103]
}

test "the first and last widths are never specks" {
  expect clean([0, 20, 1], 5) == [0, 20, 1]
  expect clean([0, 2, 1], 5) == [3]
  expect clean([1], 5) == [1]
}

test "the largest widths don't overflow" {
  most = Int.max_value()
  expect clean([0, most - 2, 1, 1, 0], most) == [most]
}
