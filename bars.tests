// The standard's table has properties that a mistyped digit would break.
test "each pattern has 11 modules, in widths of 1 to 4, and an even number of them are dark" {
  for symbol in 0..=105 {
    widths = pattern(symbol)
    expect widths.sum() == symbol_modules and widths.all(width => 1 <= width <= 4)
    expect (widths[0] + widths[2] + widths[4]) % 2 == 0
  }

  expect stop_pattern.sum() == stop_modules
  expect Set.of(pattern_digits).size == 106
}

expect draw([104, 33], 3) == [6, 3, 3, 6, 3, 12, 3, 3, 3, 9, 6, 9, 6, 9, 9, 3, 3, 3, 6]
