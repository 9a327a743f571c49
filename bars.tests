// The standard's table has properties that a mistyped digit would break.
test "each pattern has 11 modules, in widths of 1 to 4, and an even number of them are dark" {
  for symbol in 0..=105 {
    widths = pattern(symbol)
    expect widths.sum() == symbol_modules and widths.all(width => 1 <= width <= 4)
    expect (widths[0] + widths[2] + widths[4]) % 2 == 0
  }

  expect stop_pattern.sum() == stop_modules
  expect Set.of(pattern_digits).size == 106
}

expect draw([104, 33], 3) == [6, 3, 3, 6, 3, 12, 3, 3, 3, 9, 6, 9, 6, 9, 9, 3, 3, 3, 6]

// The same table in its other usual form, with a 1 for each dark module. Two patterns that were
// swapped would keep every property above, and this library would still read its own labels.
const modules_in_order = """
  11011001100 11001101100 11001100110 10010011000 10010001100 10001001100 10011001000 10011000100
  10001100100 11001001000 11001000100 11000100100 10110011100 10011011100 10011001110 10111001100
  10011101100 10011100110 11001110010 11001011100 11001001110 11011100100 11001110100 11101101110
  11101001100 11100101100 11100100110 11101100100 11100110100 11100110010 11011011000 11011000110
  11000110110 10100011000 10001011000 10001000110 10110001000 10001101000 10001100010 11010001000
  11000101000 11000100010 10110111000 10110001110 10001101110 10111011000 10111000110 10001110110
  11101110110 11010001110 11000101110 11011101000 11011100010 11011101110 11101011000 11101000110
  11100010110 11101101000 11101100010 11100011010 11101111010 11001000010 11110001010 10100110000
  10100001100 10010110000 10010000110 10000101100 10000100110 10110010000 10110000100 10011010000
  10011000010 10000110100 10000110010 11000010010 11001010000 11110111010 11000010100 10001111010
  10100111100 10010111100 10010011110 10111100100 10011110100 10011110010 11110100100 11110010100
  11110010010 11011011110 11011110110 11110110110 10101111000 10100011110 10001011110 10111101000
  10111100010 11110101000 11110100010 10111011110 10111101110 11101011110 11110101110 11010000100
  11010010000 11010011100 1100011101011
  """

test "the patterns are in the standard's order" {
  var modules = ""
  for at, width in draw(List.filled_by(106, symbol => symbol), 1) {
    modules.add((if at % 2 == 0 { "1" } else { "0" }).repeat(width))
  }

  expect modules == modules_in_order.words().list().join("")
}
