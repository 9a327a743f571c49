fn dots(count: Int) -> Label { Label { width: count, dot_size: 1 } }

fn widths_of(digits: Str) -> List<Int> {
  digits.bytes.filter(byte => byte != ' ').map(byte => Int(byte - '0'))
}

test "the check symbol matches well-known examples" {
  expect check_symbol([103, 48, 42, 42, 17, 18, 19, 35]) == 54          // PJJ123C, in set A
  expect check_symbol([104, 55, 73, 75, 73, 80, 69, 68, 73, 65]) == 88  // Wikipedia
}

test "a code is a start, the data, a check symbol and a stop" {
  expect encode("Wikipedia", dots(154)) == Barcode {
    left_margin: 10,
    widths: widths_of("211214 311321 142112 241211 142112 111242 112214 141221 142112 121124")
      + widths_of("421211 2331112"),
    right_margin: 10,
    module_dots: 1,
  }
}

// "42" takes 46 modules, or 66 with its margins.
test "a code is refused if it's one dot short of its margins" {
  expect encode("42", dots(66)) succeeds
  expect encode("42", dots(65)) fails :too_wide(66)
}

test "a part of a dot doesn't count" {
  expect encode("42", Label { width: 66 * 125, dot_size: 125 }) succeeds
  expect encode("42", Label { width: 66 * 125 - 1, dot_size: 125 }) fails :too_wide(66)
  expect encode("42", Label { width: 1, dot_size: 125 }) fails :too_wide(66)
}

test "the bars are as wide as will fit, and an odd dot goes to the right margin" {
  expect encode("42", dots(197))
    is Barcode { module_dots: 2, left_margin: 52, right_margin: 53, .. }
  expect encode("42", dots(198))
    is Barcode { module_dots: 3, left_margin: 30, right_margin: 30, .. }
}

test "the widest label of all doesn't overflow" {
  code = encode("42", dots(Int.max_value()))
  expect code.left_margin + code.widths.sum() + code.right_margin == Int.max_value()
}

test "a bad label or job is refused" {
  expect encode("42", Label { width: each(0, -9000), dot_size: 1 }) fails :bad_label
  expect encode("42", Label { width: 9000, dot_size: each(0, -1) }) fails :bad_label
  expect encode("", dots(900)) fails :empty_job
  expect encode("café", dots(900)) fails :not_ascii(3)
  expect encode([127, 128, 255], dots(900)) fails :not_ascii(1)
}
