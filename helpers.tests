// What the tests of several files share.

import ./shirtcode { Label }

pub fn dots(count: Int) -> Label { Label { width: count, dot_size: 1 } }

pub fn limited(width: Int, dot_size: Int, narrowest_bar: Int) -> Label {
  Label { width, dot_size, narrowest_bar }
}

pub fn widths_of(digits: Str) -> List<Int> {
  digits.bytes.filter(byte => byte != ' ').map(byte => Int(byte - '0'))
}
