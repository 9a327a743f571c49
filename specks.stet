// Cleans hairlines out of the bars of a pass, and lint out of its spaces.

// Whether the widths are an odd number, none is negative, and an Int holds their sum.
pub spec fn can_be_joined(widths: [Int]) -> Bool {
  widths.size % 2 == 1
    and (every width in widths { width >= 0 })
    and widths.sum() <= Int.max_value()
}

// Returns a pass without its light specks, and then without the dark ones that are still specks.
pub fn clean(pass: [Int], speck_size: Int) -> List<Int> {
  proved require can_be_joined(pass)

  if pass.size == 1 { return pass }

  last = pass.size - 1
  mended = [pass[0]] + join(pass[1..last], speck_size) + [pass[last]]
  join(mended, speck_size)
}

// Joins each speck of the shade that isn't at the ends with the widths on both sides of it.
fn join(widths: [Int], speck_size: Int) -> List<Int> {
  proved require can_be_joined(widths)

  var joined: List<Int> = [widths[0]]
  for pair in 0..widths.size / 2 {
    inner = widths[2 * pair + 1]
    after = widths[2 * pair + 2]
    if inner <= speck_size {
      joined[joined.size - 1] += inner + after
    } else {
      joined.extend([inner, after])
    }
  }

  joined
}
