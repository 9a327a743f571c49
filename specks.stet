// Cleans hairlines out of the bars of a pass, and lint out of its spaces.

part proofs/specks

// Whether the widths begin and end in one shade, only those two are zero, and an Int holds the sum.
pub spec fn is_pass(widths: [Int]) -> Bool {
  widths.size % 2 == 1
    and (every width in widths { width >= 0 })
    and (every at in 1..widths.size - 1 { widths[at] > 0 })
    and widths.sum() <= Int.max_value()
}

// The rule for cleaning. What's between a pass's first and last widths has dark at both ends, so
// the specks that are joined in it are the light ones.
pub spec fn cleaned(pass: [Int], speck_size: Int) -> [Int] {
  if pass.size < 3 { return pass }

  last = pass.size - 1
  with_specks_joined(
    [pass[0]] + with_specks_joined(pass[1..last], speck_size) + [pass[last]],
    speck_size,
  )
}

spec fn with_specks_joined(widths: [Int], speck_size: Int) -> [Int] {
  claim result.size % 2 == widths.size % 2 and result.size <= widths.size
  claim if widths.size > 0 { result.size > 0 }

  if widths.size < 3 { return widths }

  before = with_specks_joined(widths[..widths.size - 2], speck_size)
  inner = widths[widths.size - 2]
  after = widths[widths.size - 1]
  if inner > speck_size { return before + [inner, after] }
  before[..before.size - 1] + [before[before.size - 1] + inner + after]
}

// Returns a pass without its light specks, and then without the dark ones that are still specks.
pub fn clean(pass: [Int], speck_size: Int) -> List<Int> {
  proved require is_pass(pass)

  claim result == cleaned(pass, speck_size) and is_pass(result)

  if pass.size == 1 { return pass }

  last = pass.size - 1
  mended = [pass[0]] + join(pass[1..last], speck_size) + [pass[last]]
  join(mended, speck_size)
}

// Joins each speck of the shade that isn't at the ends with the widths on both sides of it.
fn join(widths: [Int], speck_size: Int) -> List<Int> {
  proved require is_pass(widths)

  claim result == with_specks_joined(widths, speck_size)
  claim is_pass(result) and result.sum() == widths.sum()
  claim result[0] >= widths[0] and result[result.size - 1] >= widths[widths.size - 1]

  var joined: List<Int> = [widths[0]]
  for pair in 0..widths.size / 2 {
    invariant joined == with_specks_joined(widths[..2 * pair + 1], speck_size)
    invariant is_pass(joined) and joined.sum() == widths[..2 * pair + 1].sum()
    invariant joined[0] >= widths[0] and joined[joined.size - 1] >= widths[2 * pair]

    prove widths[..2 * pair + 3].sum() <= widths.sum()
    inner = widths[2 * pair + 1]
    after = widths[2 * pair + 2]
    if inner <= speck_size {
      joined[joined.size - 1] += inner + after
    } else {
      joined.extend([inner, after])
    }
  }

  joined
}
