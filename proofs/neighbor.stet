// Why a symbol is still recognized when a smudge on its neighbor has widened it a little. The
// proofs in smudge.stet rest on this.

part of measure

// Whether a symbol is as it was, but that its first bar or its last space has taken `gain` from the
// symbol beside it.
pub spec fn has_gained(widths: [Int], smudged: [Int], gain: Int) -> Bool {
  widths.size == 6
    and smudged.size == 6
    and (every at in 1..5 { smudged[at] == widths[at] })
    and smudged[0] >= widths[0]
    and smudged[5] >= widths[5]
    and smudged[0] + smudged[5] == widths[0] + widths[5] + gain
}

// Up to 11/17 of a module, every two neighbors still round to what they did.
pub proof fn small_gain_keeps_symbol(
  widths: [Int],
  symbol: Symbol,
  module: Int,
  smudged: [Int],
  seen: Symbol,
  gain: Int,
) {
  require is_sharp(widths, bars.pattern(symbol), module), has_gained(widths, smudged, gain)
  require 17 * gain < 11 * module, counts_as(smudged, bars.pattern(seen))

  claim seen == symbol

  pattern = bars.pattern(symbol)
  other = bars.pattern(seen)
  sharp_total(widths, pattern, module)
  prove smudged.sum() == 11 * module + gain
  prove every at in 0..4 { other[at] + other[at + 1] == pattern[at] + pattern[at + 1] } by {
    gained_pair_rounds(
      smudged[at] + smudged[at + 1],
      pattern[at] + pattern[at + 1],
      other[at] + other[at + 1],
      module,
      gain,
    )
  }

  prove shape_of(other) == shape_of(pattern)
  shape_is_its_own(symbol)
  shape_is_its_own(seen)
}

proof fn gained_pair_rounds(part: Int, modules: Int, seen: Int, module: Int, gain: Int) {
  require 2 <= modules <= 8, 2 <= seen <= 8, 0 <= 17 * gain < 11 * module
  require modules * module <= part <= modules * module + gain
  require rounds_to(part, 11 * module + gain, seen)

  claim seen == modules
}
