// Recognizes one symbol from measured widths, as the standard's reference decoder does.
//
// Ink that spreads widens each bar by as much as it narrows the space beside it, so a symbol is
// known by the widths of each bar and space together. Those are measured against the symbol's own
// width, so the unit doesn't matter, and the scanner's speed may change along the way.

part proofs/measure

import ./bars { symbol_modules }
import ./sets { Symbol }

// The modules in each two neighbors among a symbol's first five widths.
type Shape = [Int; 4]

const shapes: List<Shape> = List.filled_by(106, symbol => shape_of(bars.pattern(symbol)))

pub spec fn are_widths(widths: [Int], count: Int) -> Bool {
  widths.size == count and every width in widths { width > 0 }
}

// Returns the symbol that three bars and three spaces stand for.
pub fn symbol_of(widths: [Int]) -> Symbol? {
  proved require are_widths(widths, 6)

  symbol = try shapes.find(shape_of(widths))
  if has_ink_of(widths, bars.pattern(symbol)) { symbol } else { none }
}

// Returns whether four bars and three spaces are the stop, which is a symbol with one more bar.
pub fn is_stop(widths: [Int]) -> Bool {
  proved require are_widths(widths, 7)

  stop = bars.stop_pattern
  shape_of(widths[..6]) == shape_of(stop[..6])
    and has_ink_of(widths[..6], stop[..6])
    and has_last_bar(widths)
}

// The stop's last space and bar round to 3 modules.
fn has_last_bar(widths: [Int]) -> Bool {
  proved require widths.size == 7

  total = total_of(widths[..6])
  5 * total <= 2 * symbol_modules * (i128(widths[5]) + widths[6]) < 7 * total
}

fn shape_of(widths: [Int]) -> Shape {
  proved require are_widths(widths, 6)

  total = total_of(widths)
  [
    nearest_modules(i128(widths[0]) + widths[1], total),
    nearest_modules(i128(widths[1]) + widths[2], total),
    nearest_modules(i128(widths[2]) + widths[3], total),
    nearest_modules(i128(widths[3]) + widths[4], total),
  ]
}

fn nearest_modules(part: i128, total: i128) -> Int {
  proved require 0 < part <= total <= 6 * Int.max_value()

  Int((2 * symbol_modules * part + total) / (2 * total))
}

// The three bars together have to be within 1.75 modules of the pattern's. A shape that's a module
// off in one place would otherwise often pass for another symbol's.
fn has_ink_of(widths: [Int], pattern: [Int]) -> Bool {
  proved require widths.size == 6, bars.is_pattern(pattern)

  total = total_of(widths)
  excess = symbol_modules * ink_of(widths) - ink_of(pattern) * total
  -7 * total < 4 * excess < 7 * total
}

fn ink_of(widths: [Int]) -> i128 {
  proved require widths.size == 6

  i128(widths[0]) + widths[2] + widths[4]
}

fn total_of(widths: [Int]) -> i128 {
  proved require widths.size == 6

  ink_of(widths) + widths[1] + widths[3] + widths[5]
}
