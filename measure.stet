// Recognizes one symbol from measured widths, as the standard's reference decoder does.
//
// Ink that spreads widens each bar by as much as it narrows the space beside it, so a symbol is
// known by the widths of each bar and space together. Those are measured against the symbol's own
// width, so the unit doesn't matter, and the scanner's speed may change gradually.

part proofs/measure, proofs/tolerance, proofs/neighbor

import ./bars { symbol_modules }
import ./sets { Symbol }

// The modules in each two neighbors among a symbol's first five widths.
type Shape = [Int; 4]

const shapes: List<Shape> = List.filled_by(106, symbol => shape_of(bars.pattern(symbol)))

pub spec fn are_widths(widths: [Int], count: Int) -> Bool {
  widths.size == count and every width in widths { width > 0 }
}

// The rule for which measured widths count as a pattern. Each two neighbors among the first five
// round to the pattern's modules, and the three bars together are within 1.75 modules of its bars.
// It's there to check the code below, so it mustn't call any of that.
pub spec fn counts_as(widths: [Int], pattern: [Int]) -> Bool {
  if not (are_widths(widths, 6) and pattern.size == 6) { return false }

  total = widths.sum()
  dark = widths[0] + widths[2] + widths[4]
  dark_modules = pattern[0] + pattern[2] + pattern[4]
  (4 * dark_modules - 7) * total < 4 * 11 * dark < (4 * dark_modules + 7) * total
    and every at in 0..4 {
      rounds_to(widths[at] + widths[at + 1], total, pattern[at] + pattern[at + 1])
    }
}

// The stop's last bar is measured with the space before it, in the modules of the first six widths.
pub spec fn counts_as_stop(widths: [Int]) -> Bool {
  are_widths(widths, 7)
    and counts_as(widths[..6], [2, 3, 3, 1, 1, 1])
    and rounds_to(widths[5] + widths[6], widths[..6].sum(), 1 + 2)
}

// Whether a part is within half a module of so many, if the total is 11 of them. A half rounds up.
pub spec fn rounds_to(part: Int, total: Int, modules: Int) -> Bool {
  (2 * modules - 1) * total <= 2 * 11 * part < (2 * modules + 1) * total
}

// Whether each of two symbols is less than an eighth wider than the other.
pub spec fn are_evenly_sized(first: [Int], second: [Int]) -> Bool {
  8 * first.sum() < 9 * second.sum() and 8 * second.sum() < 9 * first.sum()
}

// Returns the symbol that three bars and three spaces stand for.
pub fn symbol_of(widths: [Int]) -> Symbol? {
  proved require are_widths(widths, 6)

  claim every symbol: Symbol {
    (result == symbol) == counts_as(widths, bars.pattern(symbol))
  }

  proof finds_what_counts(widths)

  symbol = try shapes.find(shape_of(widths))
  if has_ink_of(widths, bars.pattern(symbol)) { symbol } else { none }
}

// Returns whether four bars and three spaces are the stop, which is a symbol with one more bar.
pub fn is_stop(widths: [Int]) -> Bool {
  proved require are_widths(widths, 7)

  claim result == counts_as_stop(widths)

  stop = bars.stop_pattern
  proof follows_rule(widths[..6], stop[..6])
  shape_of(widths[..6]) == shape_of(stop[..6])
    and has_ink_of(widths[..6], stop[..6])
    and has_last_bar(widths)
}

// A smudge that moves the edge between two symbols can have both misread, and the check symbol only
// catches one for certain. The second is at risk once the edge has moved by 11/17 of a module,
// which makes it an eighth wider than the first.
pub fn are_uneven(first: [Int], second: [Int]) -> Bool {
  proved require first.size == 6, second.size == 6

  claim result == not are_evenly_sized(first, second)

  before = total_of(first)
  after = total_of(second)
  8 * max(before, after) >= 9 * min(before, after)
}

// The stop's last space and bar round to 3 modules.
fn has_last_bar(widths: [Int]) -> Bool {
  proved require widths.size == 7

  total = total_of(widths[..6])
  5 * total <= 2 * symbol_modules * (i128(widths[5]) + widths[6]) < 7 * total
}

fn shape_of(widths: [Int]) -> Shape {
  proved require are_widths(widths, 6)

  total = total_of(widths)
  [
    nearest_modules(i128(widths[0]) + widths[1], total),
    nearest_modules(i128(widths[1]) + widths[2], total),
    nearest_modules(i128(widths[2]) + widths[3], total),
    nearest_modules(i128(widths[3]) + widths[4], total),
  ]
}

fn nearest_modules(part: i128, total: i128) -> Int {
  proved require 0 < part <= total <= 6 * Int.max_value()

  Int((2 * symbol_modules * part + total) / (2 * total))
}

// The three bars together have to be within 1.75 modules of the pattern's. A shape that's a module
// off in one place would otherwise often pass for another symbol's.
fn has_ink_of(widths: [Int], pattern: [Int]) -> Bool {
  proved require widths.size == 6, bars.is_pattern(pattern)

  total = total_of(widths)
  excess = symbol_modules * ink_of(widths) - ink_of(pattern) * total
  -7 * total < 4 * excess < 7 * total
}

fn ink_of(widths: [Int]) -> i128 {
  proved require widths.size == 6

  i128(widths[0]) + widths[2] + widths[4]
}

pub fn total_of(widths: [Int]) -> i128 {
  proved require widths.size == 6

  ink_of(widths) + widths[1] + widths[3] + widths[5]
}
