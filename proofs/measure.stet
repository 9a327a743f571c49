// Why the code follows the rule in `counts_as`.

part of measure

proof fn finds_what_counts(widths: [Int]) {
  require are_widths(widths, 6)

  claim every symbol: Symbol {
    counts_as(widths, bars.pattern(symbol))
      == (shapes.find(shape_of(widths)) == symbol and has_ink_of(widths, bars.pattern(symbol)))
  } by {
    follows_rule(widths, bars.pattern(symbol))
    shape_is_its_own(symbol)
  }
}

proof fn follows_rule(widths: [Int], pattern: [Int]) {
  require are_widths(widths, 6), bars.is_pattern(pattern)

  claim counts_as(widths, pattern)
    == (shape_of(widths) == shape_of(pattern) and has_ink_of(widths, pattern))

  prove total_of(widths) == widths.sum()
  prove total_of(pattern) == 11
  prove every at in 0..4 {
    (shape_of(widths)[at] == pattern[at] + pattern[at + 1])
      == rounds_to(widths[at] + widths[at + 1], widths.sum(), pattern[at] + pattern[at + 1])
  } by {
    rounds_to_nearest(widths[at] + widths[at + 1], widths.sum(), pattern[at] + pattern[at + 1])
  }
}

proof fn rounds_to_nearest(part: Int, total: Int, modules: Int) {
  require 0 < part <= total <= 6 * Int.max_value()

  claim (nearest_modules(part, total) == modules) == rounds_to(part, total, modules)
}

proof fn shape_is_its_own(symbol: Symbol) {
  claim shapes[symbol] == shape_of(bars.pattern(symbol))
  claim every other in 0..symbol { shapes[other] != shapes[symbol] }
}

pub proof fn stop_is_no_symbol(widths: [Int], symbol: Symbol) {
  require counts_as(widths, [2, 3, 3, 1, 1, 1])

  claim not counts_as(widths, bars.pattern(symbol))

  pattern = bars.pattern(symbol)
  prove pattern[0] + pattern[1] != 5
    or pattern[1] + pattern[2] != 6
    or pattern[2] + pattern[3] != 4
    or pattern[3] + pattern[4] != 2
}
