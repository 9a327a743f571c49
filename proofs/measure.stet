// Why the code follows the rule in `counts_as`, and why a pattern that's drawn exactly is
// recognized, whatever the size of its module.

part of measure

pub proof fn recognizes_symbol(widths: [Int], symbol: Symbol, module_dots: Int) {
  require module_dots > 0, bars.is_scaled(widths, bars.pattern(symbol), module_dots)

  claim symbol_of(widths) == symbol

  ignores_scale(widths, bars.pattern(symbol), module_dots)
  prove every at in 0..4 {
    shapes[symbol][at] == bars.pattern(symbol)[at] + bars.pattern(symbol)[at + 1]
  }

  prove every other in 0..symbol { shapes[other] != shapes[symbol] }
}

pub proof fn recognizes_stop(widths: [Int], module_dots: Int) {
  require module_dots > 0, bars.is_scaled(widths, bars.stop_pattern, module_dots)

  claim is_stop(widths)

  // So a code that's read from its far end doesn't seem to begin with a start.
  claim symbol_of(widths.reversed()[..6]) is none

  ignores_scale(widths[..6], bars.stop_pattern[..6], module_dots)
  ignores_scale(widths.reversed()[..6], [2, 1, 1, 1, 3, 3], module_dots)

  // That's the shape of the stop's last six widths, read backward.
  prove every symbol in 0..106 { shapes[symbol] != [3, 2, 2, 4] }
}

proof fn ignores_scale(widths: [Int], pattern: [Int], module_dots: Int) {
  require module_dots > 0, bars.is_pattern(pattern), bars.is_scaled(widths, pattern, module_dots)

  claim every at in 0..4 { shape_of(widths)[at] == pattern[at] + pattern[at + 1] }
  claim has_ink_of(widths, pattern)

  prove total_of(pattern) == 11
  prove total_of(widths) == 11 * module_dots
  prove every at in 0..4 {
    nearest_modules(widths[at] + widths[at + 1], 11 * module_dots) == pattern[at] + pattern[at + 1]
  } by {
    rounds_exactly(pattern[at] + pattern[at + 1], module_dots)
  }
}

proof fn rounds_exactly(modules: Int, module_dots: Int) {
  require 0 < modules <= 11, 0 < module_dots, 11 * module_dots <= 6 * Int.max_value()

  claim nearest_modules(modules * module_dots, 11 * module_dots) == modules
}

proof fn finds_what_counts(widths: [Int]) {
  require are_widths(widths, 6)

  claim every symbol: Symbol {
    counts_as(widths, bars.pattern(symbol))
      == (shapes.find(shape_of(widths)) == symbol and has_ink_of(widths, bars.pattern(symbol)))
  } by {
    follows_rule(widths, bars.pattern(symbol))
    shape_is_its_own(symbol)
  }
}

proof fn follows_rule(widths: [Int], pattern: [Int]) {
  require are_widths(widths, 6), bars.is_pattern(pattern)

  claim counts_as(widths, pattern)
    == (shape_of(widths) == shape_of(pattern) and has_ink_of(widths, pattern))

  prove total_of(widths) == widths.sum()
  prove total_of(pattern) == 11
  prove every at in 0..4 { shape_of(pattern)[at] == pattern[at] + pattern[at + 1] }
  prove every at in 0..4 {
    (shape_of(widths)[at] == pattern[at] + pattern[at + 1])
      == rounds_to(widths[at] + widths[at + 1], widths.sum(), pattern[at] + pattern[at + 1])
  } by {
    rounds_to_nearest(widths[at] + widths[at + 1], widths.sum(), pattern[at] + pattern[at + 1])
  }
}

proof fn rounds_to_nearest(part: Int, total: Int, modules: Int) {
  require 0 < part <= total <= 6 * Int.max_value()

  claim (nearest_modules(part, total) == modules) == rounds_to(part, total, modules)
}

proof fn shape_is_its_own(symbol: Symbol) {
  claim shapes[symbol] == shape_of(bars.pattern(symbol))
  claim every other in 0..symbol { shapes[other] != shapes[symbol] }
}
