// Sizes a code to its label, and places it between its margins.

part of shirtcode

// The blank margin that Code 128 needs on each side, in modules.
export const margin_modules = 10

// The width of so many symbols, a stop and both margins.
fn modules_needed(symbol_count: Size) -> Int {
  symbol_count * bars.symbol_modules + bars.stop_modules + 2 * margin_modules
}

fn fit(symbols: [Symbol], label_dots: Int, offset: Int) -> Barcode {
  proved require dots_needed(symbols.size) <= label_dots

  claim fills(result, label_dots)
  claim is_placed(result, offset)
  claim dots_needed(symbols.size) * (result.module_dots + 1) > label_dots
  claim bars.is_drawing(result.widths, symbols, result.module_dots)
  claim every width in result.widths { width >= label_dots / dots_needed(symbols.size) }

  needed_modules = modules_needed(symbols.size)
  code_modules = needed_modules - 2 * margin_modules
  module_dots = label_dots / needed_modules
  blank_dots = label_dots - code_modules * module_dots
  centered_left = blank_dots / 2
  centered_right = blank_dots - centered_left

  // A code that fits is always printed, and with both margins, so it can only move into spare dots.
  least_margin = margin_modules * module_dots
  moved_dots = offset.clamp(least_margin - centered_left, centered_right - least_margin)
  Barcode {
    left_margin: centered_left + moved_dots,
    widths: bars.draw(symbols, module_dots),
    right_margin: centered_right - moved_dots,
    module_dots,
    moved_dots,
  }
}
