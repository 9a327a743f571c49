// Sizes a code to its label, and places it between its margins.
//
// A plan is a code's start and data symbols, without the check symbol or the stop.

part of shirtcode

// The blank margin that Code 128 needs on each side, in modules.
export const margin_modules = 10

// The width of a plan's symbols, the check symbol, the stop and both margins.
fn modules_needed(plan_size: Size) -> Int {
  (plan_size + 1) * bars.symbol_modules + bars.stop_modules + 2 * margin_modules
}

fn fit(take plan: List<Symbol>, label_dots: Int, offset: Int) -> Barcode {
  proved require row_modules(plan.size) <= label_dots

  claim fills(result, label_dots)
  claim is_placed(result, offset)
  claim row_modules(plan.size) * (result.module_dots + 1) > label_dots
  claim bars.is_drawing(result.widths, plan + [checksum(plan)], result.module_dots)
  claim every width in result.widths { width >= label_dots / row_modules(plan.size) }

  needed_modules = modules_needed(plan.size)
  code_modules = needed_modules - 2 * margin_modules
  module_dots = label_dots / needed_modules
  blank_dots = label_dots - code_modules * module_dots
  centered_left = blank_dots / 2
  centered_right = blank_dots - centered_left

  // A code that fits is always printed, and with both margins, so it can only move into spare dots.
  least_margin = margin_modules * module_dots
  moved_dots = offset.clamp(least_margin - centered_left, centered_right - least_margin)
  Barcode {
    left_margin: centered_left + moved_dots,
    widths: bars.draw(with_check_symbol(plan), module_dots),
    right_margin: centered_right - moved_dots,
    module_dots,
    moved_dots,
  }
}
