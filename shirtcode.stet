// Writes job codes as Code 128 barcodes for a label printer, and reads scans of them back.

import ./bars
import ./planner
import ./sets { Symbol }

// The blank margin that Code 128 needs on each side, in modules.
export const margin_modules = 10

// A label's printable width, and the width of one printer dot. Both are in any one unit, such as
// micrometres.
pub data Label { width: Int, dot_size: Int }

// One row across a label, in dots. The margins and the widths add up to all of its whole dots.
pub data Barcode {
  left_margin: Int,
  // A bar, a space, a bar and so on, from left to right. The last is a bar too.
  widths: List<Int>,
  right_margin: Int,
  // The width of the narrowest bar, which the others are multiples of.
  module_dots: Int,
}

pub type EncodeError =
  // The label's width or its dot size is zero or negative.
  | bad_label
  | empty_job
  // The position of the first byte that's over 127, counted from 0.
  | not_ascii(Int)
  // How many dots wide the label would have to be.
  | too_wide(Int)

// Makes the barcode for a job code, with the fewest symbols and then the widest bars that fit, in
// the middle of the label.
export fn encode(job: [u8], label: Label) -> Barcode fails EncodeError {
  if label.width <= 0 or label.dot_size <= 0 { fail :bad_label }
  if job.is_empty() { fail :empty_job }
  if job.find_where(byte => byte >= 128) is some(at) { fail :not_ascii(at) }

  var symbols = planner.plan(job)
  symbols.push(check_symbol(symbols))
  fit(symbols, label.width / label.dot_size)
}

fn fit(symbols: [Symbol], label_dots: Int) -> Barcode fails EncodeError {
  code_modules = symbols.size * bars.symbol_modules + bars.stop_modules
  needed_modules = code_modules + 2 * margin_modules
  if label_dots < needed_modules { fail :too_wide(needed_modules) }

  module_dots = label_dots / needed_modules
  blank_dots = label_dots - code_modules * module_dots
  Barcode {
    left_margin: blank_dots / 2,
    widths: bars.draw(symbols, module_dots),
    right_margin: blank_dots - blank_dots / 2,
    module_dots,
  }
}

// Each symbol is weighted by its position, except that the start counts once.
fn check_symbol(symbols: [Symbol]) -> Symbol {
  var total = 0
  for at, symbol in symbols { total = (total + max(at, 1) * symbol) % 103 }
  total
}
