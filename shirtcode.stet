// Writes job codes as Code 128 barcodes for a label printer, and reads scans of them back.

// A panic would end the shop's program.
must not panic

part passes, proofs/fitting, proofs/passes, proofs/shirtcode, proofs/smudge, proofs/sweeps

import ./bars
import ./measure
import ./planner
import ./sets { Symbol }
import ./specks

// The blank margin that Code 128 needs on each side, in modules.
export const margin_modules = 10

// A label's printable width, the width of one printer dot, and the narrowest bar or space that the
// shop will accept, or 0 for no limit. Those three are in any one unit, such as micrometres.
pub data Label {
  width: Int,
  dot_size: Int,
  narrowest_bar: Int = 0,
  // How many dots to move the code to the right of the middle, or to the left if it's negative.
  // The code stops short if it would lose some of the margin that it needs, so compare this with
  // its `moved_dots`.
  offset: Int = 0,
}

// One row across a label, in dots. The margins and the widths add up to all of its whole dots.
pub data Barcode {
  left_margin: Int,
  // A bar, a space, a bar and so on, from left to right. The last is a bar too.
  widths: List<Int>,
  right_margin: Int,
  // The width of the narrowest bar, which the others are multiples of.
  module_dots: Int,
  // How far the code really is to the right of the middle, or to the left if it's negative. If this
  // isn't the label's offset, the code has stopped short at its margin.
  moved_dots: Int,
}

pub type EncodeError =
  // The label's width or its dot size is zero or negative, or its narrowest bar is negative.
  | bad_label
  | empty_job
  // The position of the first byte that's over 127, counted from 0.
  | not_ascii(Int)
  // How many dots wide the label would have to be, with the same dot size and narrowest bar. If
  // that's more than a signed 64-bit integer holds, it's the largest that does.
  | too_wide(Int)

// Makes the barcode for a job code, with the fewest symbols and then the widest bars that fit. It's
// moved from the middle of the label by the offset, as far as its margins allow.
export fn encode(job: [u8], label: Label) -> Barcode fails EncodeError {
  // The bars are a shortest spelling of the job, then its check symbol and a stop.
  claim if succeeds { is_code_for(job, planner.plan(job), result) }
  claim if succeeds { fills(result, label.width / label.dot_size) }
  claim if succeeds { is_placed(result, label.offset) }

  // No bar or space is too fine for the shop's scanner.
  claim if succeeds {
    every width in result.widths { width * label.dot_size >= label.narrowest_bar }
  }

  // With one more dot to a module, the code and its margins would run off the label.
  claim if succeeds {
    not fits(planner.plan(job).size, result.module_dots + 1, label)
  }

  // An ASCII job is refused only if it's empty, or wouldn't fit even at the least module.
  claim if is_label(label) and job.size > 0 and job.all(byte => byte < 128) {
    succeeds == fits(planner.fewest_symbols(job), least_module(label), label)
  } else {
    fails
  }

  claim if fails error { is_reason_to_refuse(error, job, label) }
  claim terminates

  check_job_fits(job, label)

  var symbols = planner.plan(job)
  symbols.push(check_symbol(symbols))
  code = fit(symbols, label.width / label.dot_size, label.offset)

  // The module is the whole quotient, so one more dot is too many.
  proof fits_by_division(symbols.size - 1, code.module_dots + 1, label)
  code
}

// Every refusal is made here, so that one takes no memory, however long the job is.
fn check_job_fits(job: [u8], label: Label) fails EncodeError {
  claim never allocates
  claim if succeeds { job.all(byte => byte < 128) }

  if label.width <= 0 or label.dot_size <= 0 or label.narrowest_bar < 0 { fail :bad_label }
  if job.is_empty() { fail :empty_job }
  if job.find_where(byte => byte >= 128) is some(at) { fail :not_ascii(at) }

  // This compares modules, since the dots that are needed may be more than an Int holds.
  needed_modules = modules_needed(planner.fewest_symbols(job) + 1)
  least_module_dots = max(label.narrowest_bar.ceil_div(label.dot_size), 1)
  prove least_module_dots == least_module(label)
  proof fits_by_division(planner.fewest_symbols(job), least_module_dots, label)
  if label.width / label.dot_size / needed_modules < least_module_dots {
    fail :too_wide(needed_modules.saturating_mul(least_module_dots))
  }
}

spec fn is_label(label: Label) -> Bool {
  label.width > 0 and label.dot_size > 0 and label.narrowest_bar >= 0
}

// The fewest whole dots that are at least as wide as the narrowest bar, and never under one.
spec fn least_module(label: Label) -> Int {
  require is_label(label)

  claim result >= 1 and result * label.dot_size >= label.narrowest_bar
  claim result == 1 or (result - 1) * label.dot_size < label.narrowest_bar

  if label.narrowest_bar == 0 { 1 } else { (label.narrowest_bar - 1) / label.dot_size + 1 }
}

// Whether the error is true of the job and the label, and none that's listed before it is.
spec fn is_reason_to_refuse(error: EncodeError, job: [u8], label: Label) -> Bool {
  match error {
    :bad_label => not is_label(label)
    :empty_job => is_label(label) and job.size == 0
    :not_ascii(at) => is_label(label) and job.find_where(byte => byte > 127) == at
    :too_wide(dots) => is_label(label)
      and job.size > 0
      and job.all(byte => byte < 128)
      and dots
        == min(dots_needed(planner.fewest_symbols(job) + 1) * least_module(label), Int.max_value())
  }
}

spec fn is_code_for(job: [u8], symbols: [Symbol], code: Barcode) -> Bool {
  sets.spells(symbols, job)
    and planner.is_shortest(symbols, job)
    and bars.is_drawing(code.widths, symbols + [checksum(symbols)], code.module_dots)
}

// Whether the row covers just the label's dots, with both margins.
spec fn fills(code: Barcode, label_dots: Int) -> Bool {
  code.module_dots >= 1
    and (every width in code.widths { width > 0 })
    and code.left_margin >= 10 * code.module_dots
    and code.right_margin >= 10 * code.module_dots
    and code.left_margin + code.widths.sum() + code.right_margin == label_dots
}

// Whether the code is `offset` dots right of the middle, or else has stopped on its way there at
// the least margin, and says how far it got. In the middle, an odd spare dot is on the right.
spec fn is_placed(code: Barcode, offset: Int) -> Bool {
  moved = code.left_margin - (code.left_margin + code.right_margin) / 2
  if code.moved_dots != moved { return false }

  moved == offset
    or (0 <= moved < offset and code.right_margin == 10 * code.module_dots)
    or (offset < moved <= 0 and code.left_margin == 10 * code.module_dots)
}

// Whether the label has room for so many symbols, a check symbol, a stop and both margins.
spec fn fits(symbol_count: Int, module_dots: Int, label: Label) -> Bool {
  dots_needed(symbol_count + 1) * module_dots * label.dot_size <= label.width
}

spec fn dots_needed(symbol_count: Int) -> Int { 10 + 11 * symbol_count + 13 + 10 }

spec fn checksum(symbols: [Symbol]) -> Symbol { weighted_sum(symbols) % 103 }

spec fn weighted_sum(symbols: [Symbol]) -> Int {
  claim result >= 0

  last = symbols.last() else return 0
  position = symbols.size - 1
  if position == 0 { last } else { weighted_sum(symbols[..position]) + position * last }
}

// The width of so many symbols, a stop and both margins.
fn modules_needed(symbol_count: Size) -> Int {
  symbol_count * bars.symbol_modules + bars.stop_modules + 2 * margin_modules
}

fn fit(symbols: [Symbol], label_dots: Int, offset: Int) -> Barcode {
  proved require dots_needed(symbols.size) <= label_dots

  claim fills(result, label_dots)
  claim is_placed(result, offset)
  claim dots_needed(symbols.size) * (result.module_dots + 1) > label_dots
  claim bars.is_drawing(result.widths, symbols, result.module_dots)
  claim every width in result.widths { width >= label_dots / dots_needed(symbols.size) }

  needed_modules = modules_needed(symbols.size)
  code_modules = needed_modules - 2 * margin_modules
  module_dots = label_dots / needed_modules
  blank_dots = label_dots - code_modules * module_dots
  centered_left = blank_dots / 2
  centered_right = blank_dots - centered_left

  // A code that fits is always printed, and with both margins, so it can only move into spare dots.
  least_margin = margin_modules * module_dots
  moved_dots = offset.clamp(least_margin - centered_left, centered_right - least_margin)
  Barcode {
    left_margin: centered_left + moved_dots,
    widths: bars.draw(symbols, module_dots),
    right_margin: centered_right - moved_dots,
    module_dots,
    moved_dots,
  }
}

pub type ScanError =
  // A width is zero or negative.
  | bad_width
  // The widths aren't whole symbols between a start and a stop, in either direction.
  | no_code
  // The position of the first symbol that wasn't recognized. The start symbol's is 0.
  | unreadable_symbol(Int)
  | wrong_check_symbol
  // The code was read, but it's empty, or has a function symbol (as GS1 labels do) or a symbol
  // that's out of place.
  | not_a_job
  // A symbol is wider than the one beside it by an eighth or more, so both may have been misread.
  // The label is smudged, or the scanner's speed changed too quickly.
  | uneven_symbols

// Returns the job code in a scan, which may have been made in either direction. The widths are
// those of each bar and space, from the first bar to the last, in any one unit.
export fn decode(widths: [Int]) -> List<u8> fails ScanError {
  // A job is never empty, and comes only from symbols that spell it, then the right check symbol
  // and a stop, all of even widths.
  claim if succeeds { shows(widths, result) or shows(widths.reversed(), result) }

  // It never guesses the direction.
  claim if has_start_and_stop(widths) and has_start_and_stop(widths.reversed()) { fails }

  claim if fails error { is_reason_to_reject(error, widths) }
  claim terminates

  if widths.any(width => width <= 0) { fail :bad_width }

  // Neither direction is preferred, so a scan that looks right from both ends is refused.
  backward = widths.reversed()
  is_forward = is_framed(widths)
  if is_forward == is_framed(backward) { fail :no_code }

  scan = if is_forward { widths } else { backward[..] }
  job = job_of(symbols_of(scan))
  if has_sudden_change(scan) { fail :uneven_symbols }
  job
}

spec fn shows(widths: [Int], job: [u8]) -> Bool {
  is_even(widths)
    and any symbols: List<Symbol> { is_scan_of(widths, symbols) and carries(symbols, job) }
}

// Whether each symbol is less than an eighth wider than those beside it. The stop counts as one,
// without its last bar.
spec fn is_even(widths: [Int]) -> Bool {
  every at in 1..widths.size / 6 {
    measure.are_even(widths[6 * at - 6..6 * at], widths[6 * at..6 * at + 6])
  }
}

// Whether the error is true of the scan, and none that's listed before it is.
spec fn is_reason_to_reject(error: ScanError, widths: [Int]) -> Bool {
  if any width in widths { width <= 0 } { return error is :bad_width }

  is_forward = has_start_and_stop(widths)
  if is_forward == has_start_and_stop(widths.reversed()) { return error is :no_code }

  scan = if is_forward { widths } else { widths.reversed() }
  if error is :uneven_symbols {
    return not is_even(scan) and any symbols: List<Symbol> {
      is_scan_of(scan, symbols) and any job: List<u8> { carries(symbols, job) }
    }
  }

  is_first_unreadable(error, scan)
    or any symbols: List<Symbol> { is_scan_of(scan, symbols) and is_fault_of(error, symbols) }
}

spec fn is_first_unreadable(error: ScanError, widths: [Int]) -> Bool {
  error is :unreadable_symbol(at)
    and 0 <= at < (widths.size - 7) / 6
    and not is_readable_at(widths, at)
    and every earlier in 0..at { is_readable_at(widths, earlier) }
}

spec fn is_readable_at(widths: [Int], at: Int) -> Bool {
  any symbol: Symbol { has_symbol_at(widths, at, symbol) }
}

spec fn is_fault_of(error: ScanError, symbols: [Symbol]) -> Bool {
  check = symbols.last() else return false
  if check != checksum(symbols[..symbols.size - 1]) { return error is :wrong_check_symbol }
  error is :not_a_job and every job: List<u8> { not carries(symbols, job) }
}

// Whether the widths count as just these symbols and then a stop.
spec fn is_scan_of(widths: [Int], symbols: [Symbol]) -> Bool {
  measure.are_widths(widths, 6 * symbols.size + 7)
    and (every at, symbol in symbols { has_symbol_at(widths, at, symbol) })
    and measure.counts_as_stop(widths[widths.size - 7..])
}

spec fn has_symbol_at(widths: [Int], at: Int, symbol: Symbol) -> Bool {
  0 <= at
    and 6 * at + 6 <= widths.size
    and measure.counts_as(widths[6 * at..6 * at + 6], bars.pattern(symbol))
}

// Between the two there has to be room for whole symbols, and at least for the check.
spec fn has_start_and_stop(widths: [Int]) -> Bool {
  widths.size >= 19
    and (widths.size - 7) % 6 == 0
    and (any start in 103..=105 { has_symbol_at(widths, 0, start) })
    and measure.counts_as_stop(widths[widths.size - 7..])
}

spec fn carries(symbols: [Symbol], job: [u8]) -> Bool {
  check = symbols.last() else return false
  checked = symbols[..symbols.size - 1]
  job.size > 0 and check == checksum(checked) and sets.spells(checked, job)
}

// Returns whether the widths are a start, at least a check symbol, and a stop.
fn is_framed(widths: [Int]) -> Bool {
  proved require every width in widths { width > 0 }

  claim result == has_start_and_stop(widths)

  widths.size >= 2 * 6 + 7
    and widths.size % 6 == 1
    and measure.symbol_of(widths[..6]) is some(first)
    and sets.set_started_by(first) is not none
    and measure.is_stop(widths[widths.size - 7..])
}

// Returns the symbols that come before the stop.
fn symbols_of(widths: [Int]) -> List<Symbol> fails ScanError {
  proved require has_start_and_stop(widths), every width in widths { width > 0 }

  claim if succeeds { is_scan_of(widths, result) }
  claim if fails error { is_first_unreadable(error, widths) }

  var symbols = List<Symbol>()
  for at in 0..(widths.size - 7) / 6 {
    symbol = measure.symbol_of(widths[6 * at..6 * at + 6]) else fail :unreadable_symbol(at)
    symbols.push(symbol)
  }

  symbols
}

fn job_of(symbols: [Symbol]) -> List<u8> fails ScanError {
  proved require symbols.size > 0

  claim if succeeds { carries(symbols, result) }
  claim if fails error { is_fault_of(error, symbols) }

  checked = symbols[..symbols.size - 1]
  if symbols[checked.size] != check_symbol(checked) { fail :wrong_check_symbol }

  job = sets.text_of(checked) else fail :not_a_job
  if job.is_empty() { fail :not_a_job }
  job
}

fn has_sudden_change(widths: [Int]) -> Bool {
  claim result == not is_even(widths)

  for at in 1..widths.size / 6 {
    if measure.is_sudden_change(widths[6 * at - 6..6 * at], widths[6 * at..6 * at + 6]) {
      return true
    }
  }

  false
}

// Each symbol is weighted by its position, except that the start counts once.
fn check_symbol(symbols: [Symbol]) -> Symbol {
  claim result == checksum(symbols)

  var total = 0
  for at, symbol in symbols { total = (total + max(at, 1) * symbol) % 103 }
  total
}
