// Reads the job code in one scan, which goes from a code's first bar to its last.

part of shirtcode

pub type ScanError =
  // A width is zero or negative.
  | bad_width
  // The widths aren't whole symbols between a start and a stop, in either direction.
  | no_code
  // The position of the first symbol that wasn't recognized. The start symbol's is 0.
  | unreadable_symbol(Int)
  | wrong_check_symbol
  // The code was read, but it's empty, or has a function symbol (as GS1 labels do) or a symbol
  // that's out of place.
  | not_a_job
  // A symbol is wider than the one beside it by an eighth or more, so both may have been misread.
  // The label is smudged, or the scanner's speed changed too quickly.
  | uneven_symbols

// Returns the job code in a scan, which may have been made in either direction. The widths are
// those of each bar and space, from the first bar to the last, in any one unit.
export fn decode(widths: [Int]) -> List<u8> fails ScanError {
  // A job is never empty, and comes only from symbols that spell it, then the right check symbol
  // and a stop, all evenly sized.
  claim if succeeds {
    spells_forward(widths, result) or spells_forward(widths.reversed(), result)
  }

  // It never guesses the direction.
  claim if has_start_and_stop(widths) and has_start_and_stop(widths.reversed()) { fails }

  claim if fails error { is_why_decode_refuses(error, widths) }
  claim terminates

  if widths.any(width => width <= 0) { fail :bad_width }

  // Neither direction is preferred, so a scan that looks right from both ends is refused.
  backward = widths.reversed()
  is_forward = is_framed(widths)
  if is_forward == is_framed(backward) { fail :no_code }

  scan = if is_forward { widths } else { backward[..] }
  job = job_of(symbols_of(scan))
  if has_uneven_symbols(scan) { fail :uneven_symbols }
  job
}

// Returns whether the widths are a start, at least a check symbol, and a stop.
fn is_framed(widths: [Int]) -> Bool {
  proved require every width in widths { width > 0 }

  claim result == has_start_and_stop(widths)

  widths.size >= 2 * 6 + 7
    and widths.size % 6 == 1
    and measure.symbol_of(widths[..6]) is some(first)
    and sets.set_started_by(first) is not none
    and measure.is_stop(widths[widths.size - 7..])
}

// Returns the symbols that come before the stop.
fn symbols_of(widths: [Int]) -> List<Symbol> fails ScanError {
  proved require has_start_and_stop(widths), every width in widths { width > 0 }

  claim if succeeds { is_scan_of(widths, result) }
  claim if fails error { is_first_unreadable(error, widths) }

  var symbols = List<Symbol>()
  for at in 0..(widths.size - 7) / 6 {
    symbol = measure.symbol_of(widths[6 * at..6 * at + 6]) else fail :unreadable_symbol(at)
    symbols.push(symbol)
  }

  symbols
}

fn job_of(symbols: [Symbol]) -> List<u8> fails ScanError {
  proved require symbols.size > 0

  claim if succeeds { carries(symbols, result) }
  claim if fails error { is_fault_of(error, symbols) }

  checked = symbols[..symbols.size - 1]
  if symbols[checked.size] != check_symbol(checked) { fail :wrong_check_symbol }

  job = sets.text_of(checked) else fail :not_a_job
  if job.is_empty() { fail :not_a_job }
  job
}

fn has_uneven_symbols(widths: [Int]) -> Bool {
  claim result == not has_evenly_sized_symbols(widths)

  for at in 1..widths.size / 6 {
    if measure.are_uneven(widths[6 * at - 6..6 * at], widths[6 * at..6 * at + 6]) { return true }
  }

  false
}
