// The terms in which the claims of `decode` are stated.

part of shirtcode

// Whether the widths, read from the first to the last, are evenly sized symbols that carry the job,
// and then a stop.
spec fn spells_forward(widths: [Int], job: [u8]) -> Bool {
  has_evenly_sized_symbols(widths)
    and any symbols: List<Symbol> { is_scan_of(widths, symbols) and carries(symbols, job) }
}

// Whether each symbol is less than an eighth wider than those beside it. The stop counts as one,
// without its last bar.
spec fn has_evenly_sized_symbols(widths: [Int]) -> Bool {
  every at in 1..widths.size / 6 {
    measure.are_evenly_sized(widths[6 * at - 6..6 * at], widths[6 * at..6 * at + 6])
  }
}

// Whether the widths count as just these symbols and then a stop.
spec fn is_scan_of(widths: [Int], symbols: [Symbol]) -> Bool {
  measure.are_widths(widths, 6 * symbols.size + 7)
    and (every at, symbol in symbols { has_symbol_at(widths, at, symbol) })
    and measure.counts_as_stop(widths[widths.size - 7..])
}

spec fn has_symbol_at(widths: [Int], at: Int, symbol: Symbol) -> Bool {
  0 <= at
    and 6 * at + 6 <= widths.size
    and measure.counts_as(widths[6 * at..6 * at + 6], bars.pattern(symbol))
}

// Between the two there has to be room for whole symbols, and at least for the check.
spec fn has_start_and_stop(widths: [Int]) -> Bool {
  widths.size >= 19
    and (widths.size - 7) % 6 == 0
    and (any start in 103..=105 { has_symbol_at(widths, 0, start) })
    and measure.counts_as_stop(widths[widths.size - 7..])
}

// Whether the symbols spell a job that isn't empty, and end with the right check symbol.
spec fn carries(symbols: [Symbol], job: [u8]) -> Bool {
  check = symbols.last() else return false
  checked = symbols[..symbols.size - 1]
  job.size > 0 and check == checksum(checked) and sets.spells(checked, job)
}

// Whether the error is true of the scan, and none that's listed before it is.
spec fn is_why_decode_refuses(error: ScanError, widths: [Int]) -> Bool {
  if any width in widths { width <= 0 } { return error is :bad_width }

  is_forward = has_start_and_stop(widths)
  if is_forward == has_start_and_stop(widths.reversed()) { return error is :no_code }

  scan = if is_forward { widths } else { widths.reversed() }
  if error is :uneven_symbols {
    return not has_evenly_sized_symbols(scan) and any symbols: List<Symbol> {
      is_scan_of(scan, symbols) and any job: List<u8> { carries(symbols, job) }
    }
  }

  is_first_unreadable(error, scan)
    or any symbols: List<Symbol> { is_scan_of(scan, symbols) and is_fault_of(error, symbols) }
}

spec fn is_first_unreadable(error: ScanError, widths: [Int]) -> Bool {
  error is :unreadable_symbol(at)
    and 0 <= at < (widths.size - 7) / 6
    and not is_readable_at(widths, at)
    and every earlier in 0..at { is_readable_at(widths, earlier) }
}

spec fn is_readable_at(widths: [Int], at: Int) -> Bool {
  any symbol: Symbol { has_symbol_at(widths, at, symbol) }
}

spec fn is_fault_of(error: ScanError, symbols: [Symbol]) -> Bool {
  check = symbols.last() else return false
  if check != checksum(symbols[..symbols.size - 1]) { return error is :wrong_check_symbol }
  error is :not_a_job and every job: List<u8> { not carries(symbols, job) }
}
