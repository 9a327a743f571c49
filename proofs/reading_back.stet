// The rules about which scans `decode` reads: a label from `encode`, another writer's code and a
// print that's within the limits, each in either direction.

part of shirtcode

// A scan gives the same job, or the same failure, in either direction.
pub proof fn direction_is_ignored(widths: [Int]) {
  claim if decode(widths) returns job { decode(widths.reversed()) == job }
  claim if decode(widths) fails error { decode(widths.reversed()) fails error }

  prove widths.reversed().reversed() == widths
}

// The widths that encode returns decode to the same job, from either end.
pub proof fn label_scans_back(job: [u8], label: Label) {
  claim if encode(job, label) returns code {
    decode(code.widths) == job and decode(code.widths.reversed()) == job
  }

  if encode(job, label) returns code {
    any_writers_code_is_read(code.widths, planner.plan(job), job, code.module_dots)
  }
}

// Any run of symbols that spells a job is read, whatever switches and shifts its writer chose.
pub proof fn any_writers_code_is_read(widths: [Int], plan: [Symbol], job: [u8], module_dots: Int) {
  require job.size > 0, sets.spells(plan, job), module_dots > 0
  require bars.is_drawing(widths, plan + [checksum(plan)], module_dots)
  require widths.size <= Size.max_items()

  claim decode(widths) == job and decode(widths.reversed()) == job

  symbols = plan + [checksum(plan)]
  prove every at, symbol in symbols {
    measure.is_legible(widths[6 * at..6 * at + 6], bars.pattern(symbol))
  } by {
    measure.exact_is_legible(widths[6 * at..6 * at + 6], bars.pattern(symbol), module_dots)
  }

  // The stop is exact too, so the whole drawing is a print with no distortion.
  measure.exact_is_legible(widths[widths.size - 7..], bars.stop_pattern, module_dots)
  drawing_is_evenly_sized(widths, symbols, module_dots)
  legible_code_is_read(widths, symbols, job)
}

proof fn drawing_is_evenly_sized(widths: [Int], symbols: [Symbol], module_dots: Int) {
  require module_dots > 0, bars.is_drawing(widths, symbols, module_dots)

  claim has_evenly_sized_symbols(widths)

  prove every at in 1..=symbols.size {
    measure.are_evenly_sized(widths[6 * at - 6..6 * at], widths[6 * at..6 * at + 6])
  } by {
    measure.sharp_total(widths[6 * at - 6..6 * at], bars.pattern(symbols[at - 1]), module_dots)
    if at < symbols.size {
      measure.sharp_total(widths[6 * at..6 * at + 6], bars.pattern(symbols[at]), module_dots)
    } else {
      // The stop's first six widths are 11 modules too.
      measure.sharp_total(widths[6 * at..6 * at + 6], bars.stop_pattern[..6], module_dots)
    }
  }
}

// Each symbol may have a distortion of its own, so the scanner's speed may change between them.
spec fn is_legible_print(widths: [Int], symbols: [Symbol]) -> Bool {
  widths.size == 6 * symbols.size + 7
    and measure.is_legible(widths[widths.size - 7..], bars.stop_pattern)
    and every at, symbol in symbols {
      measure.is_legible(widths[6 * at..6 * at + 6], bars.pattern(symbol))
    }
}

// A valid code is read in spite of ink spread and shaky edges, within `measure.is_tolerable`, if
// the scanner's speed changes no faster than `measure.is_gradual` allows.
pub proof fn steady_code_is_read(
  widths: [Int],
  symbols: [Symbol],
  job: [u8],
  distortions: [measure.Distortion],
) {
  require widths.size <= Size.max_items(), is_steady_print(widths, symbols, distortions)
  require carries(symbols, job)

  claim decode(widths) == job and decode(widths.reversed()) == job

  prove every at in 0..=symbols.size {
    measure.is_total_near(widths[6 * at..6 * at + 6].sum(), distortions[at])
  } by {
    if at < symbols.size {
      measure.total_is_near(widths[6 * at..6 * at + 6], bars.pattern(symbols[at]), distortions[at])
    } else {
      // The stop is measured without its last bar.
      measure.total_is_near(widths[widths.size - 7..], bars.stop_pattern, distortions[at])
    }
  }

  prove every at in 1..=symbols.size {
    measure.are_evenly_sized(widths[6 * at - 6..6 * at], widths[6 * at..6 * at + 6])
  } by {
    measure.gradual_is_evenly_sized(
      widths[6 * at - 6..6 * at],
      widths[6 * at..6 * at + 6],
      distortions[at - 1],
      distortions[at],
    )
  }

  legible_code_is_read(widths, symbols, job)
}

// There's a distortion for each symbol, and a last one for the stop.
spec fn is_steady_print(
  widths: [Int],
  symbols: [Symbol],
  distortions: [measure.Distortion],
) -> Bool {
  widths.size == 6 * symbols.size + 7
    and distortions.size == symbols.size + 1
    and (every distortion in distortions { measure.is_tolerable(distortion) })
    and (every at in 1..distortions.size {
      measure.is_gradual(distortions[at - 1], distortions[at])
    })
    and measure.is_distorted(
      widths[widths.size - 7..],
      bars.stop_pattern,
      distortions[symbols.size],
    )
    and every at, symbol in symbols {
      measure.is_distorted(widths[6 * at..6 * at + 6], bars.pattern(symbol), distortions[at])
    }
}

// The speed may change faster than that, as long as the symbols come out evenly sized.
pub proof fn legible_code_is_read(widths: [Int], symbols: [Symbol], job: [u8]) {
  require widths.size <= Size.max_items(), is_legible_print(widths, symbols), carries(symbols, job)
  require has_evenly_sized_symbols(widths)

  claim decode(widths) == job and decode(widths.reversed()) == job

  legible_print_counts(widths, symbols)
  scan_is_read(widths, symbols, job)
  direction_is_ignored(widths)
}

proof fn legible_print_counts(widths: [Int], symbols: [Symbol]) {
  require is_legible_print(widths, symbols)

  claim is_scan_of(widths, symbols) and not has_start_and_stop(widths.reversed())

  // Each symbol counts as its pattern, as `measure.legible_symbol_counts` says. Only the stop needs
  // a step.
  stop = widths[widths.size - 7..]
  measure.legible_stop_counts(stop)
  prove every at, width in widths { width > 0 } by {
    if at < 6 * symbols.size { prove has_symbol_at(widths, at / 6, symbols[at / 6]) }
  }
}

// Whatever counts as a job's symbols and a stop is read, unless it's uneven or looks whole from its
// far end too.
pub proof fn scan_is_read(widths: [Int], symbols: [Symbol], job: [u8]) {
  require widths.size <= Size.max_items(), is_scan_of(widths, symbols), carries(symbols, job)
  require has_evenly_sized_symbols(widths), not has_start_and_stop(widths.reversed())

  claim decode(widths) == job

  sets.stays_unreadable(symbols[..symbols.size - 1], 1)
  reads_symbols(widths, symbols)
  prove job_of(symbols_of(widths)) == job
}

proof fn reads_symbols(widths: [Int], symbols: [Symbol]) {
  require widths.size <= Size.max_items(), has_start_and_stop(widths), is_scan_of(widths, symbols)

  claim symbols_of(widths) == symbols

  if symbols_of(widths) fails :unreadable_symbol(at) {
    prove has_symbol_at(widths, at, symbols[at])
  }

  prove every at, symbol in symbols { measure.symbol_of(widths[6 * at..6 * at + 6]) == symbol }
}
