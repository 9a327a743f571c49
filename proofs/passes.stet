// Why the search of a pass finds every stretch that `decode` would read, and no other.

part of shirtcode

pub proof fn decodes_as_is_exact(widths: [Int], job: [u8]) {
  require widths.size <= Size.max_items()

  claim if decodes_as(widths, job) { decode(widths) == job }
  claim if decode(widths) returns found { decodes_as(widths, found) }

  direction_is_ignored(widths)
  if decodes_forward_as(widths, job) { forward_code_is_read(widths, job) }

  // A backward code is read in the reversed widths, and `decode` ignores the direction.
  if decodes_forward_as(widths.reversed(), job) { forward_code_is_read(widths.reversed(), job) }

  if decode(widths) returns found {
    if spells_forward(widths, found) { forward_code_is_framed(widths, found) }
  }
}

proof fn forward_code_is_read(widths: [Int], job: [u8]) {
  require widths.size <= Size.max_items(), decodes_forward_as(widths, job)

  claim decode(widths) == job

  // `decode` grows lists, so it isn't known to return, and this step can't suppose that it does as
  // the claim can. So in place of `decode(widths) == job`, it rules out each other answer.
  prove every symbols: List<Symbol> {
    if is_scan_of(widths, symbols) and carries(symbols, job) {
      not (decode(widths) fails _) and if decode(widths) returns found { found == job }
    }
  } by {
    scan_is_read(widths, symbols, job)
  }
}

proof fn forward_code_is_framed(widths: [Int], job: [u8]) {
  require spells_forward(widths, job)

  claim has_start_and_stop(widths)

  prove every symbols: List<Symbol> {
    if is_scan_of(widths, symbols) and carries(symbols, job) { has_start_and_stop(widths) }
  } by {
    sets.starts_only_first(symbols[..symbols.size - 1], 0)
  }
}

spec fn has_forward_code(pass: [Int], job: [u8]) -> Bool {
  any from in 0..pass.size { has_code_from(pass, from, job) }
}

spec fn has_code_from(pass: [Int], from: Int, job: [u8]) -> Bool {
  any to in 0..pass.size { is_code_at(pass, from, to, job) }
}

spec fn is_code_at(pass: [Int], from: Int, to: Int, job: [u8]) -> Bool {
  is_between_margins(pass, from, to) and decodes_forward_as(pass[from..to], job)
}

spec fn counts_as_start(widths: [Int]) -> Bool {
  any start in 103..=105 { measure.counts_as(widths, bars.pattern(start)) }
}

spec fn has_data_at(pass: [Int], at: Int) -> Bool {
  0 <= at
    and at + 6 < pass.size
    and any symbol in 0..103 { measure.counts_as(pass[at..at + 6], bars.pattern(symbol)) }
}

spec fn is_end_of_data(pass: [Int], from: Int, end: Int) -> Bool {
  from <= end < pass.size
    and (end - from) % 6 == 0
    and (every at in from..end {
      if (at - from) % 6 == 0 { has_data_at(pass, at) }
    })
    and not has_data_at(pass, end)
}

// A code has a start, then nothing but data and a check, and then a stop, which isn't data.
proof fn code_ends_after_its_data(pass: [Int], from: Int, to: Int, job: [u8]) {
  require is_code_at(pass, from, to, job)

  claim counts_as_start(pass[from..from + 6]) and is_end_of_data(pass, from + 6, to - 7)

  widths = pass[from..to]
  forward_code_is_framed(widths, job)
  prove every symbol in 0..103 {
    not measure.counts_as(pass[to - 7..to - 1], bars.pattern(symbol))
  } by {
    measure.stop_is_no_symbol(pass[to - 7..to - 1], symbol)
  }

  prove every at in from + 6..to - 7 {
    if (at - from - 6) % 6 == 0 { has_data_at(pass, at) }
  } by {
    index = (at - from) / 6
    only_data_follows_the_start(widths, job, index)
  }
}

proof fn only_data_follows_the_start(widths: [Int], job: [u8], at: Int) {
  require spells_forward(widths, job), 1 <= at, 6 * at + 13 <= widths.size

  claim any symbol in 0..103 { has_symbol_at(widths, at, symbol) }

  prove every symbols: List<Symbol> {
    if is_scan_of(widths, symbols) and carries(symbols, job) {
      any symbol in 0..103 { has_symbol_at(widths, at, symbol) }
    }
  } by {
    if at < symbols.size - 1 { sets.starts_only_first(symbols[..symbols.size - 1], at) }
  }
}

proof fn stretch_is_mirrored(pass: [Int], from: Int, to: Int) {
  require pass.size % 2 == 1, is_between_margins(pass, from, to)

  claim is_between_margins(pass.reversed(), pass.size - to, pass.size - from)
  claim pass.reversed()[pass.size - to..pass.size - from] == pass[from..to].reversed()

  size = pass.size
  prove pass.reversed()[size - to..size - to + 6] == pass[to - 6..to].reversed()
  prove pass.reversed()[size - from - 6..size - from] == pass[from..from + 6].reversed()
}

proof fn stretch_goes_one_way(pass: [Int], job: [u8]) {
  require pass.size % 2 == 1

  claim has_stretch_for(pass, job)
    == (has_forward_code(pass, job) or has_forward_code(pass.reversed(), job))

  size = pass.size
  backward = pass.reversed()
  prove backward.reversed() == pass
  prove every from in 0..size {
    every to in 0..size {
      if is_between_margins(pass, from, to) and decodes_as(pass[from..to], job) {
        has_forward_code(pass, job) or has_forward_code(backward, job)
      }
    }
  } by {
    stretch_is_mirrored(pass, from, to)
  }

  prove every from in 0..size {
    every to in 0..size {
      if is_code_at(backward, from, to, job) { has_stretch_for(pass, job) }
    }
  } by {
    stretch_is_mirrored(backward, from, to)
    prove backward[from..to].reversed().reversed() == backward[from..to]
  }
}

proof fn stretch_ignores_direction(pass: [Int], job: [u8]) {
  require pass.size % 2 == 1

  claim has_stretch_for(pass.reversed(), job) == has_stretch_for(pass, job)

  // Both sides come to a forward code in the pass or in its reverse.
  stretch_goes_one_way(pass.reversed(), job)
  stretch_goes_one_way(pass, job)
}
