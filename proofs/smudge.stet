// Why a smudge on one symbol can't turn a label into another job's.

part of shirtcode

// The six widths of the symbol at `at` may have become anything at all. Code 128's check gives no
// weight to every 103rd symbol, so those are left out.
pub proof fn smudge_never_gives_another_job(
  widths: [Int],
  symbols: [Symbol],
  job: [u8],
  smudged: [Int],
  at: Int,
) {
  require is_legible_print(widths, symbols), carries(symbols, job)
  require 0 <= at < symbols.size, at == 0 or at % 103 != 0
  require smudged.size == widths.size, smudged.size <= Size.max_items()
  require smudged[..6 * at] == widths[..6 * at], smudged[6 * at + 6..] == widths[6 * at + 6..]

  claim if decode(smudged) returns found { found == job }

  one_misread_symbol_gives_no_other_job(widths, symbols, job, smudged, at)
}

// On paper, a smudge at a symbol's edge also widens the bar or the space beside it.
pub proof fn smudge_at_an_edge_never_gives_another_job(
  widths: [Int],
  symbols: [Symbol],
  job: [u8],
  module: Int,
  smudged: [Int],
  at: Int,
) {
  require is_legible_print(widths, symbols), is_sharp_print(widths, symbols, module)
  require carries(symbols, job), 0 <= at < symbols.size, at == 0 or at % 103 != 0
  require is_smudge_within(at, widths, smudged), smudged.size <= Size.max_items()

  claim if decode(smudged) returns found { found == job }

  prove every other in 0..symbols.size {
    every seen: List<Symbol> {
      if (other - at).abs() == 1 and is_seen_in(smudged, seen) { seen[other] == symbols[other] }
    }
  } by {
    neighbor_is_kept(widths, symbols, module, smudged, seen, at, other)
  }

  one_misread_symbol_gives_no_other_job(widths, symbols, job, smudged, at)
}

// Whether no edge is out, and the scanner's speed is steady. Ink may still have spread.
spec fn is_sharp_print(widths: [Int], symbols: [Symbol], module: Int) -> Bool {
  widths.size >= 6 * symbols.size and every at, symbol in symbols {
    measure.is_sharp(widths[6 * at..6 * at + 6], bars.pattern(symbol), module)
  }
}

// Whether just the paper under one symbol has changed, and still has three bars of its own. What
// has turned white at its beginning joins the space before it, and what has turned black at its end
// joins the bar after it.
spec fn is_smudge_within(at: Int, widths: [Int], smudged: [Int]) -> Bool {
  from = 6 * at
  to = from + 6
  if not (0 <= from and to < widths.size and smudged.size == widths.size) { return false }

  before = if at == 0 { 0 } else { smudged[from - 1] - widths[from - 1] }
  after = smudged[to] - widths[to]
  before >= 0
    and after >= 0
    and before + smudged[from..to].sum() + after <= widths[from..to].sum()
    and every other, width in widths { from - 1 <= other <= to or smudged[other] == width }
}

// Whether `decode` could take the widths for these symbols.
spec fn is_seen_in(widths: [Int], symbols: [Symbol]) -> Bool {
  is_scan_of(widths, symbols) and has_evenly_sized_symbols(widths)
}

// Both rules above come to this. Each symbol but the one at `at` is either untouched, or is known
// to be read as it was printed.
proof fn one_misread_symbol_gives_no_other_job(
  widths: [Int],
  symbols: [Symbol],
  job: [u8],
  smudged: [Int],
  at: Int,
) {
  require is_legible_print(widths, symbols), carries(symbols, job)
  require 0 <= at < symbols.size, at == 0 or at % 103 != 0
  require smudged.size == widths.size, smudged.size <= Size.max_items()
  require smudged[widths.size - 6..] == widths[widths.size - 6..]
  require every other in 0..symbols.size {
    other == at
      or smudged[6 * other..6 * other + 6] == widths[6 * other..6 * other + 6]
      or every seen: List<Symbol> {
        if is_seen_in(smudged, seen) { seen[other] == symbols[other] }
      }
  }

  claim if decode(smudged) returns found { found == job }

  legible_print_counts(widths, symbols)
  if decode(smudged) returns found {
    stop_keeps_direction(widths, smudged, found)
    prove every seen: List<Symbol> {
      if is_seen_in(smudged, seen) and carries(seen, found) { found == job }
    } by {
      prove every other in 0..symbols.size { other == at or seen[other] == symbols[other] } by {
        if smudged[6 * other..6 * other + 6] == widths[6 * other..6 * other + 6] {
          untouched_symbol_is_kept(widths, symbols, smudged, seen, other)
        }
      }

      check_catches_one_symbol(symbols, job, seen, found, at)
    }
  }
}

// The stop's last six widths are untouched, so the scan can't be read from its far end.
proof fn stop_keeps_direction(widths: [Int], smudged: [Int], found: [u8]) {
  require widths.size >= 7, measure.is_legible(widths[widths.size - 7..], bars.stop_pattern)
  require smudged.size == widths.size, smudged[widths.size - 6..] == widths[widths.size - 6..]

  claim not spells_forward(smudged.reversed(), found)

  stop = widths[widths.size - 7..]
  measure.legible_stop_counts(stop)
  prove smudged.reversed()[..6] == stop.reversed()[..6]
  prove every seen: List<Symbol> { not is_scan_of(smudged.reversed(), seen) or seen.size == 0 }
}

proof fn untouched_symbol_is_kept(
  widths: [Int],
  symbols: [Symbol],
  smudged: [Int],
  seen: [Symbol],
  at: Int,
) {
  require is_scan_of(widths, symbols), is_scan_of(smudged, seen), smudged.size == widths.size
  require 0 <= at < symbols.size, smudged[6 * at..6 * at + 6] == widths[6 * at..6 * at + 6]
  require smudged.size <= Size.max_items()

  claim seen[at] == symbols[at]

  prove measure.symbol_of(widths[6 * at..6 * at + 6]) == symbols[at]
}

// What the neighbor gains, the smudged symbol loses, so if they're still evenly sized it's too
// little to matter.
proof fn neighbor_is_kept(
  widths: [Int],
  symbols: [Symbol],
  module: Int,
  smudged: [Int],
  seen: [Symbol],
  at: Int,
  other: Int,
) {
  require is_sharp_print(widths, symbols, module), is_smudge_within(at, widths, smudged)
  require is_scan_of(smudged, seen), seen.size == symbols.size, has_evenly_sized_symbols(smudged)
  require 0 <= at < symbols.size, 0 <= other < symbols.size, other == at - 1 or other == at + 1

  claim seen[other] == symbols[other]

  printed = widths[6 * other..6 * other + 6]
  neighbor = smudged[6 * other..6 * other + 6]
  spec edge = if other < at { 6 * at - 1 } else { 6 * at + 6 }
  spec gain = smudged[edge] - widths[edge]
  measure.sharp_total(widths[6 * at..6 * at + 6], bars.pattern(symbols[at]), module)
  measure.sharp_total(printed, bars.pattern(symbols[other]), module)
  prove measure.has_gained(printed, neighbor, gain)
  prove neighbor.sum() == 11 * module + gain
  prove smudged[6 * at..6 * at + 6].sum() <= 11 * module - gain
  prove measure.are_evenly_sized(neighbor, smudged[6 * at..6 * at + 6])
  measure.small_gain_keeps_symbol(printed, symbols[other], module, neighbor, seen[other], gain)
}

proof fn check_catches_one_symbol(
  symbols: [Symbol],
  job: [u8],
  seen: [Symbol],
  found: [u8],
  at: Int,
) {
  require carries(symbols, job), carries(seen, found), seen.size == symbols.size
  require 0 <= at < symbols.size, at == 0 or at % 103 != 0
  require every other in 0..symbols.size { other == at or seen[other] == symbols[other] }

  claim found == job

  last = symbols.size - 1
  if at < last {
    sum_moves_by_weight(symbols[..last], seen[..last], at)

    // Both sums give the same check symbol, so they're a multiple of 103 apart.
    prove (max(at, 1) * (seen[at] - symbols[at])) % 103 == 0
    weight_cancels(max(at, 1), seen[at] - symbols[at])

    // Symbols that are 103 apart weigh the same, but just one of the two is a start.
    sets.starts_only_first(symbols[..last], at)
    sets.starts_only_first(seen[..last], at)
  }
}

proof fn sum_moves_by_weight(symbols: [Symbol], seen: [Symbol], at: Int) {
  require seen.size == symbols.size, 0 <= at < symbols.size
  require every other in 0..symbols.size { other == at or seen[other] == symbols[other] }

  claim weighted_sum(seen) == weighted_sum(symbols) + max(at, 1) * (seen[at] - symbols[at])

  last = symbols.size - 1
  if at < last { sum_moves_by_weight(symbols[..last], seen[..last], at) }
}

// This is because 103 is prime.
proof fn weight_cancels(weight: Int, change: Int) {
  require weight % 103 != 0, -105 <= change <= 105, (weight * change) % 103 == 0

  claim change % 103 == 0 by { cases change }
}
