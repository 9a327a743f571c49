// How far a print may be from its pattern and still be recognized. This is stated by what a printer
// and a scanner do to the edges, and not by how `counts_as` measures them.

part of measure

// ---- The limits ----

// Its lengths are `subdivisions` times finer than the scanner's unit, so a module needn't be a
// whole number of those units.
pub spec data Distortion {
  subdivisions: Int,
  module: Int,
  // How much wider ink has made each bar. It's negative if the bars have shrunk.
  spread: Int,
  // How far any edge may be out, besides that.
  wobble: Int,
  // How far the first edge is out, which the widths don't show.
  first_error: Int,
}

pub spec fn is_legible(widths: [Int], pattern: [Int]) -> Bool {
  any distortion: Distortion {
    is_tolerable(distortion) and is_distorted(widths, pattern, distortion)
  }
}

// Edges may be an eighth of a module out, with a spread of less than a third. With steadier edges
// the spread may be more, up to 7/12 of a module.
pub spec fn is_tolerable(distortion: Distortion) -> Bool {
  distortion.subdivisions > 0
    and 8 * distortion.wobble <= distortion.module
    and 12 * (distortion.spread.abs() + 2 * distortion.wobble) < 7 * distortion.module
}

// From one symbol to the next, the module may change by a fourteenth.
pub spec fn is_gradual(before: Distortion, after: Distortion) -> Bool {
  before.subdivisions == after.subdivisions
    and 14 * max(before.module, after.module) <= 15 * min(before.module, after.module)
}

pub spec fn is_distorted(widths: [Int], pattern: [Int], distortion: Distortion) -> Bool {
  widths.size == pattern.size and every edge in 0..=widths.size {
    edge_error(widths, pattern, distortion, edge).abs() <= distortion.wobble
  }
}

pub spec fn edge_error(widths: [Int], pattern: [Int], distortion: Distortion, edge: Int) -> Int {
  if not (0 <= edge <= widths.size and widths.size == pattern.size) { return 0 }

  ends_bar = edge % 2 == 1
  printed = pattern[..edge].sum() * distortion.module + if ends_bar { distortion.spread } else { 0 }
  measured = distortion.first_error + widths[..edge].sum() * distortion.subdivisions
  measured - printed
}

// ---- A print with no edge out ----

// Whether no edge is out. Spread doesn't matter, since it cancels out of any two neighbors.
pub spec fn is_sharp(widths: [Int], pattern: [Int], module: Int) -> Bool {
  widths.size == 6 and pattern.size == 6 and every at in 0..5 {
    widths[at] + widths[at + 1] == (pattern[at] + pattern[at + 1]) * module
  }
}

pub proof fn exact_is_legible(widths: [Int], pattern: [Int], module_dots: Int) {
  require module_dots > 0, bars.is_scaled(widths, pattern, module_dots)

  claim is_legible(widths, pattern)

  exact = Distortion { subdivisions: 1, module: module_dots, spread: 0, wobble: 0, first_error: 0 }
  prove every edge in 0..=widths.size {
    widths[..edge].sum() == pattern[..edge].sum() * module_dots
  }

  prove is_tolerable(exact) and is_distorted(widths, pattern, exact)
}

pub proof fn sharp_total(widths: [Int], pattern: [Int], module: Int) {
  require bars.is_pattern(pattern), is_sharp(widths, pattern, module)

  claim widths.sum() == 11 * module

  sum_of_six(widths)
}

proof fn sum_of_six(widths: [Int]) {
  require widths.size == 6

  claim widths.sum() == widths[0] + widths[1] + widths[2] + widths[3] + widths[4] + widths[5]
}

// ---- Symbols within the limits are evenly sized ----

// Spread cancels out of a whole symbol, which leaves its first and last edges.
pub spec fn is_total_near(total: Int, distortion: Distortion) -> Bool {
  (total * distortion.subdivisions - 11 * distortion.module).abs() <= 2 * distortion.wobble
}

pub proof fn total_is_near(widths: [Int], pattern: [Int], distortion: Distortion) {
  require pattern.size >= 6, pattern[..6].sum() == 11, is_distorted(widths, pattern, distortion)

  claim is_total_near(widths[..6].sum(), distortion)

  prove edge_error(widths, pattern, distortion, 0) == distortion.first_error
  prove widths[..6].sum() * distortion.subdivisions
    == 11 * distortion.module + edge_error(widths, pattern, distortion, 6) - distortion.first_error
}

pub proof fn gradual_is_evenly_sized(
  first: [Int],
  second: [Int],
  before: Distortion,
  after: Distortion,
) {
  require is_tolerable(before), is_tolerable(after), is_gradual(before, after)
  require is_total_near(first.sum(), before), is_total_near(second.sum(), after)

  claim are_evenly_sized(first, second)
}

// ---- A symbol or a stop within the limits is recognized ----

pub proof fn legible_symbol_counts(widths: [Int], pattern: [Int]) {
  require bars.is_pattern(pattern), is_legible(widths, pattern)

  claim counts_as(widths, pattern)

  prove every distortion: Distortion {
    if is_tolerable(distortion) and is_distorted(widths, pattern, distortion) {
      counts_as(widths, pattern)
    }
  } by {
    tolerates_in_symbol(widths, pattern, distortion)
  }
}

pub proof fn legible_stop_counts(widths: [Int]) {
  require is_legible(widths, bars.stop_pattern)

  claim is_one_way_stop(widths)

  prove every distortion: Distortion {
    if is_tolerable(distortion) and is_distorted(widths, bars.stop_pattern, distortion) {
      is_one_way_stop(widths)
    }
  } by {
    tolerates_in_stop(widths, distortion)
  }
}

// A code that ends like this doesn't seem to begin with a start when it's read from its far end.
pub spec fn is_one_way_stop(widths: [Int]) -> Bool {
  counts_as_stop(widths)
    and every symbol: Symbol { not counts_as(widths.reversed()[..6], bars.pattern(symbol)) }
}

proof fn tolerates_in_symbol(widths: [Int], pattern: [Int], distortion: Distortion) {
  require bars.is_pattern(pattern),
    is_tolerable(distortion),
    is_distorted(widths, pattern, distortion)

  claim counts_as(widths, pattern)

  prove every at in 0..6 { widths[at] > 0 } by {
    width_is_between_edges(widths, pattern, distortion, at)
  }

  spec last_error = edge_error(widths, pattern, distortion, 6)
  prove edge_error(widths, pattern, distortion, 0) == distortion.first_error
  prove widths.sum() * distortion.subdivisions
    == 11 * distortion.module + last_error - distortion.first_error
  prove every at in 0..4 {
    rounds_to(widths[at] + widths[at + 1], widths.sum(), pattern[at] + pattern[at + 1])
  } by {
    pair_rounds(widths, pattern, distortion, at, widths.sum())
  }

  width_is_between_edges(widths, pattern, distortion, 0)
  width_is_between_edges(widths, pattern, distortion, 2)
  width_is_between_edges(widths, pattern, distortion, 4)
  spec dark = widths[0] + widths[2] + widths[4]
  ink_is_near(dark, widths.sum(), pattern[0] + pattern[2] + pattern[4], distortion, last_error)
}

proof fn tolerates_in_stop(widths: [Int], distortion: Distortion) {
  require is_tolerable(distortion), is_distorted(widths, bars.stop_pattern, distortion)

  claim is_one_way_stop(widths)

  stop = bars.stop_pattern
  tolerates_in_symbol(widths[..6], stop[..6], distortion)
  width_is_between_edges(widths, stop, distortion, 0)
  width_is_between_edges(widths, stop, distortion, 6)
  prove edge_error(widths, stop, distortion, 0) == distortion.first_error
  prove widths[..6].sum() * distortion.subdivisions
    == 11 * distortion.module + edge_error(widths, stop, distortion, 6) - distortion.first_error
  pair_rounds(widths, stop, distortion, 5, widths[..6].sum())

  backward = widths.reversed()[..6]
  prove backward.sum() == widths[..6].sum() - widths[0] + widths[6]
  pair_rounds(widths, stop, distortion, 5, backward.sum())
  pair_rounds(widths, stop, distortion, 4, backward.sum())
  pair_rounds(widths, stop, distortion, 3, backward.sum())
  pair_rounds(widths, stop, distortion, 2, backward.sum())
  prove every symbol: Symbol { not counts_as(backward, bars.pattern(symbol)) } by {
    backward_stop_is_no_symbol(backward, symbol)
  }
}

proof fn backward_stop_is_no_symbol(widths: [Int], symbol: Symbol) {
  require are_widths(widths, 6)
  require rounds_to(widths[0] + widths[1], widths.sum(), 3)
  require rounds_to(widths[1] + widths[2], widths.sum(), 2)
  require rounds_to(widths[2] + widths[3], widths.sum(), 2)
  require rounds_to(widths[3] + widths[4], widths.sum(), 4)

  claim not counts_as(widths, bars.pattern(symbol))

  pattern = bars.pattern(symbol)
  prove pattern[0] + pattern[1] != 3
    or pattern[1] + pattern[2] != 2
    or pattern[2] + pattern[3] != 2
    or pattern[3] + pattern[4] != 4
}

proof fn width_is_between_edges(widths: [Int], pattern: [Int], distortion: Distortion, at: Int) {
  require widths.size == pattern.size, 0 <= at < widths.size

  spec spread = if at % 2 == 0 { distortion.spread } else { -distortion.spread }
  spec error =
    edge_error(widths, pattern, distortion, at + 1) - edge_error(widths, pattern, distortion, at)
  claim widths[at] * distortion.subdivisions == pattern[at] * distortion.module + spread + error
}

// Spread cancels out of two neighbors, and out of a whole symbol, which leaves two edges in each.
proof fn pair_rounds(widths: [Int], pattern: [Int], distortion: Distortion, at: Int, total: Int) {
  require is_tolerable(distortion),
    is_distorted(widths, pattern, distortion),
    0 <= at < widths.size - 1
  require 2 <= pattern[at] + pattern[at + 1] <= 8
  require (total * distortion.subdivisions - 11 * distortion.module).abs() <= 2 * distortion.wobble

  claim rounds_to(widths[at] + widths[at + 1], total, pattern[at] + pattern[at + 1])

  width_is_between_edges(widths, pattern, distortion, at)
  width_is_between_edges(widths, pattern, distortion, at + 1)
  spec part = widths[at] + widths[at + 1]
  spec modules = pattern[at] + pattern[at + 1]
  prove (part * distortion.subdivisions - modules * distortion.module).abs()
    <= 2 * distortion.wobble
  prove rounds_to(part * distortion.subdivisions, total * distortion.subdivisions, modules)
}

// The bars have three spreads and six edges, the first of which is the whole symbol's too.
proof fn ink_is_near(dark: Int, total: Int, modules: Int, distortion: Distortion, last_error: Int) {
  spec fine_dark = dark * distortion.subdivisions
  spec fine_total = total * distortion.subdivisions

  require is_tolerable(distortion), 3 <= modules <= 8
  require distortion.first_error.abs() <= distortion.wobble, last_error.abs() <= distortion.wobble
  require (
    fine_dark - modules * distortion.module - 3 * distortion.spread + distortion.first_error
  ).abs() <= 5 * distortion.wobble
  require fine_total == 11 * distortion.module + last_error - distortion.first_error

  claim (4 * modules - 7) * total < 4 * 11 * dark < (4 * modules + 7) * total
}
