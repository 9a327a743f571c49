// A pattern at 100 units to the module, with each bar widened by `spread`.
fn inked(pattern: [Int], spread: Int) -> List<Int> {
  List.filled_by(pattern.size, at => pattern[at] * 100 + if at % 2 == 0 { spread } else { -spread })
}

test "every symbol is recognized at any scale" {
  scale = each(1, 7, Int.max_value() / 4)
  for symbol in 0..=105 {
    expect symbol_of(bars.pattern(symbol).map(n => n * scale)) == symbol
  }

  expect is_stop(bars.stop_pattern.map(n => n * scale))
}

test "ink may spread or shrink each bar by up to 0.58 of a module, and no more" {
  sign = each(1, -1)
  for symbol in 0..=105 {
    expect symbol_of(inked(bars.pattern(symbol), 58 * sign)) == symbol
    expect symbol_of(inked(bars.pattern(symbol), 59 * sign)) is none
  }

  expect is_stop(inked(bars.stop_pattern, 58 * sign))
  expect not is_stop(inked(bars.stop_pattern, 59 * sign))
}

// Moves each edge by `wobble`, forward where its bit in `signs` is set, and otherwise back.
fn shaken(widths: [Int], wobble: Int, signs: Int) -> List<Int> {
  errors = List.filled_by(widths.size + 1, edge => {
    if ((signs >> edge) & 1) == 1 { wobble } else { -wobble }
  })

  List.filled_by(widths.size, at => widths[at] + errors[at + 1] - errors[at])
}

test "every edge may be an eighth of a module out, either way, even where ink has spread" {
  (wobble, spread) = each((13, 0), (13, 32), (13, -32), (6, 46), (6, -46))
  for symbol in 0..=105 {
    widths = inked(bars.pattern(symbol), spread)
    for signs in 0..128 { expect symbol_of(shaken(widths, wobble, signs)) == symbol }
  }

  for signs in 0..256 {
    stop = shaken(inked(bars.stop_pattern, spread), wobble, signs)
    expect is_stop(stop) and symbol_of(stop.reversed()[..6]) is none
  }
}

test "a little more spread than that may lose a symbol, but never gives another" {
  spread = each(33, -33)
  for symbol in 0..=105 {
    widths = inked(bars.pattern(symbol), spread)
    found = List.filled_by(128, signs => symbol_of(shaken(widths, 13, signs)))
    expect found.any(other => other is none)
    expect found.all(other => other is none or other == symbol)
  }
}

test "the stop and the symbols aren't taken for each other" {
  expect symbol_of(bars.stop_pattern[..6]) is none
  expect symbol_of(bars.stop_pattern.reversed()[..6]) is none
  for symbol in 0..=105 { expect not is_stop(followed_by(bars.pattern(symbol), 2)) }
}

fn followed_by(widths: [Int], last: Int) -> List<Int> { copy widths + [last] }

test "the stop's last bar has to be two modules wide" {
  expect is_stop([200, 300, 300, 100, 100, 100, each(150, 249)])
  expect not is_stop([200, 300, 300, 100, 100, 100, each(149, 250, Int.max_value())])
}
