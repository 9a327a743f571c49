// The bars and spaces that stand for each symbol. Their unit is the module, which is the width of
// the narrowest bar.

import ./sets { Symbol }

pub const symbol_modules = 11
pub const stop_modules = 13

// The standard's table, ten symbols to a row. The digits are the widths of a bar, a space, a bar
// and so on.
const pattern_digits: [Int; 106] = [
  212222, 222122, 222221, 121223, 121322, 131222, 122213, 122312, 132212, 221213,
  221312, 231212, 112232, 122132, 122231, 113222, 123122, 123221, 223211, 221132,
  221231, 213212, 223112, 312131, 311222, 321122, 321221, 312212, 322112, 322211,
  212123, 212321, 232121, 111323, 131123, 131321, 112313, 132113, 132311, 211313,
  231113, 231311, 112133, 112331, 132131, 113123, 113321, 133121, 313121, 211331,
  231131, 213113, 213311, 213131, 311123, 311321, 331121, 312113, 312311, 332111,
  314111, 221411, 431111, 111224, 111422, 121124, 121421, 141122, 141221, 112214,
  112412, 122114, 122411, 142112, 142211, 241211, 221114, 413111, 241112, 134111,
  111242, 121142, 121241, 114212, 124112, 124211, 411212, 421112, 421211, 212141,
  214121, 412121, 111143, 111341, 131141, 114113, 114311, 411113, 411311, 113141,
  114131, 311141, 411131, 211412, 211214, 211232,
]

pub const stop_pattern: [Int; 7] = [2, 3, 3, 1, 1, 1, 2]

const patterns: List<[Int; 6]> = pattern_digits.map(digits => widths_in(digits))

pub fn pattern(symbol: Symbol) -> [Int; 6] {
  claim is_pattern(result)

  patterns[symbol]
}

pub spec fn is_pattern(widths: [Int]) -> Bool {
  widths.size == 6 and widths.sum() == 11 and every width in widths { 1 <= width <= 4 }
}

fn widths_in(digits: Int) -> [Int; 6] {
  [
    digits / 100_000,
    digits / 10_000 % 10,
    digits / 1000 % 10,
    digits / 100 % 10,
    digits / 10 % 10,
    digits % 10,
  ]
}

// Whether the widths are exactly those of some symbols and a stop, at one size of module.
pub spec fn is_drawing(widths: [Int], symbols: [Symbol], module_dots: Int) -> Bool {
  widths.size == 6 * symbols.size + 7
    and begins_with_symbols(widths, symbols, module_dots)
    and is_scaled(widths[6 * symbols.size..], stop_pattern, module_dots)
}

pub spec fn begins_with_symbols(widths: [Int], symbols: [Symbol], module_dots: Int) -> Bool {
  widths.size >= 6 * symbols.size and every at, symbol in symbols {
    is_scaled(widths[6 * at..6 * at + 6], pattern(symbol), module_dots)
  }
}

pub spec fn is_scaled(widths: [Int], modules: [Int], module_dots: Int) -> Bool {
  widths.size == modules.size and every at, width in widths { width == modules[at] * module_dots }
}

// Returns the widths of the bars and spaces for some symbols and a stop, beginning with a bar.
pub fn draw(symbols: [Symbol], module_dots: Int) -> List<Int> {
  proved require module_dots > 0, 4 * module_dots <= Int.max_value()

  claim is_drawing(result, symbols, module_dots)
  claim result.sum() == (11 * symbols.size + 13) * module_dots
  claim every width in result { width >= module_dots }

  var widths = List<Int>()
  for at, symbol in symbols {
    invariant widths.size == 6 * at and begins_with_symbols(widths, symbols[..at], module_dots)
    invariant widths.sum() == 11 * at * module_dots

    widths.append(pattern(symbol).map(modules => modules * module_dots))
  }

  widths.append(stop_pattern.map(modules => modules * module_dots))
  widths
}
