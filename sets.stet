// Code 128's three character sets, and what a run of symbols spells in them.

// A symbol's value. The stop symbol isn't among them, since it spells nothing.
pub type Symbol = Int where 0 <= it <= 105

// Set A has control characters and capitals, B has all that's printable, and C has digit pairs.
// `switch` is the symbol that changes to a set from either of the others.
pub table CodeSet | start: Symbol | switch: Symbol {
  a               | 103           | 101
  b               | 104           | 100
  c               | 105           | 99
}

// In set A or B, this has just the next symbol read in the other of the two.
pub const shift = 98

// How a reader stands after some symbols.
pub spec data Reading { set: CodeSet, is_shifted: Bool, text: [u8] }

// The standard's rules, which the claims of the reader and the planner are both stated in. It's
// none if the symbols don't begin with a start, or have a function symbol or one that's out of
// place.
pub spec fn reading(symbols: [Symbol]) -> Reading? {
  last = try symbols.last()
  if symbols.size > 1 {
    return reading_after(try reading(symbols[..symbols.size - 1]), last)
  }

  match last {
    103 => Reading { set: :a, is_shifted: false, text: [] }
    104 => Reading { set: :b, is_shifted: false, text: [] }
    105 => Reading { set: :c, is_shifted: false, text: [] }
    else => none
  }
}

pub spec fn reading_after(before: Reading, symbol: Symbol) -> Reading? {
  if before.set == :c and symbol <= 99 {
    return Reading { ..before, text: before.text + [u8(48 + symbol / 10), u8(48 + symbol % 10)] }
  }

  if symbol <= 95 {
    is_in_a = (before.set == :a) != before.is_shifted
    character = if is_in_a and symbol >= 64 { symbol - 64 } else { symbol + 32 }
    return Reading { set: before.set, is_shifted: false, text: before.text + [u8(character)] }
  }

  if before.is_shifted { return none }
  if symbol == 98 { return Reading { ..before, is_shifted: true } }
  if symbol == 99 { return Reading { ..before, set: :c } }
  if symbol == 100 and before.set != :b { return Reading { ..before, set: :b } }
  if symbol == 101 and before.set != :a { return Reading { ..before, set: :a } }
  none
}

// Whether a start symbol and the data symbols after it stand for exactly this text.
pub spec fn spells(symbols: [Symbol], text: [u8]) -> Bool {
  reading(symbols) is some(end) and not end.is_shifted and end.text == text
}

type Meaning = character(u8) | digits(u8, u8) | shift_to(CodeSet) | switch_to(CodeSet) | not_text

fn meaning(set: CodeSet, symbol: Symbol) -> Meaning {
  match (set, symbol) {
    (:c, 0..=99) => :digits(u8(symbol / 10) + '0', u8(symbol % 10) + '0')
    (:a, 64..=95) => :character(u8(symbol - 64))
    (_, 0..=95) => :character(u8(symbol + 32))
    (:a, 98) => :shift_to(:b)
    (:b, 98) => :shift_to(:a)
    (:a, 99) | (:b, 99) => :switch_to(:c)
    (:a, 100) | (:c, 100) => :switch_to(:b)
    (:b, 101) | (:c, 101) => :switch_to(:a)
    else => :not_text
  }
}

pub table set_started_by(symbol: Symbol) -> CodeSet? {
  103  => :a
  104  => :b
  105  => :c
  else => none
}

// Returns what a start symbol and the data symbols after it spell. FNC1 to FNC4 change what the
// text around them means, so skipping one could name the wrong job, and they give none.
pub fn text_of(symbols: [Symbol]) -> List<u8>? {
  claim if result is some(text) { spells(symbols, text) }
  claim if result is none {
    reading(symbols) is none or reading(symbols)?.is_shifted == true
  }

  prove every size in 1..=symbols.size {
    if reading(symbols[..size]) is none { reading(symbols) is none }
  } by {
    stays_unreadable(symbols, size)
  }

  var set = try set_started_by(try symbols.first())
  var shifted_to: CodeSet? = none
  var text = List<u8>()
  for at in 1..symbols.size {
    invariant reading(symbols[..at]) == Reading { set, is_shifted: shifted_to is not none, text }
    invariant if shifted_to is some(other) { set != :c and other != :c and other != set }

    is_shifted = shifted_to is not none
    match meaning(shifted_to.take() else set, symbols[at]) {
      :character(character) => text.push(character)
      :digits(tens, ones) => text.extend([tens, ones])
      :shift_to(other) if not is_shifted => shifted_to = other
      :switch_to(other) if not is_shifted => set = other
      else => return none
    }
  }

  if shifted_to is none { text } else { none }
}

pub proof fn stays_unreadable(symbols: [Symbol], size: Int) {
  require 1 <= size <= symbols.size
  claim if reading(symbols[..size]) is none { reading(symbols) is none }
}

pub proof fn starts_only_first(symbols: [Symbol], at: Int) {
  require 0 <= at < symbols.size, reading(symbols) is not none

  claim (symbols[at] >= 103) == (at == 0)
}
