// Chooses where to switch and shift among the sets, so that a text takes the fewest symbols.

part proofs/planner

import ./sets { CodeSet, Symbol, spells }

// A number of symbols for each set that a reader could be in.
data Costs { a: Int, b: Int, c: Int }

table Costs.of(self, set: CodeSet) -> Int {
  _ | :a => @a
  _ | :b => @b
  _ | :c => @c
}

// Whether no run of symbols that spells the text is shorter than this one.
pub spec fn is_shortest(symbols: [Symbol], text: [u8]) -> Bool {
  every other: List<Symbol> {
    if spells(other, text) { symbols.size <= other.size }
  }
}

// Returns a start symbol and the data symbols for a text.
pub fn plan(text: [u8]) -> List<Symbol> {
  require text.all(byte => byte < 128)

  claim spells(result, text)
  claim is_shortest(result, text)

  costs = costs_without_switching(text)
  spec fewest = 1 + costs[0].least()
  prove every other: List<Symbol> {
    if spells(other, text) { fewest <= other.size }
  } by {
    nothing_is_shorter(text, costs, other)
  }

  var set = costs[0].cheapest()
  var symbols: List<Symbol> = [set.start]
  var at = 0
  while at < text.size {
    invariant 0 <= at <= text.size
    invariant sets.reading(symbols) == sets.Reading { set, is_shifted: false, text: text[..at] }
    invariant symbols.size + costs[at].with_switching(set) == fewest

    if costs[at].least() + 1 < costs[at].of(set) {
      set = costs[at].cheapest()
      symbols.push(set.switch)
    }

    if set == :c {
      symbols.push(Int(text[at] - '0') * 10 + Int(text[at + 1] - '0'))
      at += 2
    } else {
      if not has_character(set, text[at]) { symbols.push(sets.shift) }
      symbols.push(symbol_for(text[at]))
      at += 1
    }
  }

  symbols
}

// For each position, and for the end, returns the fewest symbols that spell the rest of the text
// from each set, if the first of them isn't a switch.
fn costs_without_switching(text: [u8]) -> List<Costs> {
  proved require text.all(byte => byte < 128)

  claim are_costs_from(text, result, 0)

  var costs = List.filled(text.size + 1, Costs { a: 0, b: 0, c: 0 })
  for at in reverse 0..text.size {
    invariant are_costs_from(text, costs, at)

    costs[at] = costs_at(text, at, costs)
  }

  costs
}

// Works out one position's costs from those of the two after it.
fn costs_at(text: [u8], at: Size, costs: [Costs]) -> Costs {
  proved require at < text.size, are_costs_from(text, costs, at + 1)

  a = character_cost(:a, text[at]) + costs[at + 1].with_switching(:a)
  b = character_cost(:b, text[at]) + costs[at + 1].with_switching(:b)

  // Set C can only go on with two digits. Otherwise it's priced so that a switch always beats it.
  c = if has_pair_at(text, at) { 1 + costs[at + 2].with_switching(:c) } else { min(a, b) + 2 }
  Costs { a, b, c }
}

// A tie goes to B and then to C, so that ordinary text is in the set that most writers use for it.
fn Costs.cheapest(self) -> CodeSet {
  if @b <= @a and @b <= @c { :b } else if @c <= @a { :c } else { :a }
}

fn Costs.least(self) -> Int { @of(@cheapest()) }

fn Costs.with_switching(self, set: CodeSet) -> Int {
  if @of(set) > @least() { @least() + 1 } else { @of(set) }
}

// A character that's missing from A is in B, and the reverse, so it costs a shift as well.
fn character_cost(set: CodeSet, character: u8) -> Int {
  if has_character(set, character) { 1 } else { 2 }
}

table has_character(set: CodeSet, character: u8) -> Bool {
  :a | 0..=95   => true
  :b | 32..=127 => true
  _  | _        => false
}

fn has_pair_at(text: [u8], at: Size) -> Bool {
  at + 1 < text.size and text[at].is_digit() and text[at + 1].is_digit()
}

// A character that's in both A and B has the same symbol in each.
fn symbol_for(character: Ascii) -> Symbol {
  if character < 32 { Int(character) + 64 } else { Int(character) - 32 }
}
