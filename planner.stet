// Chooses where to switch and shift among the sets, so that a text takes the fewest symbols.

part proofs/planner

import ./sets { CodeSet, Symbol, spells }

// A number of symbols for each set that a reader could be in.
data Costs { a: Int, b: Int, c: Int }

table Costs.of(self, set: CodeSet) -> Int {
  _ | :a => @a
  _ | :b => @b
  _ | :c => @c
}

// Whether no run of symbols that spells the text is shorter than this one.
pub spec fn is_shortest(symbols: [Symbol], text: [u8]) -> Bool {
  every other: List<Symbol> {
    if spells(other, text) { symbols.size <= other.size }
  }
}

// Returns a start symbol and the data symbols for a text.
pub fn plan(text: [u8]) -> List<Symbol> {
  require text.all(byte => byte < 128)

  claim spells(result, text)
  claim is_shortest(result, text)
  claim result.size == fewest_symbols(text)

  costs = costs_without_switching(text)
  spec fewest = 1 + costs[0].least()
  prove every other: List<Symbol> {
    if spells(other, text) { fewest <= other.size }
  } by {
    nothing_is_shorter(text, costs, other)
  }

  var set = costs[0].cheapest()
  var symbols: List<Symbol> = [set.start]
  var at = 0
  while at < text.size {
    invariant 0 <= at <= text.size
    invariant sets.reading(symbols) == sets.Reading { set, is_shifted: false, text: text[..at] }
    invariant symbols.size + costs[at].with_switching(set) == fewest

    if costs[at].least() + 1 < costs[at].of(set) {
      set = costs[at].cheapest()
      symbols.push(set.switch)
    }

    if set == :c {
      symbols.push(Int(text[at] - '0') * 10 + Int(text[at + 1] - '0'))
      at += 2
    } else {
      if not has_character(set, text[at]) { symbols.push(sets.shift) }
      symbols.push(symbol_for(text[at]))
      at += 1
    }
  }

  symbols
}

// Returns how many symbols `plan` would, without using any memory.
pub fn fewest_symbols(text: [u8]) -> Int {
  require text.all(byte => byte < 128)

  claim 1 <= result <= 2 * text.size + 1
  claim every costs: List<Costs> {
    if are_costs_from(text, costs, 0) { result == 1 + lowest(costs[0]) }
  }

  var ahead = [Costs { a: 0, b: 0, c: 0 }; 2]
  for at in reverse 0..text.size {
    invariant is_in_range(ahead[0], text.size - at) and is_in_range(ahead[1], text.size - at)
    invariant every costs: List<Costs> {
      if are_costs_from(text, costs, 0) {
        ahead[0] == costs[at] and (at == text.size or ahead[1] == costs[at + 1])
      }
    }

    ahead = [costs_at(text, at, ahead), ahead[0]]
  }

  1 + ahead[0].least()
}

// For each position, and for the end, returns the fewest symbols that spell the rest of the text
// from each set, if the first of them isn't a switch.
fn costs_without_switching(text: [u8]) -> List<Costs> {
  proved require text.all(byte => byte < 128)

  claim are_costs_from(text, result, 0)

  var costs = List.filled(text.size + 1, Costs { a: 0, b: 0, c: 0 })
  for at in reverse 0..text.size {
    invariant are_costs_from(text, costs, at)

    costs[at] = costs_at(text, at, costs[at + 1..])
  }

  costs
}

// Works out one position's costs from those of the two after it.
fn costs_at(text: [u8], at: Size, ahead: [Costs]) -> Costs {
  proved require at < text.size, ahead.size >= min(2, text.size - at)
  proved require every costs in ahead.first_items(2) { is_in_range(costs, text.size - at - 1) }

  a = character_cost(:a, text[at]) + ahead[0].with_switching(:a)
  b = character_cost(:b, text[at]) + ahead[0].with_switching(:b)

  // Set C can only go on with two digits. Otherwise it's priced so that a switch always beats it.
  c = if has_pair_at(text, at) { 1 + ahead[1].with_switching(:c) } else { min(a, b) + 2 }
  Costs { a, b, c }
}

// A tie goes to B and then to C, so that ordinary text is in the set that most writers use for it.
fn Costs.cheapest(self) -> CodeSet {
  if @b <= @a and @b <= @c { :b } else if @c <= @a { :c } else { :a }
}

fn Costs.least(self) -> Int { @of(@cheapest()) }

fn Costs.with_switching(self, set: CodeSet) -> Int {
  if @of(set) > @least() { @least() + 1 } else { @of(set) }
}

// A character that's missing from A is in B, and the reverse, so it costs a shift as well.
fn character_cost(set: CodeSet, character: u8) -> Int {
  if has_character(set, character) { 1 } else { 2 }
}

table has_character(set: CodeSet, character: u8) -> Bool {
  :a | 0..=95   => true
  :b | 32..=127 => true
  _  | _        => false
}

fn has_pair_at(text: [u8], at: Size) -> Bool {
  at + 1 < text.size and text[at].is_digit() and text[at + 1].is_digit()
}

// A character that's in both A and B has the same symbol in each.
fn symbol_for(character: Ascii) -> Symbol {
  if character < 32 { Int(character) + 64 } else { Int(character) - 32 }
}
