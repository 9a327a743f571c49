// The symbol that ends a code's data, so that a reader can catch one that it has misread.

part of shirtcode

// Returns all the symbols that come before a code's stop, given its start and data symbols.
fn with_check_symbol(take plan: List<Symbol>) -> List<Symbol> {
  claim result == old plan + [checksum(old plan)]

  plan.push(check_symbol(plan))
  plan
}

// Each symbol is weighted by its position, except that the start counts once.
fn check_symbol(symbols: [Symbol]) -> Symbol {
  claim result == checksum(symbols)

  var total = 0
  for at, symbol in symbols { total = (total + max(at, 1) * symbol) % 103 }
  total
}
