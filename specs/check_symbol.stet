// Code 128's formula for the check symbol, which the claims of writing and reading share.

part of shirtcode

spec fn checksum(symbols: [Symbol]) -> Symbol { weighted_sum(symbols) % 103 }

spec fn weighted_sum(symbols: [Symbol]) -> Int {
  claim result >= 0

  last = symbols.last() else return 0
  position = symbols.size - 1
  if position == 0 { last } else { weighted_sum(symbols[..position]) + position * last }
}
