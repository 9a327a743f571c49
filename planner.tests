test plan {
  "PJJ123C"  => [104, 48, 42, 42, 17, 18, 19, 35]
  "42"       => [105, 42]
  "7"        => [104, 23]
  "\x00\x1f" => [103, 64, 95]
}

test "digits are packed only where that saves symbols" {
  expect plan("A1234B") == [104, 33, 17, 18, 19, 20, 34]
  expect plan("A123456B") == [104, 33, 99, 12, 34, 56, 100, 34]
  expect plan("A1234") == [104, 33, 99, 12, 34]
}

test "an odd digit stays on the side that needs no extra switch" {
  expect plan("A12345") == [104, 33, 17, 99, 23, 45]
  expect plan("12345A") == [105, 12, 34, 100, 21, 33]
}

test "one character from the other set is shifted, and a run of them is switched to" {
  expect plan("a\tb") == [104, 65, 98, 73, 66]
  expect plan("\ta\t") == [103, 73, 98, 65, 73]
  expect plan("ab\t\t\t") == [104, 65, 66, 101, 73, 73, 73]
}

test "where plans tie, it stays in its set, and otherwise prefers B, then C, then A" {
  expect plan("a\t") == [104, 65, 98, 73]
  expect plan("\t\ta") == [103, 73, 73, 98, 65]
  expect plan("\t12") == [103, 73, 17, 18]
  expect plan("\ta") == [104, 98, 73, 65]
  expect plan("12A") == [104, 17, 18, 33]
  expect plan("1234A") == [105, 12, 34, 100, 33]
  expect plan("12\t") == [105, 12, 101, 73]
}

test "any ASCII text reads back" (characters: List<Ascii>) {
  text = characters.map(character => u8(character))
  expect sets.text_of(plan(text)) == text
}

// A breadth-first search over every move that the standard allows. A state is how much of the text
// is written, and in which set.
fn fewest_by_search(text: [u8]) -> Int {
  var states = Set.of([(0, 'A'), (0, 'B'), (0, 'C')]), count = 1
  while not states.any(((at, _)) => at == text.size) {
    var next = Set<(Int, Char)>()
    for (at, set) in states {
      if set is 'A' | 'B' | 'C' { next.extend([(at, 'A'), (at, 'B'), (at, 'C')]) }
      if set == 'A' { next.add((at, 'b')) }  // Lower case stands for a shift to that set.
      if set == 'B' { next.add((at, 'a')) }

      is_in_a = text[at] <= 95
      is_in_b = text[at] >= 32
      if (set == 'A' and is_in_a) or (set == 'b' and is_in_b) { next.add((at + 1, 'A')) }
      if (set == 'B' and is_in_b) or (set == 'a' and is_in_a) { next.add((at + 1, 'B')) }
      if set == 'C' and text.slice(at, at + 2)?.parse_digits(10) is not none {
        next.add((at + 2, 'C'))
      }
    }

    states = next
    count += 1
  }

  count
}

// One character of each kind: a digit, one in both A and B, one only in B, and one only in A.
const kinds = "7Ka\t"

test "every short mix of characters reads back, and is as short as a search can find" {
  size = each(1..=6)
  for number in 0..(1 << (2 * size)) {
    text = List.filled_by(size, at => kinds[(number >> (2 * at)) & 3])
    symbols = plan(text)
    expect sets.text_of(symbols) == text
    expect symbols.size == fewest_by_search(text)
  }
}

type Kind = Int where 0 <= it <= 3
type RunSize = Int where 1 <= it <= 7

test "longer runs are as short as a search can find" (runs: List<(Kind, RunSize)>) {
  text = runs.flat_map(((kind, size)) => List.filled(size, kinds[kind]))
  expect plan(text).size == fewest_by_search(text)
  expect fewest_symbols(text) == fewest_by_search(text)
}
