fn reads_as(symbols: [Symbol], text: Str) -> Bool {
  text_of(symbols) is some(found) and found == text.bytes
}

test "each set spells its own characters" {
  expect reads_as([103, 0, 33, 63, 64, 95], " A_\x00\x1f")
  expect reads_as([104, 0, 33, 63, 64, 95], " A_`\x7f")
  expect reads_as([105, 0, 7, 96, 98, 99], "0007969899")
}

test "a switch lasts, and a shift covers one character" {
  expect reads_as([104, 65, 101, 73, 73, 99, 12, 100, 65], "a\t\t12a")
  expect reads_as([103, 73, 100, 65, 99, 12, 101, 73], "\ta12\t")
  expect reads_as([104, 65, 98, 73, 73], "a\ti")
  expect reads_as([103, 73, 98, 73, 73], "\ti\t")
}

test "there has to be one start symbol, at the start" {
  expect text_of([]) is none
  expect text_of([33, 34]) is none
  expect text_of([each(103, 104, 105), 33, each(103, 104, 105)]) is none
}

test "a shift has to be followed by a character" {
  expect text_of([104, 33, 98]) is none
  expect text_of([104, 98, each(98, 99, 100, 101), 33]) is none
}

test "function symbols aren't text" {
  expect text_of([103, each(96, 97, 101, 102), 33]) is none
  expect text_of([104, each(96, 97, 100, 102), 33]) is none
  expect text_of([105, 102, 33]) is none
}
