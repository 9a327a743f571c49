// What the tests of several files share.

import ./shirtcode { Barcode, Label }

pub fn dots(count: Int) -> Label { Label { width: count, dot_size: 1 } }

pub fn limited(width: Int, dot_size: Int, narrowest_bar: Int) -> Label {
  Label { width, dot_size, narrowest_bar }
}

pub fn widths_of(digits: Str) -> List<Int> {
  digits.bytes.filter(byte => byte != ' ').map(byte => Int(byte - '0'))
}

// A job code for a test to generate. It's never empty.
pub data AnyJob { first: Ascii, rest: List<Ascii> }

pub fn AnyJob.bytes(self) -> List<u8> {
  concat([[u8(@first)], @rest.map(character => u8(character))])
}

// A label that's sure to fit the job at one dot to a module, with at least so many dots to spare. A
// character takes two symbols at most, a shift and its own, and the start and the check are two
// more.
pub fn label_for(job: [u8], spare: Int) -> Label {
  most_symbols = 2 * job.size + 2
  dots(11 * most_symbols + 13 + 2 * 10 + spare)  // With the stop and both margins.
}

// What a scanner sees from one edge of a clean label to the other.
pub fn pass_across(code: Barcode) -> List<Int> {
  [code.left_margin] + code.widths + [code.right_margin]
}

// A call's result or its refusal, as one value that can be compared with another call's.
pub type Outcome<T, E> = given(T) | refused(E)

pub fn outcome_of<T: Owned, E: Owned>(call: fn() -> T fails E) -> Outcome<T, E> {
  :given(call() catch error { return :refused(error) })
}
