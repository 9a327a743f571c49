// The rules that are about two calls.

part of shirtcode

// A scan gives the same job, or the same failure, in either direction.
pub proof fn direction_is_ignored(widths: [Int]) {
  claim if decode(widths) returns job { decode(widths.reversed()) == job }
  claim if decode(widths) fails error { decode(widths.reversed()) fails error }

  prove widths.reversed().reversed() == widths
}
