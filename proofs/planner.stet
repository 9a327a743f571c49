// Why no run of symbols is shorter than the planner's: each symbol that a reader accepts lowers the
// cost of what's left by at most one.

part of planner

spec fn are_costs_from(text: [u8], costs: [Costs], from: Int) -> Bool {
  0 <= from
    and costs.size == text.size + 1
    and costs[text.size] == Costs { a: 0, b: 0, c: 0 }
    and every at in from..text.size { is_cost_at(text, costs, at) }
}

spec fn is_cost_at(text: [u8], costs: [Costs], at: Int) -> Bool {
  if not (0 <= at < text.size and costs.size == text.size + 1) { return false }

  here = costs[at]
  has_pair = at + 1 < text.size and '0' <= text[at] <= '9' and '0' <= text[at + 1] <= '9'
  here.a == (if text[at] <= 95 { 1 } else { 2 }) + cost_from(costs[at + 1], :a)
    and here.b == (if text[at] >= 32 { 1 } else { 2 }) + cost_from(costs[at + 1], :b)
    and here.c
      == (if has_pair { 1 + cost_from(costs[at + 2], :c) } else { min(here.a, here.b) + 2 })
    and is_in_range(here, text.size - at)
}

spec fn is_in_range(costs: Costs, bytes_left: Int) -> Bool {
  most = 2 * bytes_left
  0 <= costs.a <= most and 0 <= costs.b <= most and 0 <= costs.c <= most + 2
}

spec fn lowest(costs: Costs) -> Int { min(costs.a, min(costs.b, costs.c)) }

spec fn cost_from(costs: Costs, set: CodeSet) -> Int { min(costs.of(set), lowest(costs) + 1) }

// Whether `count` symbols that have spelled a first part of the text, with the cost of the rest,
// come to at least the cost of the whole. A shift that's waiting for its character isn't counted
// yet.
spec fn is_on_course(text: [u8], costs: [Costs], count: Int, state: sets.Reading) -> Bool {
  at = state.text.size
  settled = if state.is_shifted { count - 1 } else { count }
  if costs.size == text.size + 1 and at <= text.size and state.text == text[..at] {
    settled + cost_from(costs[at], state.set) >= 1 + lowest(costs[0])
  } else {
    true
  }
}

proof fn nothing_is_shorter(text: [u8], costs: [Costs], symbols: [Symbol]) {
  require are_costs_from(text, costs, 0)

  claim if sets.reading(symbols) is some(state) { is_on_course(text, costs, symbols.size, state) }

  if symbols.size > 1 {
    earlier = symbols[..symbols.size - 1]
    nothing_is_shorter(text, costs, earlier)
  }
}
