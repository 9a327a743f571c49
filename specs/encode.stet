// The terms in which the claims of `encode` and of fitting are stated.

part of shirtcode

spec fn is_label(label: Label) -> Bool {
  label.width > 0 and label.dot_size > 0 and label.narrowest_bar >= 0
}

// The fewest whole dots that are at least as wide as the narrowest bar, and never under one.
spec fn least_module(label: Label) -> Int {
  require is_label(label)

  claim result >= 1 and result * label.dot_size >= label.narrowest_bar
  claim result == 1 or (result - 1) * label.dot_size < label.narrowest_bar

  if label.narrowest_bar == 0 { 1 } else { (label.narrowest_bar - 1) / label.dot_size + 1 }
}

// Whether the error is true of the job and the label, and none that's listed before it is.
spec fn is_why_encode_refuses(error: EncodeError, job: [u8], label: Label) -> Bool {
  match error {
    :bad_label => not is_label(label)
    :empty_job => is_label(label) and job.size == 0
    :not_ascii(at) => is_label(label) and job.find_where(byte => byte > 127) == at
    :too_wide(dots) => is_label(label)
      and job.size > 0
      and job.all(byte => byte < 128)
      and dots
        == min(row_modules(planner.fewest_symbols(job)) * least_module(label), Int.max_value())
  }
}

spec fn is_code_for(job: [u8], symbols: [Symbol], code: Barcode) -> Bool {
  sets.spells(symbols, job)
    and planner.is_shortest(symbols, job)
    and bars.is_drawing(code.widths, symbols + [checksum(symbols)], code.module_dots)
}

// Whether the row covers just the label's dots, with both margins.
spec fn fills(code: Barcode, label_dots: Int) -> Bool {
  code.module_dots >= 1
    and (every width in code.widths { width > 0 })
    and code.left_margin >= 10 * code.module_dots
    and code.right_margin >= 10 * code.module_dots
    and code.left_margin + code.widths.sum() + code.right_margin == label_dots
}

// Whether the code is `offset` dots right of the middle, or else has stopped on its way there at
// the least margin, and says how far it got. In the middle, an odd spare dot is on the right.
spec fn is_placed(code: Barcode, offset: Int) -> Bool {
  moved = code.left_margin - (code.left_margin + code.right_margin) / 2
  if code.moved_dots != moved { return false }

  moved == offset
    or (0 <= moved < offset and code.right_margin == 10 * code.module_dots)
    or (offset < moved <= 0 and code.left_margin == 10 * code.module_dots)
}

// Whether the label has room for a plan's code and both margins, at so many dots to a module.
spec fn fits(plan_size: Int, module_dots: Int, label: Label) -> Bool {
  row_modules(plan_size) * module_dots * label.dot_size <= label.width
}

// The modules in a margin, a plan's symbols, the check symbol, the stop and the other margin.
spec fn row_modules(plan_size: Int) -> Int { 10 + 11 * plan_size + 11 + 13 + 10 }
