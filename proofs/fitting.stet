// The rules about fitting a code to a label, under the shop's limit on the narrowest bar.

part of shirtcode

// The code divides where its claims multiply, and the two agree.
proof fn fits_by_division(symbol_count: Int, module_dots: Int, label: Label) {
  require is_label(label), symbol_count >= 0

  claim fits(symbol_count, module_dots, label)
    == (dots_needed(symbol_count + 1) * module_dots <= label.width / label.dot_size)
  claim fits(symbol_count, module_dots, label)
    == (module_dots <= label.width / label.dot_size / dots_needed(symbol_count + 1))
}

proof fn widths_meet_limit(widths: [Int], label: Label) {
  require is_label(label), every width in widths { width >= least_module(label) }

  claim every width in widths { width * label.dot_size >= label.narrowest_bar }
}
