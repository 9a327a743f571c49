// The rules about fitting a code to a label, under a limit on the narrowest bar and an offset.

part of shirtcode

// The shop can pick its label stock by a refusal: with the same dot size and limit, the job is
// accepted on just the labels that have at least the dots that it gives. The largest Int may stand
// for more, so a label of that many dots isn't promised to do.
pub proof fn refusal_gives_fewest_dots(job: [u8], label: Label, stock: Label) {
  require stock.dot_size == label.dot_size, stock.narrowest_bar == label.narrowest_bar

  claim if encode(job, label) fails :too_wide(dots) {
    if stock.width < dots * stock.dot_size {
      encode(job, stock) fails
    } else if dots < Int.max_value() {
      encode(job, stock) succeeds
    }
  }
}

// A limit only refuses. A job that's accepted under one gets the code that it would with none.
pub proof fn limit_changes_no_code(job: [u8], label: Label) {
  claim if encode(job, label) returns code {
    encode(job, Label { ..label, narrowest_bar: 0 }) == code
  }
}

// An offset only moves a code. The job gets the bars that it would with none, or the same refusal.
pub proof fn offset_changes_only_margins(job: [u8], label: Label) {
  spec centered = Label { ..label, offset: 0 }

  claim if encode(job, centered) returns code {
    encode(job, label) returns moved
      and moved.widths == code.widths
      and moved.module_dots == code.module_dots
  }

  claim if encode(job, centered) fails error { encode(job, label) fails other and other == error }
}

// The shop is never told of a move that its code didn't make. The move is the one between the codes
// with and without the offset, and is only cut when the margin ahead has nothing left to spare.
pub proof fn reported_move_is_real(job: [u8], label: Label) {
  claim if encode(job, label) returns code {
    encode(job, Label { ..label, offset: 0 }) returns centered
      and code.moved_dots == code.left_margin - centered.left_margin
  }

  claim if encode(job, label) returns code and code.moved_dots != label.offset {
    margin_ahead = if label.offset > 0 { code.right_margin } else { code.left_margin }
    label.offset != 0 and margin_ahead == 10 * code.module_dots
  }
}

// The code divides where its claims multiply, and the two agree.
proof fn fits_by_division(plan_size: Int, module_dots: Int, label: Label) {
  require is_label(label), plan_size >= 0

  claim fits(plan_size, module_dots, label)
    == (row_modules(plan_size) * module_dots <= label.width / label.dot_size)
  claim fits(plan_size, module_dots, label)
    == (module_dots <= label.width / label.dot_size / row_modules(plan_size))
}
