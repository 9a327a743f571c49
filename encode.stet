// Writes a job code as a barcode for a label, or says why it can't.

part of shirtcode

// A label's printable width, the width of one printer dot, and the narrowest bar or space that the
// shop will accept, or 0 for no limit. Those three are in any one unit, such as micrometres.
pub data Label {
  width: Int,
  dot_size: Int,
  narrowest_bar: Int = 0,
  // How many dots to move the code to the right of the middle, or to the left if it's negative.
  // The code stops short if it would lose some of the margin that it needs, so compare this with
  // its `moved_dots`.
  offset: Int = 0,
}

// One row across a label, in dots. The margins and the widths add up to all of its whole dots.
pub data Barcode {
  left_margin: Int,
  // A bar, a space, a bar and so on, from left to right. The last is a bar too.
  widths: List<Int>,
  right_margin: Int,
  // The width of the narrowest bar, which the others are multiples of.
  module_dots: Int,
  // How far the code really is to the right of the middle, or to the left if it's negative. If this
  // isn't the label's offset, the code has stopped short at its margin.
  moved_dots: Int,
}

pub type EncodeError =
  // The label's width or its dot size is zero or negative, or its narrowest bar is negative.
  | bad_label
  | empty_job
  // The position of the first byte that's over 127, counted from 0.
  | not_ascii(Int)
  // How many dots wide the label would have to be, with the same dot size and narrowest bar. If
  // that's more than a signed 64-bit integer holds, it's the largest that does.
  | too_wide(Int)

// Makes the barcode for a job code, with the fewest symbols and then the widest bars that fit. It's
// moved from the middle of the label by the offset, as far as its margins allow.
export fn encode(job: [u8], label: Label) -> Barcode fails EncodeError {
  // The bars are a shortest spelling of the job, then its check symbol and a stop.
  claim if succeeds { is_code_for(job, planner.plan(job), result) }
  claim if succeeds { fills(result, label.width / label.dot_size) }
  claim if succeeds { is_placed(result, label.offset) }

  // No bar or space is too fine for the shop's scanner.
  claim if succeeds {
    every width in result.widths { width * label.dot_size >= label.narrowest_bar }
  }

  // With one more dot to a module, the code and its margins would run off the label.
  claim if succeeds {
    not fits(planner.plan(job).size, result.module_dots + 1, label)
  }

  // An ASCII job is refused only if it's empty, or wouldn't fit even at the least module.
  claim if is_label(label) and job.size > 0 and job.all(byte => byte < 128) {
    succeeds == fits(planner.fewest_symbols(job), least_module(label), label)
  } else {
    fails
  }

  claim if fails error { is_why_encode_refuses(error, job, label) }
  claim terminates

  check_job_fits(job, label)
  fit(planner.plan(job), label.width / label.dot_size, label.offset)
}

// Every refusal is made here, so that one takes no memory, however long the job is.
fn check_job_fits(job: [u8], label: Label) fails EncodeError {
  claim never allocates
  claim if succeeds { job.all(byte => byte < 128) }

  if label.width <= 0 or label.dot_size <= 0 or label.narrowest_bar < 0 { fail :bad_label }
  if job.is_empty() { fail :empty_job }
  if job.find_where(byte => byte >= 128) is some(at) { fail :not_ascii(at) }

  // This compares modules, since the dots that are needed may be more than an Int holds.
  needed_modules = modules_needed(planner.fewest_symbols(job))
  least_module_dots = max(label.narrowest_bar.ceil_div(label.dot_size), 1)
  prove least_module_dots == least_module(label)
  proof fits_by_division(planner.fewest_symbols(job), least_module_dots, label)
  if label.width / label.dot_size / needed_modules < least_module_dots {
    fail :too_wide(needed_modules.saturating_mul(least_module_dots))
  }
}
