import ./helpers { AnyJob, dots, limited, widths_of }

const long_job = "ORD-20270106-004217-FRONT-navy-XL"

fn dots_asked_for(job: [u8], label: Label) -> Int? {
  _ = encode(job, label) catch :too_wide(needed) { return needed }
  none
}

test "a code is a start, the data, a check symbol and a stop" {
  expect encode("Wikipedia", dots(154)) == Barcode {
    left_margin: 10,
    widths: widths_of("211214 311321 142112 241211 142112 111242 112214 141221 142112 121124")
      + widths_of("421211 2331112"),
    right_margin: 10,
    module_dots: 1,
    moved_dots: 0,
  }
}

// "42" takes 46 modules, or 66 with its margins.
test "a code is refused if it's one dot short of its margins" {
  expect encode("42", dots(66)) succeeds
  expect encode("42", dots(65)) fails :too_wide(66)
}

test "a part of a dot doesn't count" {
  expect encode("42", Label { width: 66 * 125, dot_size: 125 }) succeeds
  expect encode("42", Label { width: 66 * 125 - 1, dot_size: 125 }) fails :too_wide(66)
  expect encode("42", Label { width: 1, dot_size: 125 }) fails :too_wide(66)
}

test "a bad label or job is refused" {
  expect encode("42", Label { width: each(0, -9000), dot_size: 1 }) fails :bad_label
  expect encode("42", Label { width: 9000, dot_size: each(0, -1) }) fails :bad_label
  expect encode("", dots(900)) fails :empty_job
  expect encode("café", dots(900)) fails :not_ascii(3)
  expect encode([127, 128, 255], dots(900)) fails :not_ascii(1)
}

test "a bar may be just as wide as the shop's limit, but no narrower" {
  code = encode("42", limited(20000, 125, 250))
  expect code is Barcode { module_dots: 2, left_margin: 34, right_margin: 34, .. }
  expect code.widths == widths_of("422464 224266 264262 4662224")
  expect encode("42", limited(20000, 125, 251)) fails :too_wide(198)
}

test "a limit of up to one dot is the same as none" {
  code = encode(long_job, Label { width: 25000, dot_size: 42 })
  expect code is Barcode { module_dots: 1, left_margin: 115, right_margin: 115, .. }
  expect encode(long_job, limited(25000, 42, each(0, 1, 42))) == code
  expect encode(long_job, limited(25000, 42, 43)) fails :too_wide(770)
}

test "a refusal gives the fewest dots that would do under the limit" {
  expect encode("42", limited(each(16499, 1000), 125, 250)) fails :too_wide(132)
  expect encode("42", limited(16500, 125, 250))
    is Barcode { module_dots: 2, left_margin: 20, right_margin: 20, .. }

  expect encode(long_job, limited(25000, 42, 190)) fails :too_wide(1925)
  expect encode(long_job, limited(80850, 42, 190))
    is Barcode { module_dots: 5, left_margin: 50, right_margin: 50, .. }
}

test "a negative limit is a bad label, and the reasons for refusing keep their order" {
  expect encode(each("", "42"), limited(20000, 125, each(-1, Int.min_value()))) fails :bad_label
  expect encode("", limited(100, 125, 250)) fails :empty_job
  expect encode("café", limited(100, 125, 250)) fails :not_ascii(3)
}

test "a job that needs more dots than an Int holds is refused with the largest" {
  most = Int.max_value()
  expect encode("42", limited(each(20000, most), 1, most)) fails :too_wide(Int.max_value())
  expect encode("42", limited(20000, most - 1, most)) fails :too_wide(132)

  // The widest label of all is on either side of these two limits.
  expect encode("42", limited(most, 1, most / 66)).module_dots == most / 66
  expect encode("42", limited(most, 1, most / 66 + 1)) fails :too_wide(Int.max_value())
}

test "any job is printed within the limit on the dots that its refusal gives, and no fewer" (
  any_job: AnyJob,
  extra_dot_size: u8,
  limit: u16,
) {
  job = any_job.bytes()
  dot_size = 1 + Int(extra_dot_size)
  needed = dots_asked_for(job, limited(1, dot_size, limit)) else panic("no code fits in one dot")

  width = needed * dot_size
  code = encode(job, limited(width, dot_size, limit))
  expect code.widths.all(bar => bar * dot_size >= limit)
  expect code == encode(job, Label { width, dot_size })
  expect dots_asked_for(job, limited(width - 1, dot_size, limit)) == needed
}
