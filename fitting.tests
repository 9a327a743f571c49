import ./helpers { AnyJob, dots, label_for, limited, pass_across, widths_of }

// Returns the left margin, the right margin and the move that's reported, with dots of 125.
fn placement(job: Str, width: Int, offset: Int) -> (Int, Int, Int) {
  code = encode(job, Label { width, dot_size: 125, offset })
  (code.left_margin, code.right_margin, code.moved_dots)
}

// A slow model, which moves the code a dot at a time while the margin ahead has one to spare.
fn nudged(take code: Barcode, offset: Int) -> Barcode {
  for _ in 0..offset.abs() {
    margin_ahead = if offset > 0 { code.right_margin } else { code.left_margin }
    if margin_ahead == 10 * code.module_dots { break }
    code.left_margin += offset.sign()
    code.right_margin -= offset.sign()
    code.moved_dots += offset.sign()
  }

  code
}

test "the bars are as wide as will fit, and an odd dot goes to the right margin" {
  expect encode("42", dots(197))
    is Barcode { module_dots: 2, left_margin: 52, right_margin: 53, .. }
  expect encode("42", dots(198))
    is Barcode { module_dots: 3, left_margin: 30, right_margin: 30, .. }
}

test "the widest label of all doesn't overflow" {
  code = encode("42", dots(Int.max_value()))
  expect code.left_margin + code.widths.sum() + code.right_margin == Int.max_value()
}

test "under a limit, the bars are still as wide as will fit" {
  job = "TEE-20270106-XL"
  expect encode(job, limited(25000, 85, 170)) fails :too_wide(396)
  expect encode(job, limited(38000, 85, 170))
    is Barcode { module_dots: 2, left_margin: 45, right_margin: 46, .. }
  expect encode(job, limited(100_000, 85, 170))
    is Barcode { module_dots: 5, left_margin: 143, right_margin: 143, .. }
}

test "an offset moves the code by that many dots" {
  expect encode("42", Label { width: 20000, dot_size: 125, offset: 5 }) == Barcode {
    left_margin: 39,
    widths: widths_of("422464 224266 264262 4662224"),
    right_margin: 29,
    module_dots: 2,
    moved_dots: 5,
  }

  expect placement("42", 20000, -8) == (26, 42, -8)
  expect placement("42", 20000, 0) == (34, 34, 0)
  expect encode("TEE-1234", Label { ..limited(50000, 85, 250), offset: -12 })
    is Barcode { module_dots: 4, left_margin: 58, right_margin: 82, .. }
}

test "an odd spare dot goes to the right margin before the code is moved" {
  expect placement("42", 20125, 1) == (35, 34, 1)
  expect placement("42", 20125, -1) == (33, 36, -1)
}

test "a code that's moved too far stops at its margin, and says how far it really moved" {
  expect placement("42", 20000, 13) == (47, 21, 13)
  expect placement("42", 20000, each(14, 15, 35, Int.max_value())) == (48, 20, 14)
  expect placement("42", 20000, -13) == (21, 47, -13)
  expect placement("42", 20000, each(-14, -15, -35, -100, Int.min_value())) == (20, 48, -14)
  expect placement("42", 16500, 3) == (20, 20, 0)
  expect placement("TEE-1234", 50000, each(2, 3, 16)) == (34, 30, 2)
}

test "an odd spare dot lets the code go one dot further to the right" {
  expect placement("42", 20125, each(15, 16, 99)) == (49, 20, 15)
  expect placement("42", 20125, each(-14, -15, -99)) == (20, 49, -14)
}

test "the largest offsets don't overflow on the widest label" {
  code =
    encode("42", Label { ..dots(Int.max_value()), offset: each(Int.min_value(), Int.max_value()) })
  expect min(code.left_margin, code.right_margin) == 10 * code.module_dots
  expect code.left_margin + code.widths.sum() + code.right_margin == Int.max_value()
}

test "an offset changes no refusal, and the dots that one gives are still enough" {
  offset = each(3, -3, Int.min_value(), Int.max_value())
  expect encode("42", Label { ..limited(20000, 125, -1), offset }) fails :bad_label
  expect encode("", Label { ..dots(900), offset }) fails :empty_job
  expect encode("café", Label { ..dots(900), offset }) fails :not_ascii(3)
  expect encode("42", Label { ..limited(16000, 125, 250), offset }) fails :too_wide(132)
  expect encode("42", Label { ..limited(132 * 125, 125, 250), offset })
    is Barcode { module_dots: 2, left_margin: 20, right_margin: 20, .. }
}

test "any job is moved as a slow model moves it, and a pass across it still shows it" (
  any_job: AnyJob,
  spare: u16,
  offset: i8,
) {
  job = any_job.bytes()
  label = label_for(job, spare)
  code = encode(job, Label { ..label, offset })
  expect code == nudged(encode(job, label), offset)

  pass = pass_across(code)
  expect read_passes([pass[..]], 1, 0).job == job
}
