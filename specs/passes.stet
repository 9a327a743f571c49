// The terms in which the claims of `read_passes` are stated.

part of shirtcode

spec fn are_settings(passes_needed: Int, speck_size: Int) -> Bool {
  passes_needed >= 1 and speck_size >= 0
}

spec fn are_passes(passes: [[Int]]) -> Bool {
  every pass in passes { specks.is_pass(pass) }
}

// Whether the error is true of the passes and settings, and none that's listed before it is.
spec fn is_why_read_passes_refuses(
  error: PassError,
  passes: [[Int]],
  passes_needed: Int,
  speck_size: Int,
) -> Bool {
  if not are_settings(passes_needed, speck_size) { return error is :bad_setting }
  if not are_passes(passes) {
    return error is :bad_pass(at)
      and 0 <= at < passes.size
      and are_passes(passes[..at])
      and not specks.is_pass(passes[at])
  }

  if has_conflict(passes, speck_size) { return error is :conflict }
  error is :too_few_passes(count)
    and count == passes.count(pass => shows_a_job(pass, speck_size))
    and count < passes_needed
}

spec fn has_conflict(passes: [[Int]], speck_size: Int) -> Bool {
  any job: List<u8> {
    is_in_view(passes, speck_size, job)
      and any other: List<u8> { other != job and is_in_view(passes, speck_size, other) }
  }
}

spec fn is_in_view(passes: [[Int]], speck_size: Int, job: [u8]) -> Bool {
  any pass in passes { pass_shows(pass, speck_size, job) }
}

spec fn shows_a_job(pass: [Int], speck_size: Int) -> Bool {
  any job: List<u8> { pass_shows(pass, speck_size, job) }
}

// What README.md means when it says that a pass shows a job.
spec fn pass_shows(pass: [Int], speck_size: Int, job: [u8]) -> Bool {
  opaque
  has_stretch_for(pass, job) or has_stretch_for(specks.cleaned(pass, speck_size), job)
}

spec fn has_stretch_for(pass: [Int], job: [u8]) -> Bool {
  opaque
  any from in 0..pass.size {
    any to in 0..pass.size {
      is_between_margins(pass, from, to) and decodes_as(pass[from..to], job)
    }
  }
}

// Whether `pass[from..to]` goes from a dark width to a dark width, with a margin on each side.
spec fn is_between_margins(pass: [Int], from: Int, to: Int) -> Bool {
  from % 2 == 1
    and to % 2 == 0
    and 0 < from < from + 6 <= to < pass.size
    and 11 * pass[from - 1] >= 7 * pass[from..from + 6].sum()
    and 11 * pass[to] >= 7 * pass[to - 6..to].sum()
}

// Whether `decode` gives the job, as `decodes_as_is_exact` proves.
spec fn decodes_as(widths: [Int], job: [u8]) -> Bool {
  decodes_forward_as(widths, job) or decodes_forward_as(widths.reversed(), job)
}

spec fn decodes_forward_as(widths: [Int], job: [u8]) -> Bool {
  opaque
  spells_forward(widths, job) and not has_start_and_stop(widths.reversed())
}
