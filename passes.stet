// Finds a job code in a scanner's raw passes, which have margins, cloth and lint in them too.

part of shirtcode

// The least margin that's read as blank, in modules.
const least_margin_modules = 7

// A job code, and how many passes showed it.
pub data Sighting { job: List<u8>, pass_count: Int }

pub type PassError =
  // Fewer than one pass has to agree, or the speck size is negative.
  | bad_setting
  // The position of the first pass that isn't a valid sweep, counted from 0.
  | bad_pass(Int)
  // Two different jobs are shown, in one pass or in several.
  | conflict
  // How many passes show a job, which may be 0.
  | too_few_passes(Int)

// Returns the one job code that the passes show between blank margins, if enough of them do.
//
// A pass is the widths of all that one sweep saw, in either direction. They're light and dark in
// turn, and begin and end with light. The first and the last may be zero, the rest are positive,
// and their sum fits in a signed 64-bit integer.
//
// Each pass is read as it's given, and also without its specks, which are the widths of at most
// `speck_size`. Zero means none.
export fn read_passes(passes: [[Int]], passes_needed: Int, speck_size: Int) -> Sighting
    fails PassError {
  // A job is given only when enough passes each show it, and none shows another.
  claim if succeeds {
    result.pass_count == passes.count(pass => pass_shows(pass, speck_size, result.job))
      and result.pass_count >= passes_needed
      and every job: List<u8> {
        if is_in_view(passes, speck_size, job) { job == result.job }
      }
  }

  claim if succeeds {
    are_settings(passes_needed, speck_size) and are_passes(passes)
  }

  claim if fails error {
    is_why_read_passes_refuses(error, passes, passes_needed, speck_size)
  }

  claim terminates

  if passes_needed < 1 or speck_size < 0 { fail :bad_setting }
  if passes.find_where(pass => not is_valid_pass(pass)) is some(at) { fail :bad_pass(at) }

  var agreed: List<u8>? = none
  var pass_count = 0
  for at, pass in passes {
    invariant pass_count == passes[..at].count(done => shows_a_job(done, speck_size))
    invariant (agreed is none) == (pass_count == 0)
    invariant if agreed is some(job) { is_in_view(passes, speck_size, job) }
    invariant every done in passes[..at] {
      every job: List<u8> {
        if pass_shows(done, speck_size, job) { agreed == job }
      }
    }

    jobs = jobs_shown(pass, speck_size)
    first = jobs.first() else continue
    if agreed is none { agreed = first }

    // A majority never wins, since a second shirt may be in view.
    if jobs.any(job => job != agreed) { fail :conflict }
    pass_count += 1
  }

  if agreed is some(job) and pass_count >= passes_needed { return Sighting { job, pass_count } }
  fail :too_few_passes(pass_count)
}

fn is_valid_pass(pass: [Int]) -> Bool {
  claim result == specks.is_pass(pass)

  var total = 0
  for at, width in pass {
    least = if at == 0 or at == pass.size - 1 { 0 } else { 1 }
    if width < least or width > Int.max_value() - total { return false }
    total += width
  }

  pass.size % 2 == 1
}

// The pass as it's given counts too, since cleaning ruins a code whose bars are as fine as specks.
fn jobs_shown(pass: [Int], speck_size: Int) -> List<List<u8>> {
  proved require specks.is_pass(pass)

  claim every job: List<u8> { result.has(job) == pass_shows(pass, speck_size, job) }

  cleaned = specks.clean(pass, speck_size)
  if cleaned == pass { jobs_in(pass) } else { jobs_in(pass) + jobs_in(cleaned) }
}

fn jobs_in(pass: [Int]) -> List<List<u8>> {
  proved require specks.is_pass(pass)

  claim every job: List<u8> { result.has(job) == has_stretch_for(pass, job) }

  prove every job: List<u8> {
    has_stretch_for(pass.reversed(), job) == has_stretch_for(pass, job)
  } by {
    // So whatever is found in the reversed pass is shown by this one too.
    stretch_ignores_direction(pass, job)
  }

  prove every job: List<u8> {
    has_stretch_for(pass, job)
      == (has_forward_code(pass, job) or has_forward_code(pass.reversed(), job))
  } by {
    stretch_goes_one_way(pass, job)
  }

  forward_jobs(pass) + forward_jobs(pass.reversed())
}

// Returns the jobs of the codes whose start comes before their stop.
fn forward_jobs(pass: [Int]) -> List<List<u8>> {
  proved require specks.is_pass(pass)

  claim every job in result { has_stretch_for(pass, job) }
  claim every job: List<u8> {
    if has_forward_code(pass, job) { result.has(job) }
  }

  var jobs = List<List<u8>>()
  for from in 0..pass.size {
    invariant every job in jobs { has_stretch_for(pass, job) }

    if job_from(pass, from) is some(job) { jobs.push(job) }
  }

  jobs
}

// Returns the job of the code whose start symbol begins here, if it has both margins.
fn job_from(pass: [Int], from: Size) -> List<u8>? {
  proved require specks.is_pass(pass)

  claim if result is some(job) { has_stretch_for(pass, job) }
  claim every job: List<u8> {
    if has_code_from(pass, from, job) { result == job }
  }

  prove every job: List<u8> {
    every end in 0..pass.size {
      if is_code_at(pass, from, end, job) {
        counts_as_start(pass[from..from + 6])
          and end_of_data(pass, from + 6) + 7 == end
          and decode(pass[from..end]) == job
      }
    }
  } by {
    code_ends_after_its_data(pass, from, end, job)
    forward_code_is_read(pass[from..end], job)
  }

  if from % 2 == 0 or from + 6 >= pass.size { return none }

  start = pass[from..from + 6]
  if not (is_margin(pass[from - 1], start) and is_start(start)) { return none }

  to = end_of_data(pass, from + 6) + 7
  if to >= pass.size or not is_margin(pass[to], pass[to - 6..to]) { return none }
  job = decode(pass[from..to]) catch _ { return none }

  proof decodes_as_is_exact(pass[from..to], job)
  job
}

// Returns where a run of data and check symbols ends, which is the only place that its stop can be.
// Another start ends it too. So no two runs in step with each other overlap, and the time for a
// whole pass is in proportion to its size.
fn end_of_data(pass: [Int], from: Size) -> Int {
  proved require specks.is_pass(pass), 0 < from < pass.size

  claim is_end_of_data(pass, from, result)

  var at = from
  while at + 6 < pass.size
      and measure.symbol_of(pass[at..at + 6]) is some(symbol)
      and sets.set_started_by(symbol) is none {
    invariant from <= at < pass.size and (at - from) % 6 == 0

    at += 6
  }

  at
}

fn is_start(widths: [Int]) -> Bool {
  proved require measure.are_widths(widths, 6)

  claim result == counts_as_start(widths)

  measure.symbol_of(widths) is some(symbol) and sets.set_started_by(symbol) is not none
}

// Whether a light width is a margin for a code that has these six widths at that end.
fn is_margin(light: Int, end: [Int]) -> Bool {
  proved require end.size == 6

  claim result == (11 * light >= 7 * end.sum())

  bars.symbol_modules * i128(light) >= least_margin_modules * measure.total_of(end)
}
