import sim
import ./helpers { AnyJob, Outcome, dots, label_for, outcome_of, widths_of }

// In 24ths of a module, so this is all that's less than a third.
type Spread = Int where -7 <= it <= 7

// The scanner's units to a 24th of a module.
type Scale = Int where 1 <= it <= 50

// In hundredths of the scanner's unit. README.md asks for at least 4 units to a module.
type FineModule = Int where 400 <= it <= 800
type Fraction = Int where 0 <= it <= 99

fn decode_outcome(widths: [Int]) -> Outcome<List<u8>, ScanError> {
  outcome_of(() => decode(widths))
}

fn is_refused_both_ways(widths: [Int], error: ScanError) -> Bool {
  decode_outcome(widths) == :refused(error) and decode_outcome(widths.reversed()) == :refused(error)
}

fn drawn_with_check(symbols: [Symbol]) -> List<Int> { bars.draw(with_check_symbol(symbols), 1) }

// Returns job 19's data and check symbols, at 10 units to a module, between a start and a stop.
fn between(head: [Int], tail: [Int]) -> List<Int> {
  copy head + widths_of("221132 213212").map(modules => 10 * modules) + copy tail
}

// Another writer, made from the standard's rules alone, which switches and shifts as it's told.
type Pair = Int where 0 <= it <= 99
type Choice = in_a(Ascii) | in_b(Ascii) | in_c(Pair)

fn written_by_choice(choices: [Choice]) -> (List<Symbol>, List<u8>) {
  var symbols = List<Symbol>(), job = List<u8>(), set = -1
  for choice in choices {
    wanted = match choice {
      :in_a(_) => 0
      :in_b(_) => 1
      :in_c(_) => 2
    }

    if wanted != set {
      symbols.push(if symbols.is_empty() { 103 + wanted } else { 101 - wanted })
    }

    set = wanted

    match choice {
      :in_a(character) | :in_b(character) => {
        needs_shift = if set == 0 { character >= 96 } else { character < 32 }
        if needs_shift { symbols.push(98) }
        symbols.push((Int(character) + 64) % 96)
        job.push(u8(character))
      }
      :in_c(pair) => {
        symbols.push(pair)
        job.extend(pair.zero_pad(2))
      }
    }
  }

  (symbols, job)
}

// ---- Codes that are read ----

test "any job scans back, in either direction" (any_job: AnyJob, spare: u16) {
  job = any_job.bytes()
  code = encode(job, label_for(job, spare))
  expect decode(code.widths) == job
  expect decode(code.widths.reversed()) == job
}

test "a code that another writer planned differently is read" {
  widths = widths_of("211412 313121 112133 112133 123221 223211 221132 131321 311123 2331112")
  expect decode(widths) == "PJJ123C".bytes
}

test "a code is read whichever sets its writer chose" (first: Choice, rest: List<Choice>) {
  (symbols, job) = written_by_choice([first] + rest)
  widths = drawn_with_check(symbols)
  expect decode(widths) == job and decode(widths.reversed()) == job
}

test "switches that spell nothing are read past" {
  expect decode(drawn_with_check([103, 99, 100, 101, 33, 100, 99])) == "A".bytes
  expect is_refused_both_ways(drawn_with_check([103, 99, 100]), :not_a_job)
}

test "a label whose ink has spread is read by a wand that speeds up" {
  job = "TEE-20270106-xl\t0042"
  exact = encode(job, dots(400)).widths
  var scan = List<Int>(), units_per_module = 3000
  for at, width in exact {
    spread = if at % 2 == 0 { 3 } else { -3 }  // In tenths of a module.
    scan.push((10 * width + spread) * units_per_module / 10)
    units_per_module -= units_per_module / 100
  }

  expect units_per_module < 1000
  expect decode(scan) == job.bytes and decode(scan.reversed()) == job.bytes
}

test "a whole code is read with ink spread and every edge an eighth of a module out" (
  first: Choice,
  rest: List<Choice>,
  spread: Spread,
  scale: Scale,
) {
  (symbols, job) = written_by_choice([first] + rest)
  exact = drawn_with_check(symbols)
  errors = List.filled_by(exact.size + 1, edge => 6 * Sim.below(2) - 3 + edge % 2 * spread)
  scan = List.filled_by(exact.size, at => (24 * exact[at] + errors[at + 1] - errors[at]) * scale)
  expect decode(scan) == job and decode(scan.reversed()) == job
}

test "a clean code is read at 4 or more units to a module, however its edges are rounded" (
  first: Choice,
  rest: List<Choice>,
  module: FineModule,
  first_edge: Fraction,
) {
  (symbols, job) = written_by_choice([first] + rest)
  var scan = List<Int>(), edge: Int = first_edge
  for modules in drawn_with_check(symbols) {
    next = edge + modules * module
    scan.push((next + 50) / 100 - (edge + 50) / 100)
    edge = next
  }

  expect decode(scan) == job and decode(scan.reversed()) == job
}

test "a code is read at 4.3 units to a module" {
  scan = [9, 4, 4, 9, 13, 8, 5, 4, 9, 4, 13, 13, 4, 13, 8, 5, 13, 4, 9, 12, 13, 5, 4, 4, 9]
  expect decode(scan) == "42".bytes
}

// ---- Scans that are damaged, or too coarse ----

// Rounding has added a unit to two of TEE-9289's widths. README.md gives this limit.
test "a clean label can give another job at about one unit to a module" {
  scan = widths_of("211214 213311 142113 132113 122132 113141 111243 212141 121223 2331112")
  expect decode(scan) == "TiE-8089".bytes
}

test "a damaged scan has the same outcome in either direction" (damage: List<(u8, u8)>) {
  var scan = encode("Ab\t123456", dots(4000)).widths
  for (at, width) in damage.first_items(3) { scan[Int(at) % scan.size] = width }
  expect decode_outcome(scan) == decode_outcome(scan.reversed())
}

test "any widths have the same outcome in either direction" (widths: List<Int>) {
  expect decode_outcome(widths) == decode_outcome(widths.reversed())
}

test "a symbol that's misread as any other is caught" {
  symbols = with_check_symbol(planner.plan("Ab\t123456"))
  at = each(0..symbols.size)
  for wrong in 0..=105 {
    var misread = copy symbols
    misread[at] = wrong
    expect (decode_outcome(bars.draw(misread, 1)) is :given(_)) == (wrong == symbols[at])
  }
}

// The blot is on symbol 6, and is a module and a half wide. It joins the first bar of symbol 7, so
// that both are misread, and the check symbol is right for TEE-7819 too.
test "a blot at the end of a symbol doesn't give another job" {
  var scan = encode("TEE-4081", dots(2 * 132)).widths
  scan[41] -= 3
  scan[42] += 3
  expect is_refused_both_ways(scan, :uneven_symbols)
}

test "a smudge that splits a symbol in two doesn't give another job" {
  widths = encode("TEE-4081", dots(2 * 132)).widths
  scan = copy widths[..42] + widths_of("212222 312311") + copy widths[48..]
  expect scan.sum() == widths.sum()
  expect is_refused_both_ways(scan, :uneven_symbols)
}

test "a symbol may be up to just under an eighth wider than the one beside it" {
  exact = encode("TEE-4081", dots(132)).widths
  change_at = 6 * each(1..=9)
  (before, after) = each((800, 899), (899, 800), (800, 900), (900, 800))
  scan = List.filled_by(exact.size, at => exact[at] * if at < change_at { before } else { after })
  if max(before, after) < 900 {
    expect decode(scan) == "TEE-4081".bytes and decode(scan.reversed()) == "TEE-4081".bytes
  } else {
    expect is_refused_both_ways(scan, :uneven_symbols)
  }
}

test "in a long code, only a misreading of every 103rd symbol gets past the check" {
  symbols = with_check_symbol(planner.plan("A".repeat(210)))
  for at in 1..=210 {
    var misread = copy symbols
    misread[at] = 34
    outcome = decode_outcome(bars.draw(misread, 1))
    expect if at is 103 | 206 {
      outcome is :given(_)
    } else {
      outcome == :refused(:wrong_check_symbol)
    }
  }
}

// What's left is another job's own code, so no reader could tell. README.md gives this limit.
test "a fold that hides a whole symbol can give another job, however many passes agree" {
  widths = encode("TEE-123400", dots(200)).widths
  folded = copy widths[..48] + copy widths[54..]
  expect folded == encode("TEE-1234", dots(200)).widths
  expect decode(folded) == "TEE-1234".bytes

  pass = [10] + folded + [10]
  expect read_passes([pass[..], pass[..], pass[..]], 3, 0)
    == Sighting { job: "TEE-1234".bytes, pass_count: 3 }
}

test "losing a last space, or a last 00 that's packed as one symbol, always passes the check" (
  first: Choice,
  rest: List<Choice>,
) {
  (last, characters) = each((Choice.in_c(0), 2), (Choice.in_b(32), 1))
  (symbols, job) = written_by_choice([first] + rest + [last])
  var folded = drawn_with_check(symbols)
  folded.remove_range(6 * symbols.size - 6, 6 * symbols.size)
  expect decode(folded) == job[..job.size - characters]
}

test "a scan that's cut short is refused" {
  widths = encode("TEE-1234", dots(400)).widths
  for size in 0..widths.size {
    expect is_refused_both_ways(widths[..size], :no_code)
    expect is_refused_both_ways(widths[widths.size - size..], :no_code)
  }
}

// Between its ends, the label for job 19 is the label for job 20 backward. Only the ends tell them
// apart, so a reader that preferred one direction could put the wrong artwork on a shirt.
test "a scan with a start and a stop from both ends is refused" {
  // With the bar after it, this counts both as start C and as a stop that's read backward.
  blurred_head = [17, 8, 8, 15, 27, 25]
  blurred_tail = [21, 25, 27, 15, 8, 8, 17]

  expect decode(between(blurred_head, [20, 30, 30, 10, 10, 10, 20])) == "19".bytes
  expect decode(between([20, 10, 10, 20, 30, 20], blurred_tail)) == "19".bytes
  expect decode(between([20, 10, 10, 10, 30, 30], blurred_tail)) == "20".bytes
  expect is_refused_both_ways(between(blurred_head, blurred_tail), :no_code)
}

test "a refused scan says what was wrong" {
  expect is_refused_both_ways(widths_of("211232 112133 112233 2330112"), :bad_width)
  expect is_refused_both_ways([-1], :bad_width)
  expect is_refused_both_ways(bars.draw([104], 1), :no_code)
  expect is_refused_both_ways(widths_of("211232 112133 111119 2331112"), :unreadable_symbol(2))
  expect is_refused_both_ways(bars.draw([105, 42, 43], 1), :wrong_check_symbol)
  expect is_refused_both_ways(drawn_with_check([104]), :not_a_job)
  expect is_refused_both_ways(drawn_with_check([105, 102, 1, 23]), :not_a_job)
}
