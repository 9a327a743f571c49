import sim
import ./helpers { AnyJob, Outcome, dots, label_for, outcome_of, pass_across }

// The codes for jobs 42 and 43, and a GS1 code, at 10 to a module.
const code_42 = "20 10 10 20 30 20 10 10 20 10 30 30 10 30 20 10 30 10 20 30 30 10 10 10 20"
const code_43 = "20 10 10 20 30 20 10 10 20 30 30 10 10 10 30 10 20 30 20 30 30 10 10 10 20"

const gs1_code = "20 10 10 20 30 20 40 10 10 10 30 10 10 10 20 10 30 30 10 20 40 20 10 10 "
  + "20 30 30 10 10 10 20"

// P, Q and G stand for those three codes.
fn pass_of(text: Str) -> List<Int> {
  numbers = text.replace("P", code_42).replace("Q", code_43).replace("G", gs1_code)
  numbers.words().map(word => word.to_int() else panic("{word} isn't a number"))
}

fn read_texts(texts: [Str], needed: Int = 1, speck_size: Int = 0) -> Sighting {
  passes = texts.map(text => pass_of(text))
  read_passes(passes.map(pass => pass[..]), needed, speck_size)
}

fn seen(job: Str, pass_count: Int) -> Sighting { Sighting { job: job.bytes, pass_count } }

// The code for job 42, with other widths in place of one.
fn code_42_with(at: Size, widths: Str) -> Text {
  var words = code_42.words().list()
  words[at] = widths
  words.join(" ")
}

fn read_outcome(passes: [List<Int>], needed: Int, speck_size: Int) -> Outcome<Sighting, PassError> {
  outcome_of(() => read_passes(passes.map(pass => pass[..]), needed, speck_size))
}

// Returns something dark at both ends that a sweep might cross, which is most often job 42.
fn random_mark() -> List<Int> {
  mark = match Sim.below(16) {
    0 => pass_of("Q")
    1 => pass_of("G")
    2 => bars.draw([105, 42, 105, 42, 44], 10)  // A start within a code.
    3 => pass_of("P")[..1 + 2 * Sim.below(12)].map(width => width)
    4..=7 => [1 + Sim.below(40)]
    else => pass_of("P")
  }

  if Sim.below(2) == 0 { mark } else { mark.reversed() }
}

// The gaps are near the least margin, and the flaws are near the speck sizes that are tried.
fn random_pass() -> List<Int> {
  gaps = [1, 20, 69, 70, 100, 100, 100]
  var pass: List<Int> = [sim.one_of(gaps) - Sim.below(2)]
  for _ in 0..Sim.below(4) { pass.append(random_mark() + [sim.one_of(gaps)]) }

  for _ in 0..Sim.below(4) {
    at = Sim.below(pass.size)
    flaw = 1 + Sim.below(4)
    if pass[at] < flaw + 2 { continue }

    before = 1 + Sim.below(pass[at] - flaw - 1)
    pass[at] -= before + flaw
    pass.insert(at, flaw)
    pass.insert(at, before)
  }

  pass
}

type Few = Int where 1 <= it <= 3

// ---- A slow model, made from the rules alone, which tries every stretch of a pass ----

fn model_jobs(pass: [Int]) -> Set<List<u8>> {
  var jobs = Set<List<u8>>()
  for first in 1..pass.size by 2 {
    for last in first + 6..pass.size by 2 {
      if 11 * pass[first - 1] < 7 * pass[first..first + 6].sum() { continue }
      if 11 * pass[last + 1] < 7 * pass[last - 5..last + 1].sum() { continue }
      job = decode(pass[first..last + 1]) catch _ { continue }
      jobs.add(job)
    }
  }

  jobs
}

fn model_clean(pass: [Int], speck_size: Int) -> List<Int> {
  var widths = copy pass
  for first_of_shade in [2, 1] {
    var at = first_of_shade
    while at < widths.size - 1 {
      if widths[at] <= speck_size {
        widths[at - 1] += widths[at] + widths[at + 1]
        widths.remove_range(at, at + 2)
      } else {
        at += 2
      }
    }
  }

  widths
}

fn model_outcome(
  passes: [List<Int>],
  needed: Int,
  speck_size: Int,
) -> Outcome<Sighting, PassError> {
  var jobs = Set<List<u8>>(), pass_count = 0
  for pass in passes {
    shown = model_jobs(pass).union(model_jobs(model_clean(pass, speck_size)))
    if shown.size > 0 { pass_count += 1 }
    jobs.add_all(shown)
  }

  if jobs.size > 1 { return :refused(:conflict) }
  if pass_count < needed { return :refused(:too_few_passes(pass_count)) }
  :given(Sighting { job: jobs.keys()[0], pass_count })
}

// ---- Tests ----

test "a code needs a margin of 7 modules on each side" {
  expect read_texts(["70 P 70"]) == seen("42", 1)
  expect read_texts([each("69 P 70", "70 P 69", "0 P 0")]) fails :too_few_passes(0)
}

test "all else in a pass is ignored, in either direction" {
  pass = pass_of(each("0 500 40 15 100 P 100 25 3", "100 G 100 P 100"))
  expect read_passes([pass[..]], 1, 0) == seen("42", 1)
  expect read_passes([pass.reversed()[..]], 1, 0) == seen("42", 1)
  expect read_texts(["100 G 100"]) fails :too_few_passes(0)
}

test "a code that's light on dark isn't read" {
  expect read_texts(["0 100 P 100 0"]) fails :too_few_passes(0)
}

test "enough passes have to show the job, and each counts once" {
  near = pass_of("100 P 100")
  far = near.reversed().map(width => 3 * width)
  blank = [900]
  passes = [near[..], far[..], blank[..]]
  expect read_passes(passes, each(1, 2), 0) == seen("42", 2)
  expect read_passes(passes, 3, 0) fails :too_few_passes(2)
  expect read_texts(["100 P 100 P 100"], 2) fails :too_few_passes(1)
}

test "a second job is a conflict, however few passes show it" {
  usual = "100 P 100"
  expect read_texts([usual, usual, usual, usual, usual, "100 Q 100"], each(1, 9)) fails :conflict
  expect read_texts(["100 P 70 Q 100"]) fails :conflict
  expect read_texts(["100 P 69 Q 100"]) fails :too_few_passes(0)
}

test "the first bad pass is refused, before any conflict" {
  bad = each("", "100 P", "100 0 100", "-1", "9223372036854775807 1 0")
  expect read_texts(["100 P 100", "100 Q 100", bad]) fails :bad_pass(2)
  expect read_texts(["100 P 100", bad, bad]) fails :bad_pass(1)
}

test "a bad setting is refused before a bad pass" {
  expect read_texts([""], each(0, Int.min_value())) fails :bad_setting
  expect read_texts([""], speck_size: -1) fails :bad_setting
}

test "no passes, or a blank one, are too few" {
  expect read_texts([]) fails :too_few_passes(0)
  expect read_texts([each("0", "9223372036854775807")]) fails :too_few_passes(0)
}

test "the widest pass of all doesn't overflow" {
  code = encode("42", dots(Int.max_value()))
  pass = pass_across(code)
  expect read_passes([pass[..]], 1, 0) == seen("42", 1)
}

test "a hairline in a bar and lint in a margin are cleaned away" {
  pass = "60 2 38 {code_42_with(4, "14 2 14")} 100"
  expect read_texts([pass], speck_size: 2) == seen("42", 1)
  expect read_texts([pass], speck_size: each(0, 1, 10)) fails :too_few_passes(0)
}

// From a size of 4, the light before the lint is a speck too, and joins the lint to the bar.
test "lint in a space is mended by a size that just covers it, and not by a larger one" {
  pass = "100 {code_42_with(1, "4 2 4")} 100"
  expect read_texts([pass], speck_size: each(2, 3)) == seen("42", 1)
  expect read_texts([pass], speck_size: each(1, 4, 5)) fails :too_few_passes(0)
}

test "a size that just covers lint of a fifth of a module mends it anywhere in a code's spaces" {
  widths = pass_of("P")
  for at in 1..widths.size by 2 {
    for before in 1..widths[at] - 2 {
      pass = "100 {code_42_with(at, "{before} 2 {widths[at] - before - 2}")} 100"
      expect read_texts([pass], speck_size: 2) == seen("42", 1)
    }
  }
}

test "a bar that's broken into specks is mended" {
  pass = "100 {code_42_with(0, "2 4 2 4 2 4 2")} 100"
  expect read_texts([pass], speck_size: 4) == seen("42", 1)
  expect read_texts([pass], speck_size: 3) fails :too_few_passes(0)
}

test "a clean pass shows its job whatever the speck size, and counts once" {
  expect read_texts(["100 P 100"], speck_size: each(10, Int.max_value())) == seen("42", 1)
  expect read_texts([each("100 P 100", "9 1 100 P 100")], 2, 2) fails :too_few_passes(1)
}

test "a job that only shows when its pass is cleaned is a conflict too" {
  pass = "100 Q 100 {code_42_with(4, "14 2 14")} 100"
  expect read_texts([pass], speck_size: 1) == seen("43", 1)
  expect read_texts([pass], speck_size: 2) fails :conflict
}

// The start symbol is worn down to three slivers, a gap that's wide enough for a margin, and a blot
// on the next bar, which makes that symbol look like start C. README.md gives this limit.
test "damage that makes a margin within a code can give another job, if every pass sees it" {
  clean = encode("polo-0090", dots(1430)).widths
  worn = [4, 4, 4, 4, 4, 79, 21] + clean[7..]
  expect decode(worn) fails :no_code

  worn_pass = [100] + worn + [100]
  clean_pass = [100] + clean + [100]
  expect read_passes([worn_pass[..], worn_pass[..]], 2, 0) == seen("79767913990090", 2)
  expect read_passes([worn_pass[..], worn_pass[..], clean_pass[..]], 2, 0) fails :conflict
}

test "passes give the model's answer, in any order and either direction" (count: Few, needed: Few) {
  passes = List.filled_by(count, _ => random_pass())
  speck_size = sim.one_of([0, 1, 2, 3, 4, 4, 10, 20])
  wanted = model_outcome(passes, needed, speck_size)
  expect read_outcome(passes, needed, speck_size) == wanted

  var turned = passes.map(pass => if Sim.below(2) == 0 { pass } else { pass.reversed() })
  turned.swap(0, Sim.below(count))
  expect read_outcome(turned, needed, speck_size) == wanted
}

test "any pass is cleaned as the model cleans it" (speck_size: u8) {
  pass = random_pass()
  expect specks.clean(pass, speck_size) == model_clean(pass, speck_size)
}

test "a label that's printed here is read, whatever lies beyond its margins" (
  any_job: AnyJob,
  cloth: List<(u8, u8)>,
  spare: u8,
) {
  job = any_job.bytes()
  code = encode(job, label_for(job, spare))
  beyond = cloth.flat_map(((light, dark)) => [1 + Int(light), 1 + Int(dark)])
  pass = beyond + pass_across(code) + beyond.reversed()
  expect read_outcome([pass, pass.reversed()], 2, 0) == :given(Sighting { job, pass_count: 2 })
}
