// The rules about how a shirt is swept: the direction and order of the passes, and a clean label.

part of shirtcode

// Any of the passes may be reversed, whether they're good or bad.
pub proof fn direction_of_passes_is_ignored(
  passes: [[Int]],
  turned: [[Int]],
  needed: Int,
  speck_size: Int,
) {
  require turned.size == passes.size
  require every at, pass in passes { turned[at] == pass or turned[at] == pass.reversed() }

  claim if read_passes(passes, needed, speck_size) returns sighting {
    read_passes(turned, needed, speck_size) == sighting
  }

  claim if read_passes(passes, needed, speck_size) fails error {
    read_passes(turned, needed, speck_size) fails error
  }

  prove every at, pass in passes { specks.is_pass(turned[at]) == specks.is_pass(pass) }

  if are_passes(passes) {
    prove every at, pass in passes {
      every job: List<u8> {
        pass_shows(turned[at], speck_size, job) == pass_shows(pass, speck_size, job)
      }
    } by {
      showing_ignores_direction(pass, speck_size, job)
    }
  }
}

pub proof fn order_of_passes_is_ignored(
  passes: [[Int]],
  shuffled: [[Int]],
  needed: Int,
  speck_size: Int,
) {
  require are_passes(passes), is_permutation(passes, shuffled)

  claim if read_passes(passes, needed, speck_size) returns sighting {
    read_passes(shuffled, needed, speck_size) == sighting
  }

  claim if read_passes(passes, needed, speck_size) fails error {
    read_passes(shuffled, needed, speck_size) fails error
  }
}

proof fn showing_ignores_direction(pass: [Int], speck_size: Int, job: [u8]) {
  require pass.size % 2 == 1

  claim pass_shows(pass.reversed(), speck_size, job) == pass_shows(pass, speck_size, job)

  stretch_ignores_direction(pass, job)

  // The reversed pass is cleaned to the reverse of the cleaned one, which shows the same.
  specks.cleaning_ignores_direction(pass, speck_size)
}

// Nothing is asked of the rest of the pass, or of the speck size.
pub proof fn clean_label_is_shown(
  job: [u8],
  label: Label,
  pass: [Int],
  from: Int,
  units_per_dot: Int,
  speck_size: Int,
) {
  require specks.is_pass(pass)

  claim if encode(job, label) returns code and crosses(pass, from, code, units_per_dot) {
    pass_shows(pass, speck_size, job) and pass_shows(pass.reversed(), speck_size, job)
  }

  if encode(job, label) returns code and crosses(pass, from, code, units_per_dot) {
    to = from + code.widths.size
    plan = planner.plan(job)
    module = code.module_dots * units_per_dot
    scaled_drawing(
      code.widths,
      plan + [checksum(plan)],
      code.module_dots,
      pass[from..to],
      units_per_dot,
    )
    drawing_decodes(pass[from..to], plan, job, module)
    ends_of_drawing(pass[from..to], plan + [checksum(plan)], module)
    prove pass[from - 1] >= 10 * module and pass[to] >= 10 * module
    prove has_stretch_for(pass, job)
    showing_ignores_direction(pass, speck_size, job)
  }
}

// Whether the pass has the code's bars at `from`, and all of both margins, at so many of the
// scanner's units to a dot.
spec fn crosses(pass: [Int], from: Int, code: Barcode, units_per_dot: Int) -> Bool {
  to = from + code.widths.size
  units_per_dot > 0
    and from % 2 == 1
    and 0 < from
    and to < pass.size
    and pass[from - 1] >= code.left_margin * units_per_dot
    and bars.is_scaled(pass[from..to], code.widths, units_per_dot)
    and pass[to] >= code.right_margin * units_per_dot
}

proof fn scaled_drawing(
  widths: [Int],
  symbols: [Symbol],
  module_dots: Int,
  scan: [Int],
  units_per_dot: Int,
) {
  require bars.is_drawing(widths, symbols, module_dots), bars.is_scaled(scan, widths, units_per_dot)

  claim bars.is_drawing(scan, symbols, module_dots * units_per_dot)
}

proof fn drawing_decodes(widths: [Int], plan: [Symbol], job: [u8], module: Int) {
  require job.size > 0, sets.spells(plan, job), module > 0
  require bars.is_drawing(widths, plan + [checksum(plan)], module)
  require widths.size <= Size.max_items()

  claim decodes_as(widths, job)

  any_writers_code_is_read(widths, plan, job, module)
  decodes_as_is_exact(widths, job)
}

proof fn ends_of_drawing(widths: [Int], symbols: [Symbol], module: Int) {
  require symbols.size > 0, bars.is_drawing(widths, symbols, module)

  claim widths[..6].sum() == 11 * module and widths[widths.size - 6..].sum() == 11 * module

  prove bars.is_scaled(widths[0..6], bars.pattern(symbols[0]), module)

  measure.sharp_total(widths[..6], bars.pattern(symbols[0]), module)
  measure.sharp_total(widths[widths.size - 6..], bars.stop_pattern[1..], module)
}
