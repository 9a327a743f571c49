// The rules about how a shirt is swept: the direction and order of the passes, and a clean label.

part of shirtcode

// Any of the passes may be reversed, whether they're good or bad.
pub proof fn direction_of_passes_is_ignored(
  passes: [[Int]],
  turned: [[Int]],
  needed: Int,
  speck_size: Int,
) {
  require turned.size == passes.size
  require every at, pass in passes { turned[at] == pass or turned[at] == pass.reversed() }

  claim if read_passes(passes, needed, speck_size) returns sighting {
    read_passes(turned, needed, speck_size) == sighting
  }

  claim if read_passes(passes, needed, speck_size) fails error {
    read_passes(turned, needed, speck_size) fails error
  }

  prove every at, pass in passes { specks.is_pass(turned[at]) == specks.is_pass(pass) } by {
    reversed_is_pass(pass)
  }

  if are_passes(passes) {
    prove every at, pass in passes {
      every job: List<u8> {
        pass_shows(turned[at], speck_size, job) == pass_shows(pass, speck_size, job)
      }
    } by {
      showing_ignores_direction(pass, speck_size, job)
    }

    prove every at, pass in passes {
      shows_a_job(turned[at], speck_size) == shows_a_job(pass, speck_size)
    }

    same_view_gives_same_answer(passes, turned, needed, speck_size)
  }
}

pub proof fn order_of_passes_is_ignored(
  passes: [[Int]],
  shuffled: [[Int]],
  needed: Int,
  speck_size: Int,
) {
  require are_passes(passes), is_permutation(passes, shuffled)

  claim if read_passes(passes, needed, speck_size) returns sighting {
    read_passes(shuffled, needed, speck_size) == sighting
  }

  claim if read_passes(passes, needed, speck_size) fails error {
    read_passes(shuffled, needed, speck_size) fails error
  }

  same_view_gives_same_answer(passes, shuffled, needed, speck_size)
}

proof fn same_view_gives_same_answer(
  passes: [[Int]],
  others: [[Int]],
  needed: Int,
  speck_size: Int,
) {
  require passes.size <= Size.max_items(), others.size == passes.size
  require are_passes(passes), are_passes(others)
  require every job: List<u8> {
    is_in_view(others, speck_size, job) == is_in_view(passes, speck_size, job)
  }

  require others.count(pass => shows_a_job(pass, speck_size))
    == passes.count(pass => shows_a_job(pass, speck_size))

  claim if read_passes(passes, needed, speck_size) returns sighting {
    read_passes(others, needed, speck_size) == sighting
  }

  claim if read_passes(passes, needed, speck_size) fails error {
    read_passes(others, needed, speck_size) fails error
  }

  prove has_conflict(others, speck_size) == has_conflict(passes, speck_size)

  sighting_is_of_the_view(passes, needed, speck_size)
  sighting_is_of_the_view(others, needed, speck_size)
}

proof fn sighting_is_of_the_view(passes: [[Int]], needed: Int, speck_size: Int) {
  require passes.size <= Size.max_items()

  claim if read_passes(passes, needed, speck_size) returns sighting {
    is_in_view(passes, speck_size, sighting.job)
      and not has_conflict(passes, speck_size)
      and sighting.pass_count == passes.count(pass => shows_a_job(pass, speck_size))
  }
}

proof fn showing_ignores_direction(pass: [Int], speck_size: Int, job: [u8]) {
  require pass.size % 2 == 1

  claim pass_shows(pass.reversed(), speck_size, job) == pass_shows(pass, speck_size, job)

  specks.cleaning_ignores_direction(pass, speck_size)
  stretch_ignores_direction(pass, job)
  stretch_ignores_direction(specks.cleaned(pass, speck_size), job)
}
