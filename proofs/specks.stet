// Why cleaning doesn't depend on the direction of a pass, though it works from one end.

part of specks

pub proof fn cleaning_ignores_direction(pass: [Int], speck_size: Int) {
  require pass.size % 2 == 1

  claim cleaned(pass.reversed(), speck_size) == cleaned(pass, speck_size).reversed()

  if pass.size >= 3 {
    last = pass.size - 1
    middle = with_specks_joined(pass[1..last], speck_size)
    joining_ignores_direction(pass[1..last], speck_size)
    prove [pass[last]] + middle.reversed() + [pass[0]]
      == ([pass[0]] + middle + [pass[last]]).reversed()

    // The same goes for the dark specks as for the light ones.
    joining_ignores_direction([pass[0]] + middle + [pass[last]], speck_size)
  }
}

proof fn joining_ignores_direction(widths: [Int], speck_size: Int) {
  require widths.size % 2 == 1

  claim with_specks_joined(widths.reversed(), speck_size)
    == with_specks_joined(widths, speck_size).reversed()

  if widths.size >= 3 {
    joining_ignores_direction(widths[..widths.size - 2], speck_size)
    joins_from_the_front(widths.reversed(), speck_size)
    prove widths.reversed()[2..] == widths[..widths.size - 2].reversed()
  }
}

proof fn joins_from_the_front(widths: [Int], speck_size: Int) {
  require widths.size % 2 == 1, widths.size >= 3

  spec rest = with_specks_joined(widths[2..], speck_size)
  claim with_specks_joined(widths, speck_size)
    == if widths[1] > speck_size {
      [widths[0], widths[1]] + rest
    } else {
      [widths[0] + widths[1] + rest[0]] + rest[1..]
    }

  if widths.size >= 5 { joins_from_the_front(widths[..widths.size - 2], speck_size) }
}
