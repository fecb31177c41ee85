import ./company_file

// Ada is bit 0, Bo is bit 1 and Cy is bit 2.
fn trio() -> Company {
  company_file.parse("""
    role Captain
    role Mate
    performer Ada: *Captain, Mate
    performer Bo: *Mate
    performer Cy: Mate
    """)
}

fn cast_of(captain: masks.Index, mate: masks.Index) -> Cast {
  var cast: Cast = [0; capacity]
  (cast[0], cast[1]) = (captain, mate)
  cast
}

test "the check accepts a good cover and refuses each kind of bad one" {
  expect check_cover(trio(), 0b010, cast_of(0, 2))
  expect not check_cover(trio(), 0b010, cast_of(0, 1))  // Bo is absent.
  expect not check_cover(trio(), 0, cast_of(2, 1))      // Cy doesn't know Captain.
  expect not check_cover(trio(), 0, cast_of(0, 0))      // Ada has two roles.
  expect not check_cover(trio(), 0, cast_of(0, 3))      // There's no such performer.
}

test "the check accepts a real shortage and refuses each kind of false one" {
  expect check_shortage(trio(), 0b001, Shortage { roles: 0b01, available: 0 })
  expect check_shortage(trio(), 0b110, Shortage { roles: 0b11, available: 0b001 })

  // These have enough people, overlook Cy, count someone who's absent, and make up a role.
  expect not check_shortage(trio(), 0b010, Shortage { roles: 0b11, available: 0b101 })
  expect not check_shortage(trio(), 0b010, Shortage { roles: 0b11, available: 0b001 })
  expect not check_shortage(trio(), 0b111, Shortage { roles: 0b11, available: 0b001 })
  expect not check_shortage(trio(), 0, Shortage { roles: 0b100, available: 0 })
}
