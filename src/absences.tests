import ./company_file
import ./model { Troupe, mask_of }

test "every set is visited once, in order, with the verdict that it gets alone" (
  seed: u64,
  size: AbsenceSize,
) {
  troupe = Troupe.random(seed, 1, 10)
  company = company_file.parse(troupe.file())
  var visited = List<Performers>()
  each_absence(company, size, repaired => {
    visited.push(repaired.absent)
    expect repaired.verdict(company) == casting.cover(company, repaired.absent)
  })

  expect visited == troupe.absences(size).map(absent => mask_of(absent))
}

test "64 performers have 2,016 pairs" {
  company = company_file.parse(Troupe.random(1, 64, 64).file())
  var pairs = Set<Performers>()
  each_absence(company, 2, repaired => { expect pairs.add(repaired.absent) })
  expect pairs.size == 2016 and pairs.keys().all(pair => pair.count_ones() == 2)
}
