import ./company_file
import ./model { Troupe, mask_of }

test "every set is visited once, in order, with the verdict that it gets alone" (
  seed: u64,
  size: AbsenceSize,
) {
  troupe = Troupe.random(seed, 1, 10)
  company = company_file.parse(troupe.file())
  var visited = List<Performers>()
  each_absence(company, size, repaired => {
    visited.push(repaired.absent)
    expect repaired.verdict() == casting.cover(company, repaired.absent)
  })

  expect visited == troupe.absences(size).map(absent => mask_of(absent))
}

test "64 performers have 2,016 pairs" {
  company = company_file.parse(Troupe.random(1, 64, 64).file())
  var pairs = Set<Performers>()
  each_absence(company, 2, repaired => { expect pairs.add(repaired.absent) })
  expect pairs.size == 2016 and pairs.keys().all(pair => pair.count_ones() == 2)
}

type Recorder { company: Company, found: List<Performers> = [] }

Recorder is Tracker {
  spec fn company(self) -> Company { @company }
  spec fn sets(self) -> [Performers] { @found }

  fn add_group(edit self, casting: Casting, _spare: Performers, lasts: Performers) {
    for last in masks.members(lasts) { @found.push(casting.absent | only(last)) }
  }
}

fn expect_plain_canceling(company: Company, size: AbsenceSize) {
  var expected = List<Performers>(), sets = 0
  each_absence(company, size, repaired => {
    sets += 1
    if repaired.vacant != 0 { expected.push(repaired.absent) }
  })

  var recorder = Recorder { company }
  find_canceling(company, size, edit recorder)
  expect recorder.found == expected and set_count(company.performers.count(), size) == sets
}

test "the canceling sets are those that repairing every set finds" (seed: u64, size: AbsenceSize) {
  expect_plain_canceling(company_file.parse(Troupe.random(seed, 1, 16).file()), size)
}

test "in a full company, the canceling sets are those that repairing every set finds" {
  set_time_limit(120s)
  troupe = each(Troupe.musical(1), Troupe.musical(2), Troupe.random(3, 64, 64))
  expect_plain_canceling(company_file.parse(troupe.file()), 4)
}
