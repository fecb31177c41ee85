import ./masks { Index }

fn Counters.get(self, index: Index) -> Int { @highest(masks.only(index)).0 }

test "each counter counts the sets that it was in" (sets: List<Mask>, index: Index) {
  var counters = Counters.new()
  for chosen in sets { counters.increment(chosen) }
  expect counters.get(index) == sets.count(chosen => (chosen >> index) % 2 == 1)
}

test "a counter can count every set of four" {
  var counters = Counters.new()
  for _ in 0..635_376 { counters.increment(masks.only(63)) }
  expect counters.get(63) == 635_376 and counters.get(62) == 0
}

test "the highest count is found, with every counter that has it" (sets: List<Mask>, among: Mask) {
  var counters = Counters.new()
  for chosen in sets { counters.increment(chosen) }
  (count, leaders) = counters.highest(among)
  expect count == (masks.members(among).map(index => counters.get(index)).max() else 0)
  expect masks.members(leaders).list()
    == masks.members(among).filter(index => counters.get(index) == count)
}
