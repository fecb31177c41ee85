test "each counter counts the sets that it was in" (sets: List<Mask>, index: Index) {
  var counters = Counters.new()
  for chosen in sets { counters.increment(chosen) }
  expect counters.get(index) == sets.count(chosen => (chosen >> index) % 2 == 1)
}

test "a counter can count every set of four" {
  var counters = Counters.new()
  for _ in 0..635_376 { counters.increment(masks.only(63)) }
  expect counters.get(63) == 635_376 and counters.get(62) == 0
}
