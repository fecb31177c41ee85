import random

test "a phrase is written whole, at any size up to a slot" {
  text = "0123456789".repeat(7)[..each(0..=slot_size)]
  var phrases = Phrases.new(), page = List.filled(3 * slot_size, u8(0))
  phrase = phrases.add(text)
  var at = phrases.put(edit page, 0, phrase)
  at = phrases.put_short(edit page, at, phrase)
  expect page[..at] == text.repeat(2).bytes
}

test "a phrase that's longer than a slot is refused" {
  var phrases = Phrases.new()
  expect phrases.add("x".repeat(slot_size + 1)) fails TooLong {}
}

test "a list has the names of either selection" (seed: u64, some_bits: Mask, more_bits: Mask) {
  var rng = random.new(seed), names = Names.new(), phrases = Phrases.new()
  max_padding = 1 + rng.below(slot_size - 3)
  for number in 0..rng.below(capacity + 1) {
    _ = names.add("{number}{"x".repeat(rng.below(max_padding))}")
  }

  listing = phrases.add_listing(names)
  chosen = listing.select(some_bits).union(listing.select(more_bits))
  var page = List.filled(capacity * slot_size, u8(0))
  end = phrases.put_list(edit page, 0, listing, chosen)
  expected =
    masks.members((some_bits | more_bits) & names.all()).map(index => "{names.name(index)}, ")
  expect page[..end] == expected.join("").bytes
}
