test "a set's members are its bits, in order" (mask: Mask) {
  expect members(mask).map(index => Int(index)) == set_bits(mask)
  for index in 0..64 { expect has(mask, index) == set_bits(mask).has(index) }
}

fn set_bits(mask: Mask) -> List<Int> {
  List.filled_by(64, index => index).filter(index => mask.to_radix(2, 64)[63 - index] == '1')
}

test "both ends of the word are usable" {
  expect first(0) == 0 and first(3) == 0b111 and first(64).count_ones() == 64
  expect members(only(0) | only(63)).list() == [0, 63]
  expect after(0) == first(64) - 1 and after(62) == only(63) and after(63) == 0
  expect has(first(64), 63) and not has(first(64), 64) and not has(first(64), -1)
}

test "a union takes only the chosen rows" {
  var rows = [Mask(0); capacity]
  (rows[0], rows[1], rows[63]) = (0b001, 0b010, 0b100)
  expect union_of(rows, only(0) | only(63)) == 0b101
  expect union_of(rows, 0) == 0
}
