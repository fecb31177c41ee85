test "a name is found however it's typed, and shown as it was first written" {
  var names = Names.new()
  expect names.add("Ada") == 0 and names.add("Zoë") == 1
  expect names.find("ZOE\u{308}") == 1 and names.find("Zoe") is none
  expect names.add("ada") fails :taken
  expect names.list(names.all()) == "Ada, Zoë" and names.list(0) == ""
}

test "there's room for exactly 64 names" {
  var names = Names.new()
  for number in 0..64 { expect names.add("n{number}") == number }
  expect names.add("another") fails :full
  expect names.list(masks.only(63)) == "n63"
}
