test "a name is found however it's typed, and shown as it was first written" {
  var names = Names.new()
  expect names.add("Ada") == 0 and names.add("Zoë") == 1
  expect names.find("ZOE\u{308}") == 1 and names.find("Zoe") is none
  expect names.add("ada") fails :taken
  expect names.list(names.all()) == "Ada, Zoë" and names.list(0) == ""
}

test "there's room for exactly 64 names" {
  var names = Names.new()
  for number in 0..64 { expect names.add("n{number}") == number }
  expect names.add("another") fails :full
  expect names.list(masks.only(63)) == "n63"
}

fn every_char() -> List<Char> {
  List.filled_by(0x110000, code => u32(code)).filter_map(code => Char.of(code))
}

// A second spelling finds the first, and can't be added as someone else.
fn expect_one_name(declared: Str, typed: Str) {
  var names = Names.new()
  expect names.add(declared) == 0 and names.find(typed) == 0
  expect names.add(typed) fails :taken
}

test "no kind or number of spaces makes a second name" {
  for space in every_char().filter(char => char.is_space()) {
    expect_one_name("Hana Ito", "Hana{space}Ito")
    expect_one_name("Hana Ito", "{space}Hana {space}Ito{space}")
  }
}

test "no invisible character makes a second name" {
  for hidden in every_char().filter(char => unicode.is_default_ignorable(char)) {
    expect_one_name("Zoë Ito", "{hidden} Zoe{hidden}\u{308} {hidden} Ito{hidden}")
  }
}

test "no letter's other case makes a second name" {
  for letter in every_char().filter(char => unicode.is_lower(char) or unicode.is_upper(char)) {
    expect_one_name("a{letter}a", unicode.upper("a{letter}a"))
    expect_one_name("a{letter}a", "a{unicode.lower_char(letter)}a")
  }
}

// Each row has the ways to type one thing, and no two rows are the same thing.
const ways_to_type: List<List<Text>> = [
  ["e", "E", "e\u{200b}"],
  ["é", "É", "e\u{301}"],
  ["è", "E\u{300}"],
  ["i", "I", "İ", "I\u{307}", "ı"],
  ["'", "’", "‘", "ʼ"],
  ["\"", "“", "”"],
  ["-", "\u{2010}", "\u{2011}", "–", "—"],
  [" e", "  e", "\u{a0}e"],
]

type Piece { thing: u8, way: u8 }

fn Piece.row(self) -> Int { Int(@thing) % ways_to_type.size }

fn spelled(pieces: [Piece]) -> Text {
  "A"
    + pieces
      .map(piece => {
        ways = ways_to_type[piece.row()]
        copy ways[Int(piece.way) % ways.size]
      })
      .join("")
}

test "two names are the same just when they're the same things, however those were typed" (
  pieces: List<Piece>,
  others: List<Piece>,
  shift: u8,
) {
  retyped = pieces.map(piece => Piece { ..piece, way: piece.way +% shift })
  expect_one_name(spelled(pieces), spelled(retyped))

  var names = Names.new()
  _ = names.add(spelled(pieces))
  is_same = pieces.map(piece => piece.row()) == others.map(piece => piece.row())
  expect (names.find(spelled(others)) == 0) == is_same
}

test "a name has to have something to see" {
  var names = Names.new()
  expect names.add(each("", "\u{200b}", "\u{2060} \u{ad}")) fails :blank
}
