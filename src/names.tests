test "a name is found however it's typed, and shown as it was first written" {
  var names = Names.new()
  expect names.add("Ada") == 0 and names.add("Zoë") == 1
  expect names.find("ZOE\u{308}") == 1 and names.find("Zoe") is none
  expect names.add("ada") fails :taken
  expect names.list(names.all()) == "Ada, Zoë" and names.list(0) == ""
}

test "there's room for exactly 64 names" {
  var names = Names.new()
  for number in 0..64 { expect names.add("n{number}") == number }
  expect names.add("another") fails :full
  expect names.list(masks.only(63)) == "n63"
}

fn every_char() -> List<Char> {
  List.filled_by(0x110000, code => u32(code)).filter_map(code => Char.of(code))
}

// A second spelling finds the first, and can't be added as someone else.
fn expect_one_name(declared: Str, typed: Str) {
  var names = Names.new()
  expect names.add(declared) == 0 and names.find(typed) == 0
  expect names.add(typed) fails :taken
}

test "no kind or number of spaces makes a second name" {
  for space in every_char().filter(char => char.is_space()) {
    expect_one_name("HanaIto", "Hana{space}Ito")
    expect_one_name("Hana Ito", "Hana{space}Ito")
    expect_one_name("Hana Ito", "{space}Hana {space}Ito{space}")
  }
}

test "no invisible character makes a second name" {
  for hidden in every_char().filter(char => unicode.is_default_ignorable(char)) {
    expect_one_name("Zoë Ito", "{hidden} Zoe{hidden}\u{308} {hidden} Ito{hidden}")
  }
}

test "no letter's other case makes a second name" {
  for letter in every_char().filter(char => unicode.is_lower(char) or unicode.is_upper(char)) {
    expect_one_name("a{letter}a", unicode.upper("a{letter}a"))
    expect_one_name("a{letter}a", "a{unicode.lower_char(letter)}a")
  }
}

// Unicode 17's Quotation_Mark and Dash properties, written out so as not to rest on the library.
const quotation_marks =
  "\"'«»‘’‚‛“”„\u{201f}‹›⹂「」『』\u{301d}\u{301e}\u{301f}﹁﹂﹃﹄\u{ff02}＇｢｣"

const dashes = "-\u{58a}\u{5be}\u{1400}\u{1806}\u{2010}\u{2011}\u{2012}\u{2013}\u{2014}\u{2015}"
  + "\u{2053}\u{207b}\u{208b}\u{2212}\u{2e17}\u{2e1a}\u{2e3a}\u{2e3b}\u{2e40}\u{2e5d}\u{301c}"
  + "\u{3030}\u{30a0}\u{fe31}\u{fe32}\u{fe58}\u{fe63}\u{ff0d}\u{10d6e}\u{10ead}"

// Unicode holds the last two, which are Greek accents, to be the same characters as the first two.
const typed_for_quotes = "\u{60}\u{b4}\u{2bb}\u{2bc}\u{2032}\u{2033}\u{1fef}\u{1ffd}"

test "all quotes are one character, all dashes are another, and nothing else is either" {
  var names = Names.new(), quotes_found = Set<Char>(), dashes_found = Set<Char>()
  expect names.add("a'b") == 0 and names.add("a-b") == 1
  for char in every_char() {
    index = names.find("a{char}b") else continue
    _ = if index == 0 { quotes_found.add(char) } else { dashes_found.add(char) }
  }

  expect quotes_found == Set.of((quotation_marks + typed_for_quotes).char_list())
  expect dashes_found == Set.of(dashes.char_list())
}

// Each row has the ways to type one thing, and no two rows are the same thing.
const ways_to_type: List<List<Text>> = [
  ["e", "E", "e\u{200b}", " e", "  e", "\u{a0}e"],
  ["é", "É", "e\u{301}"],
  ["è", "E\u{300}"],
  ["i", "I", "İ", "I\u{307}", "ı"],
  (quotation_marks + typed_for_quotes).char_list().map(char => "{char}"),
  dashes.char_list().map(char => "{char}"),
]

type Piece { thing: u8, way: u8 }

fn Piece.row(self) -> Int { Int(@thing) % ways_to_type.size }

fn spelled(pieces: [Piece]) -> Text {
  "A"
    + pieces
      .map(piece => {
        ways = ways_to_type[piece.row()]
        copy ways[Int(piece.way) % ways.size]
      })
      .join("")
}

test "two names are the same just when they're the same things, however those were typed" (
  pieces: List<Piece>,
  others: List<Piece>,
  shift: u8,
) {
  retyped = pieces.map(piece => Piece { ..piece, way: piece.way +% shift })
  expect_one_name(spelled(pieces), spelled(retyped))

  var names = Names.new()
  _ = names.add(spelled(pieces))
  is_same = pieces.map(piece => piece.row()) == others.map(piece => piece.row())
  expect (names.find(spelled(others)) == 0) == is_same
}

test "a space doesn't count anywhere in a name, even before an accent" (pieces: List<Piece>) {
  name = spelled(pieces)
  var before = ""
  for char in name.chars {
    before.push_char(char)
    for space in [" ", "\u{3000}"] { expect_one_name(name, before + space + name[before.size..]) }
  }
}

test "a name has to have something to see" {
  var names = Names.new()
  expect names.add(each("", "\u{200b}", "\u{2060} \u{ad}")) fails :blank
}
