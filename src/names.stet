// Numbers the things of one kind, such as the roles, so that a mask can hold any set of them.
import unicode
import ./masks { Count, Index, Mask, is_within }
import ./picking { picked, text_at }

// Names that have the same key are the same name.
pub type Names { spellings: List<Text>, by_spelling: Map<Text, Index>, by_key: Map<Text, Index> }
  where spellings.size <= masks.capacity
  claim every _, index in @by_spelling { index < @spellings.size }
  claim every _, index in @by_key { index < @spellings.size }

pub type NameError = blank | taken | full

pub fn Names.new() -> Names { Names { spellings: [], by_spelling: Map(), by_key: Map() } }

pub fn Names.add(edit self, name: Str) -> Index {
  claim if succeeds { result == (old self).count() and @count() == result + 1 }
  claim if succeeds { @spelling(result) == name.bytes }
  claim every index in 0..(old self).count() { @spelling(index) == (old self).spelling(index) }

  key = key_of(name)
  if key.is_empty() { fail NameError.blank }
  if @by_key.has(key) { fail NameError.taken }
  index = Index.of(@spellings.size) else fail NameError.full
  @spellings.push(name)
  @by_spelling[name] = index
  @by_key[key] = index
  index
}

// A name is nearly always typed as it was declared, which saves working out its key.
pub fn Names.find(self, name: Str) -> Index? {
  claim if result is some(index) { index < @count() }

  @by_spelling.get(name) else @by_key.get(key_of(name))
}

// Leaves out what depends on how a name was typed: its case, the form of its accents, its spaces,
// invisible characters and the form of a quote or a hyphen. Otherwise one person could be two.
fn key_of(name: Str) -> Text {
  var visible = "", key = ""
  for char in name.chars {
    if not char.is_space() and not unicode.is_default_ignorable(char) { visible.push_char(char) }
  }

  folded = unicode.nfd(unicode.name_key(visible))
  for char in folded.chars { key.push_char(plain_form(char)) }

  // Turkish pairs I with ı and İ with i, so all four have to match. İ folds to i and a second dot.
  key.replace("ı", "i").replace("i\u{307}", "i")
}

// These accents, letters and primes are often typed in place of a quote.
const quote_stand_ins = "\u{60}\u{b4}\u{2bb}\u{2bc}\u{2032}\u{2033}"

const quote_forms = Set.of(chars_with("Quotation_Mark") + quote_stand_ins.char_list())
const hyphen_forms = Set.of(chars_with("Dash"))

fn plain_form(char: Char) -> Char {
  if quote_forms.has(char) { '\'' } else if hyphen_forms.has(char) { '-' } else { char }
}

// Returns every character that has one of Unicode's properties.
fn chars_with(property: Str) -> List<Char> {
  ranges = unicode.property_ranges(property) else panic("the property is one of Unicode's")
  var codes = List<u32>()
  for range in ranges.chunks(2) {
    for code in range[0]..=range[1] { codes.push(u32(code)) }
  }

  codes.filter_map(code => Char.of(code))
}

pub fn Names.count(self) -> Count { @spellings.size }

pub fn Names.all(self) -> Mask { masks.first(@count()) }

pub fn Names.name(self, index: Index) -> Str {
  claim index < @count() and result.bytes == @spelling(index)

  @spellings[index]
}

// Returns the chosen names with commas between them, in the order that they were added.
pub fn Names.list(self, chosen: Mask) -> Text {
  claim result.bytes == @listed(chosen) and is_within(chosen, @all())

  var text = ""
  spec var done: Mask = 0
  for index in masks.members(chosen) {
    invariant masks.is_partway(chosen, done, _rest.remaining) and is_within(done, @all())
    invariant if done == 0 { text == "" } else { text.bytes + ", " == @separated(done) }

    proof picking.one_more(@items(), done, index)
    proof if done == 0 {
      prove index == masks.lowest(chosen)
    } else {
      prove masks.has(chosen, masks.lowest(done)) and masks.lowest(chosen) < index
    }

    if index != chosen.trailing_zeros() { text.add(", ") }
    text.add(@name(index))
    spec done = done | masks.only(index)
  }

  proof masks.same_members(done, chosen)
  text
}

// Words for the proofs.

pub spec fn Names.spelling(self, index: Int) -> [u8] {
  opaque

  if 0 <= index < @spellings.size { @spellings[index].bytes } else { [] }
}

pub spec fn Names.items(self) -> [List<u8>] {
  opaque

  claim every index in 0..64 { text_at(result, index) == @spelling(index) + ", " }

  range_list(0, 64).map(index => @spelling(index) + ", ")
}

// Each of the chosen names, with a comma and a space after it.
pub spec fn Names.separated(self, chosen: Mask) -> [u8] {
  claim if chosen != 0 { result.size >= 2 } by { unfold picked(@items(), chosen) }

  picked(@items(), chosen)
}

// The same, with nothing after the last name.
pub spec fn Names.listed(self, chosen: Mask) -> [u8] {
  if chosen == 0 { [] } else { @separated(chosen)[..@separated(chosen).size - 2] }
}
