// Numbers the things of one kind, such as the roles, so that a mask can hold any set of them.
import unicode
import ./masks { Count, Index, Mask }

// Names that differ only in case, or in how an accent was typed, are the same name.
pub type Names { spellings: List<Text>, by_spelling: Map<Text, Index>, by_key: Map<Text, Index> }
  where spellings.size <= masks.capacity
  claim every _, index in @by_spelling { index < @spellings.size }
  claim every _, index in @by_key { index < @spellings.size }

pub type NameError = taken | full

pub fn Names.new() -> Names { Names { spellings: [], by_spelling: Map(), by_key: Map() } }

pub fn Names.add(edit self, name: Str) -> Index {
  claim if succeeds { result == (old self).count() and @count() == result + 1 }

  key = unicode.name_key(name)
  if @by_key.has(key) { fail NameError.taken }
  index = Index.of(@spellings.size) else fail NameError.full
  @spellings.push(name)
  @by_spelling[name] = index
  @by_key[key] = index
  index
}

// A name is nearly always typed as it was declared, which saves working out its key.
pub fn Names.find(self, name: Str) -> Index? {
  claim if result is some(index) { index < @count() }

  @by_spelling.get(name) else @by_key.get(unicode.name_key(name))
}

pub fn Names.count(self) -> Count { @spellings.size }

pub fn Names.all(self) -> Mask { masks.first(@count()) }

pub fn Names.name(self, index: Index) -> Str { @spellings[index] }

// Returns the chosen names with commas between them, in the order that they were added.
pub fn Names.list(self, chosen: Mask) -> Text {
  var text = ""
  for index in masks.members(chosen) {
    if not text.is_empty() { text.add(", ") }
    text.add(@name(index))
  }

  text
}
