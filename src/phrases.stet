// Short texts in slots of one size, so that writing one takes a single vector copy.
//
// Each `put` writes to a page at some offset, and returns where its text ends. It copies whole
// slots, so it also overwrites up to a slot after that.
import ./masks { Mask, capacity }
import ./names { Names }

pub const slot_size = 64

// This is room for a phrase for each pair of names, and as many again for all the rest.
const max_phrases = 2 * capacity * capacity

pub type Phrase = u16 where it < max_phrases

type PhraseSize = u8 where it <= slot_size

// The lists never grow, so no index needs a test. The part that isn't used takes no memory.
pub type Phrases { slots: List<[u8; slot_size]>, sizes: List<PhraseSize>, count: Size }
  where slots.size == max_phrases and sizes.size == max_phrases

pub type TooLong {}

pub fn Phrases.new() -> Phrases {
  Phrases {
    slots: List.filled(max_phrases, [0; slot_size]),
    sizes: List.filled(max_phrases, 0),
    count: 0,
  }
}

pub fn Phrases.add(edit self, text: [u8]) -> Phrase {
  if text.size > slot_size { fail TooLong {} }
  phrase = Phrase(@count)
  @slots[phrase][..text.size].copy_from(text)
  @sizes[phrase] = u8(text.size)
  @count += 1
  phrase
}

pub inline fn Phrases.put(self, edit page: [u8], at: Size, phrase: Phrase) -> Size {
  require at + slot_size <= page.size

  slot = @slots[phrase]
  for k in 0..slot_size { page[at + k] = slot[k] }
  at + @sizes[phrase]
}

// This is quicker than `put` for a phrase that usually fits in half a slot.
pub inline fn Phrases.put_short(self, edit page: [u8], at: Size, phrase: Phrase) -> Size {
  require at + slot_size <= page.size

  half = slot_size / 2
  for k in 0..half { page[at + k] = @slots[phrase][k] }
  if @sizes[phrase] > half {
    for k in half..slot_size { page[at + k] = @slots[phrase][k] }
  }

  at + @sizes[phrase]
}

// Writes `text[from..to]`. The text needs a slot's room after that part too.
pub inline fn put_part(edit page: [u8], at: Size, text: [u8], from: Size, to: Size) -> Size {
  require from <= to, to + slot_size <= text.size, at + (to - from) + slot_size <= page.size

  var done: Size = 0
  while done < to - from {
    var slot = [u8(0); slot_size]
    for k in 0..slot_size { slot[k] = text[from + done + k] }
    for k in 0..slot_size { page[at + done + k] = slot[k] }
    done += slot_size
  }

  at + (to - from)
}

// For listing any set of names, several at a time. The names are split into runs that fit in a
// slot, and there's a phrase for every subset of each run.
pub type Listing { runs: List<Run> } where runs.size <= capacity

type Run { first: masks.Index, size: masks.Count, empty: Phrase }

const max_run = 5

// A set of names, as the phrase for each run. A run's phrases start at a multiple of their number,
// so the low bits of each one say which names it has.
pub type Selection { phrases: [Phrase; capacity] }

pub const separator = ", "

pub fn Phrases.add_listing(edit self, names: Names) -> Listing {
  var runs = List<Run>(), first = 0
  while first < names.count() {
    @count = @count.round_up(1 << max_run)
    empty = @add("")
    var size = 0
    while size < max_run and first + size < names.count() {
      item = "{names.name(u8(first + size))}{separator}"
      if size > 0 and @sizes[@count - 1] + item.size > slot_size { break }
      for subset in Int(empty)..@count { _ = @add(@slots[subset][..@sizes[subset]] + item.bytes) }
      size += 1
    }

    runs.push(Run { first: u8(first), size, empty })
    first += size
  }

  Listing { runs }
}

pub fn Listing.select(self, chosen: Mask) -> Selection {
  var phrases = [Phrase(0); capacity]
  for at, run in @runs {
    phrases[at] = run.empty | u16((chosen >> run.first) & masks.first(run.size))
  }

  Selection { phrases }
}

pub inline fn Selection.union(self, other: Selection) -> Selection {
  var phrases = @phrases
  for k in 0..capacity { phrases[k] |= other.phrases[k] }
  Selection { phrases }
}

// Writes each of the chosen names, with a separator after it.
pub inline fn Phrases.put_list(
  self,
  edit page: [u8],
  at: Size,
  listing: Listing,
  chosen: Selection,
) -> Size {
  require at + capacity * slot_size <= page.size

  var end = at
  for run in 0..listing.runs.size { end = @put(edit page, end, chosen.phrases[run]) }

  end
}
