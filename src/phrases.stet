// Short texts in slots of one size, so that writing one takes a single vector copy.
//
// Each `put` writes to a page at some offset, and returns where its text ends. It copies whole
// slots, so it also overwrites up to a slot after that.
import ./masks { Mask, capacity, has, only }
import ./names { Names }

part proofs/phrases

pub const slot_size = 64

// This is room for a phrase for each pair of names, and as many again for all the rest.
const max_phrases = 2 * capacity * capacity

pub type Phrase = u16 where it < max_phrases

type PhraseSize = u8 where it <= slot_size

// The lists never grow, so no index needs a test. The part that isn't used takes no memory.
pub type Phrases { slots: List<[u8; slot_size]>, sizes: List<PhraseSize>, count: Size }
  where slots.size == max_phrases and sizes.size == max_phrases

pub type TooLong {}

pub spec fn Phrases.text(self, phrase: Phrase) -> [u8] { @slots[phrase][..@sizes[phrase]] }

// The phrase has been added, with this text.
pub spec fn Phrases.says(self, phrase: Phrase, text: [u8]) -> Bool {
  phrase < @count and @text(phrase) == text
}

// Every phrase of the earlier book is still there.
pub spec fn Phrases.keeps(self, earlier: Phrases) -> Bool {
  earlier.count <= @count and every phrase: Phrase {
    if phrase < earlier.count { @text(phrase) == earlier.text(phrase) }
  }
}

// The page has the text from `at` to `end`, and what was before it is unchanged.
pub spec fn has_put(before: [u8], page: [u8], at: Int, end: Int, text: [u8]) -> Bool {
  page.size == before.size and 0 <= at <= end <= page.size and page[..end] == before[..at] + text
}

pub fn Phrases.new() -> Phrases {
  Phrases {
    slots: List.filled(max_phrases, [0; slot_size]),
    sizes: List.filled(max_phrases, 0),
    count: 0,
  }
}

pub fn Phrases.add(edit self, text: [u8]) -> Phrase {
  claim @keeps(old self)
  claim if succeeds {
    @says(result, text) and result == old @count and @count == result + 1
  }

  if text.size > slot_size { fail TooLong {} }
  phrase = Phrase(@count)
  @slots[phrase][..text.size].copy_from(text)
  @sizes[phrase] = u8(text.size)
  @count += 1
  phrase
}

pub inline fn Phrases.put(self, edit page: [u8], at: Size, phrase: Phrase) -> Size {
  require at + slot_size <= page.size
  claim has_put(old page, page, at, result, @text(phrase))

  slot = @slots[phrase]
  for k in 0..slot_size { page[at + k] = slot[k] }
  at + @sizes[phrase]
}

// This is quicker than `put` for a phrase that usually fits in half a slot.
pub inline fn Phrases.put_short(self, edit page: [u8], at: Size, phrase: Phrase) -> Size {
  require at + slot_size <= page.size
  claim has_put(old page, page, at, result, @text(phrase))

  half = slot_size / 2
  for k in 0..half { page[at + k] = @slots[phrase][k] }
  if @sizes[phrase] > half {
    for k in half..slot_size { page[at + k] = @slots[phrase][k] }
  }

  at + @sizes[phrase]
}

// Writes `text[from..to]`. The text needs a slot's room after that part too.
pub inline fn put_part(edit page: [u8], at: Size, text: [u8], from: Size, to: Size) -> Size {
  require from <= to, to + slot_size <= text.size, at + (to - from) + slot_size <= page.size
  claim has_put(old page, page, at, result, text[from..to])

  var done: Size = 0
  while done < to - from {
    var slot = [u8(0); slot_size]
    for k in 0..slot_size { slot[k] = text[from + done + k] }
    for k in 0..slot_size { page[at + done + k] = slot[k] }
    done += slot_size
  }

  at + (to - from)
}

// For listing any set of names, several at a time. The names are split into runs that fit in a
// slot, and there's a phrase for every subset of each run.
pub type Listing { runs: List<Run>, pub readonly names: ProofOnly<Names> }
  where runs.size <= capacity

type Run { first: masks.Index, size: masks.Count, empty: Phrase } where size <= max_run

const max_run = 5

// A set of names, as the phrase for each run. A run's phrases start at a multiple of their number,
// so the low bits of each one say which names it has.
pub type Selection { phrases: [Phrase; capacity], pub readonly names: ProofOnly<Mask> }

pub const separator = ", "

// The runs take the names in order, and each has a phrase for any choice of its own.
pub spec fn Phrases.has_listing(self, listing: Listing) -> Bool {
  opaque

  @has_runs(listing.runs, listing.names, listing.names.count())
}

pub spec fn Listing.has_selection(self, selection: Selection) -> Bool {
  opaque

  every at, run in @runs { selection.phrases[at] == run.phrase_for(selection.names) }
}

pub fn Phrases.add_listing(edit self, names: Names) -> Listing {
  claim @keeps(old self)
  claim if succeeds { @has_listing(result) and identical(result.names, names) }

  var runs = List<Run>(), first = 0
  while first < names.count() {
    spec before = self
    run = @add_run(names, u8(first))
    proof runs_are_kept(before, self, runs, names, first)
    runs.push(run)
    first += run.size
  }

  Listing { runs, names: proof_only(names) }
}

fn Phrases.add_run(edit self, names: Names, first: masks.Index) -> Run {
  claim @keeps(old self)
  claim if succeeds {
    result.first == first
      and @has_run(result, names)
      and (first >= names.count() or result.end() <= names.count())
  }

  @count = @count.round_up(1 << max_run)
  var run = Run { first, size: 0, empty: @add("") }
  proof a_run_starts_empty(self, run, names)
  while run.size < max_run and first + run.size < names.count() {
    invariant run.first == first and (first >= names.count() or first + run.size <= names.count())
    invariant run.empty % (1 << max_run) == 0 and @count == run.empty + (1 << run.size)
    invariant @keeps(old self) and @has_run(run, names)

    item = "{names.name(u8(first + run.size))}{separator}"
    if run.size > 0 and @sizes[@count - 1] + item.size > slot_size { break }
    spec before = self
    @add_again(run.empty, item)
    proof a_run_takes_one_more(before, self, run, names)
    run.size += 1
  }

  run
}

// Adds each phrase from `from` on once more, with the ending after it.
fn Phrases.add_again(edit self, from: Phrase, ending: [u8]) {
  require from <= @count
  claim @keeps(old self)
  claim if succeeds {
    @count == 2 * old @count - from and @repeats(old self, from, old @count, ending)
  }

  for phrase in Int(from)..@count {
    invariant @keeps(old self) and @count == old @count + phrase - from

    _ = @add(@slots[phrase][..@sizes[phrase]] + ending)
  }
}

inline fn Run.phrase_for(self, chosen: Mask) -> Phrase {
  @empty | u16((chosen >> @first) & masks.first(@size))
}

pub fn Listing.select(self, chosen: Mask) -> Selection {
  claim @has_selection(result) and result.names == chosen

  var phrases = [Phrase(0); capacity]
  for at, run in @runs { phrases[at] = run.phrase_for(chosen) }

  Selection { phrases, names: proof_only(chosen) }
}

pub inline fn Selection.union(self, other: Selection) -> Selection {
  claim result.is_union(self, other) and result.names == @names | other.names

  var phrases = @phrases
  for k in 0..capacity { phrases[k] |= other.phrases[k] }
  Selection { phrases, names: proof_only(@names | other.names) }
}

// Writes each of the chosen names, with a separator after it.
pub inline fn Phrases.put_list(
  self,
  edit page: [u8],
  at: Size,
  listing: Listing,
  chosen: Selection,
) -> Size {
  spec names = listing.names
  require at + capacity * slot_size <= page.size
  proved require @has_listing(listing) and listing.has_selection(chosen)
  claim has_put(old page, page, at, result, names.separated(chosen.names & names.all()))

  var end = at
  proof no_runs_list_nothing(self, listing, chosen.names)
  for run in 0..listing.runs.size {
    invariant has_put(old page, page, at, end, listing.up_to_run(run, chosen.names))

    proof one_more_run(self, listing, chosen, run)
    end = @put(edit page, end, chosen.phrases[run])
  }

  end
}
