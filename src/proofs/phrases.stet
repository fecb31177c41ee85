// Why a listing's phrases spell out any set of its names.
part of phrases

import ../picking

// The names from `from` up to `to`, of those that are chosen.
spec fn between(chosen: Mask, from: Int, to: Int) -> Mask {
  opaque

  claim every index in 0..64 {
    has(result, index) == (has(chosen, index) and from <= index < to)
  }

  masks.set_of(index => has(chosen, index) and from <= index < to)
}

spec fn Run.end(self) -> Int { @first + @size }

spec fn Phrases.has_run(self, run: Run, names: Names) -> Bool {
  opaque

  every chosen: Mask {
    @says(run.phrase_for(chosen), names.separated(between(chosen, run.first, run.end())))
  }
}

spec fn end_of(runs: [Run], count: Int) -> Int {
  if 0 < count <= runs.size { runs[count - 1].end() } else { 0 }
}

spec fn Phrases.has_runs(self, runs: [Run], names: Names, end: Int) -> Bool {
  end_of(runs, runs.size) == end
    and every at, run in runs { run.first == end_of(runs, at) and @has_run(run, names) }
}

// The earlier phrases from `from` up to `to` have been added again, with the ending.
spec fn Phrases.repeats(self, earlier: Phrases, from: Int, to: Int, ending: [u8]) -> Bool {
  every phrase: Phrase {
    if from <= phrase < to {
      again = phrase + earlier.count - from
      0 <= again < max_phrases and @text(Phrase(again)) == earlier.text(phrase) + ending
    }
  }
}

proof fn runs_are_kept(before: Phrases, after: Phrases, runs: [Run], names: Names, end: Int) {
  require after.keeps(before), before.has_runs(runs, names, end)
  claim after.has_runs(runs, names, end)
}

pub proof fn Phrases.keeps_the_listing(self, before: Phrases, listing: Listing) {
  require @keeps(before), before.has_listing(listing)
  claim @has_listing(listing)

  runs_are_kept(before, self, listing.runs, listing.names, listing.names.count())
}

proof fn a_run_starts_empty(phrases: Phrases, run: Run, names: Names) {
  require run.size == 0, phrases.says(run.empty, [])
  claim phrases.has_run(run, names)
}

proof fn a_run_takes_one_more(before: Phrases, after: Phrases, run: Run, names: Names) {
  spec longer = Run { ..run, size: min(run.size + 1, max_run) }

  require run.size < max_run, run.end() < 64, run.empty % (1 << max_run) == 0
  require before.has_run(run, names), before.count == run.empty + (1 << run.size)
  require after.keeps(before), after.count == 2 * before.count - run.empty
  require after.repeats(before, run.empty, before.count, names.spelling(run.end()) + ", ")

  claim after.has_run(longer, names)

  prove every chosen: Mask {
    after.says(longer.phrase_for(chosen), names.separated(between(chosen, run.first, longer.end())))
  } by {
    fewer = between(chosen, run.first, run.end())
    one_more_bit(run.first, run.size, run.empty, chosen)
    prove before.says(run.phrase_for(chosen), names.separated(fewer))

    if has(chosen, run.end()) {
      masks.same_members(between(chosen, run.first, longer.end()), fewer | only(u8(run.end())))
      picking.one_more(names.items(), fewer, u8(run.end()))
    } else {
      masks.same_members(between(chosen, run.first, longer.end()), fewer)
    }
  }
}

proof fn one_more_bit(first: masks.Index, size: masks.Count, empty: Phrase, chosen: Mask) {
  require size < max_run, first + size < 64, empty % (1 << max_run) == 0

  spec phrase = Run { first, size, empty }.phrase_for(chosen)
  claim empty <= phrase < empty + (1 << size) by bits
  claim Run { first, size: size + 1, empty }.phrase_for(chosen)
    == phrase + if has(chosen, first + size) { 1 << size } else { 0 } by bits
}

pub spec fn Selection.is_union(self, a: Selection, b: Selection) -> Bool {
  opaque

  @names == a.names | b.names and every k in 0..64 { @phrases[k] == a.phrases[k] | b.phrases[k] }
}

pub proof fn Listing.has_union(self, a: Selection, b: Selection, union: Selection) {
  require @has_selection(a), @has_selection(b), union.is_union(a, b)
  claim @has_selection(union)
}

spec fn Listing.up_to_run(self, count: Int, chosen: Mask) -> [u8] {
  opaque

  @names.separated(between(chosen, 0, end_of(@runs, count)))
}

proof fn no_runs_list_nothing(phrases: Phrases, listing: Listing, chosen: Mask) {
  spec names = listing.names

  require phrases.has_listing(listing)

  claim listing.up_to_run(0, chosen) == []
  claim listing.up_to_run(listing.runs.size, chosen) == names.separated(chosen & names.all())

  masks.same_members(between(chosen, 0, names.count()), chosen & names.all())
}

proof fn one_more_run(phrases: Phrases, listing: Listing, chosen: Selection, at: Int) {
  require phrases.has_listing(listing), listing.has_selection(chosen), 0 <= at < listing.runs.size
  claim listing.up_to_run(at + 1, chosen.names)
    == listing.up_to_run(at, chosen.names) + phrases.text(chosen.phrases[at])

  run = listing.runs[at]
  unfold phrases.has_run(run, listing.names)
  picking.in_two_parts(
    listing.names.items(),
    between(chosen.names, 0, run.end()),
    between(chosen.names, 0, run.first),
    run.first,
    between(chosen.names, run.first, run.end()),
  )
}
