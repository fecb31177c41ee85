// Prints the usual cast, and then a short sheet for every set of absences.
//
// That's hundreds of megabytes for a full company, so the sheets are put together from phrases.
// Sets that differ only in their last person have nearly the same sheet. So the sheet for the
// others is drafted once, and each set copies what it can from that.
import ./absences { AbsenceSize }
import ./casting { Casting, Chains }
import ./company { Company, Performer, Performers, Role, Roles }
import ./masks { capacity, has, is_below, is_partway, members, only }
import ./names { Names }
import ./phrasebook { Phrasebook }
import ./phrases { Selection, has_put, put_part, separator, slot_size }
import ./picking { picked }
import ./sheets
import ./verdict { Shortage, Verdict, is_best, is_complete, is_cover, is_shortage, recast }
import ./wording

part proofs/booklet

// Files take output fastest in large, whole blocks. This one still fits in the processor's cache.
const default_block_size = 256 * 1024

// No sheet has more than three lists of names, and a few other phrases.
const max_sheet_size = (3 * capacity + 16) * slot_size

// A sheet is written in a window that's larger than its parts could add up to, so that they don't
// each need a test for room.
const window_size = 4 * max_sheet_size

type Offset = u16 where it <= max_sheet_size

// What a sheet that goes on is made of: where its lines of changes start and end, and its scenes.
type Outline { line_breaks: [Offset; capacity + 1], scenes: Selection, verdict: ProofOnly<Verdict> }

// The sheet for all but the last of the absent, whose name belongs at `heading_end`.
type Draft { text: List<u8>, heading_end: Offset = 0, end: Offset = 0, outline: Outline }
  where text.size == window_size

spec data Sheet { absent: Performers, verdict: Verdict }

spec fn Sheet.text(self, company: Company) -> [u8] {
  "\n" + wording.short_sheet(company, @absent, @verdict)
}

spec fn text_of(company: Company, all: [Sheet]) -> [u8] {
  opaque

  claim if all.size == 0 { result == [] }
  claim if all.size == 1 { result == all[0].text(company) }

  all.flat_map(sheet => sheet.text(company))
}

// Each has a cover for the absences in its heading that moves the fewest people, or a true
// shortage.
spec fn are_true(company: Company, all: [Sheet]) -> Bool {
  every sheet in all { is_best(company, sheet.absent, sheet.verdict) }
}

// Holds the sheets until there's a whole block of them to print.
type Page {
  text: List<u8>,
  end: Size,
  block_size: Size,
  company: ProofOnly<Company>,
  opening: ProofOnly<List<u8>>,
  sheets: ProofOnly<List<Sheet>>,
  printed: ProofOnly<List<u8>>,
}
  // What's printed and what's waiting are the opening and then true sheets, with nothing between.
  claim @end <= @text.size and @printed + @text[..@end] == @opening + text_of(@company, @sheets)
  claim are_true(@company, @sheets)

pub fn write<E>(
  company: Company,
  up_to: AbsenceSize,
  add: fn([u8]) fails E,
  block_size: Size = default_block_size,
) {
  proved require is_complete(company)

  book = Phrasebook.of(company) catch _ { return write_plainly(company, up_to, add) }
  outline = Outline {
    line_breaks: [0; capacity + 1],
    scenes: book.no_scenes,
    verdict: proof_only(:goes_on(company.usual_cast)),
  }

  var draft = Draft { text: List.filled(window_size, 0), outline }
  var page = Page.new(company, block_size)
  for size in 1..=up_to {
    page.add_sets(edit draft, book, Casting.usual(company), company.performers.all(), size, add)
  }

  page.print_the_rest(add)
}

// The page opens with the usual cast.
fn Page.new(company: Company, block_size: Size) -> Page {
  proved require is_complete(company)
  claim identical(result.company, company)

  // The part of the page that's never reached takes no memory.
  opening = usual_sheet(company)
  size = max(block_size, opening.size) + capacity * max_sheet_size + window_size
  var text = List.filled(size, u8(0))
  text[..opening.size].copy_from(opening.bytes)
  Page {
    text,
    end: opening.size,
    block_size,
    company: proof_only(company),
    opening: proof_only(opening.bytes),
    sheets: proof_only([]),
    printed: proof_only([]),
  }
}

// Adds a sheet for each way that `count` of the candidates could drop out of the casting, in
// dictionary order. This doesn't use `absences.each_absence`, since it takes a whole group of sets
// at once, and a proof can't follow a closure into a recursion.
simd fn Page.add_sets<E>(
  edit self,
  edit draft: Draft,
  book: Phrasebook,
  casting: Casting,
  candidates: Performers,
  count: AbsenceSize,
  add: fn([u8]) fails E,
) {
  proved require identical(casting.company, @company) and book.is_for(@company)
  proved require casting.has_all_present(candidates) and is_below(casting.absent, candidates)
  claim identical(@company, old @company)

  if count == 1 {
    @add_group(edit draft, book, casting, candidates)
    if @end >= @block_size { @print(@end - @end % @block_size, add) }
    return
  }

  var chains = Chains.new()
  for performer in members(candidates) {
    invariant masks.is_within(_rest.remaining, candidates) and casting.can_use(chains)

    later = candidates & masks.after(performer)
    if later.count_ones() < count - 1 { break }
    @add_sets(edit draft, book, casting.dropping(performer, edit chains), later, count - 1, add)
  }
}

inline fn Page.add_group(
  edit self,
  edit draft: Draft,
  book: Phrasebook,
  casting: Casting,
  lasts: Performers,
) {
  proved require identical(casting.company, @company) and book.is_for(@company)
  proved require casting.has_all_present(lasts) and is_below(casting.absent, lasts)
  claim identical(@company, old @company)

  (end, group) = put_group(edit @text, @end, edit draft, book, casting, lasts)
  proof sheets_add_up(@company, @sheets, group)
  @end = end
  @sheets = proof_only(@sheets + group)
}

fn Page.print_the_rest<E>(edit self, add: fn([u8]) fails E) {
  // No sheet is left unprinted, or cut short.
  claim if succeeds { @printed == @opening + text_of(@company, @sheets) }

  @print(@end, add)
}

// Prints the first `size` bytes, and moves the rest up. Nothing else prints from a page.
fn Page.print<E>(edit self, size: Size, add: fn([u8]) fails E) {
  require size <= @end
  claim identical(@company, old @company)
  claim if succeeds { @end == old @end - size }

  block = @text[..size]
  add(block)
  @printed = proof_only(@printed + block)
  @end -= size
  @text.copy_items(size, 0, @end)
}

// This works for names of any length.
fn write_plainly<E>(company: Company, up_to: AbsenceSize, add: fn([u8]) fails E) {
  proved require is_complete(company)

  var text = usual_sheet(company)
  add(text)
  for size in 1..=up_to {
    absences.each_absence(company, size, repaired => {
      text.clear()
      text.add("\n")
      sheets.add_short_sheet(edit text, repaired.company, repaired.absent, repaired.verdict())
      add(text)
    })
  }
}

fn usual_sheet(company: Company) -> Text {
  proved require is_complete(company)

  sheets.full_sheet(company, 0, casting.cover(company, 0))
}

// Writes the sheet for each of `lasts` dropping out of the casting. Like each `put` below, it
// returns where its text ends.
simd fn put_group(
  edit page: [u8],
  start: Size,
  edit draft: Draft,
  book: Phrasebook,
  casting: Casting,
  lasts: Performers,
) -> (Size, ProofOnly<List<Sheet>>) {
  spec company = casting.company
  proved require book.is_for(company) and start <= page.size
  proved require casting.has_all_present(lasts) and is_below(casting.absent, lasts)
  claim has_put(old page, page, start, result.0, text_of(company, result.1))
  claim are_true(company, result.1)

  draft.rewrite(book, casting)
  var end = start, chains = Chains.new(), scratch = copy draft.outline
  spec var done: [Sheet] = []
  for last in members(lasts) {
    invariant masks.is_within(_rest.remaining, lasts) and casting.can_use(chains)

    // What a sheet writes past its own end is overwritten by the next one.
    invariant has_put(old page, page, start, end, text_of(company, done))

    spec before = page
    (size, verdict) = put_sheet(
      edit page[end..][..window_size],
      draft,
      edit scratch,
      book,
      casting,
      last,
      edit chains,
    )
    spec sheet = Sheet { absent: casting.absent | only(last), verdict }
    prove page[..end + size] == before[..end] + sheet.text(company)
    proof sheets_add_up(company, done, [sheet])
    spec done = done + [sheet]
    end += size
  }

  (end, proof_only(done))
}

// Writes the sheet for one more person dropping out. The scratch outline is for a sheet that can't
// be made from the draft.
inline fn put_sheet(
  edit sheet: [u8],
  draft: Draft,
  edit scratch: Outline,
  book: Phrasebook,
  casting: Casting,
  last: Performer,
  edit chains: Chains,
) -> (Size, ProofOnly<Verdict>) {
  spec company = casting.company
  spec absent = casting.absent | only(last)
  proved require book.is_for(company) and draft.is_for(book, casting) and casting.can_use(chains)
  proved require casting.has_present(last) and masks.is_within(casting.absent, masks.first(last))
  claim casting.can_use(chains)

  // What's written is the sheet for these absences and the right verdict.
  claim has_put(
    old sheet,
    sheet,
    0,
    result.0,
    "\n" + wording.short_sheet(company, absent, result.1),
  )
  claim is_best(company, absent, result.1)

  proof the_last_name_ends_the_heading(book, casting, draft, last)
  var at = put_part(edit sheet, 0, draft.text, 0, draft.heading_end)
  at = book.phrases.put_short(edit sheet, at, book.last_performers[last])
  prove sheet[..at] == "\nAbsent: " + company.performers.listed(absent) + "\n"
  if has(casting.idle, last) {
    // Nobody misses someone idle, so the draft's verdict stands.
    proof casting.verdict_is_best(draft.outline.verdict)
    (put_part(edit sheet, at, draft.text, draft.heading_end, draft.end), draft.outline.verdict)
  } else if casting.stand_in(last) is some((role, stand_in)) {
    end = put_amended(edit sheet, at, draft, book, casting, role, stand_in)
    (end, proof_only(:goes_on(recast(casting.cast, role, stand_in))))
  } else {
    repaired = casting.dropping(last, edit chains)
    end = put_verdict(edit sheet, at, edit scratch, book, repaired)
    proof repaired.verdict_is_best(scratch.verdict)
    (end, scratch.verdict)
  }
}

inline fn Draft.rewrite(edit self, book: Phrasebook, casting: Casting) {
  spec names = casting.company.performers
  proved require book.is_for(casting.company)
  claim @is_for(book, casting)

  var at = book.phrases.put_short(edit @text[..], 0, book.absent_label)
  at = put_names(
    edit @text[..],
    at,
    book,
    book.listed_performers,
    proof_only(names),
    casting.absent,
  )
  @heading_end = Offset(at)
  @end = Offset(put_verdict(edit @text[..], at, edit @outline, book, casting))
}

// Writes the draft's verdict, with one line of changes added or replaced.
inline fn put_amended(
  edit sheet: [u8],
  start: Size,
  draft: Draft,
  book: Phrasebook,
  casting: Casting,
  role: Role,
  stand_in: Performer,
) -> Size {
  spec company = casting.company
  proved require book.is_for(company) and draft.is_for(book, casting) and casting.vacant == 0
  proved require has(company.learned[stand_in], role) and stand_in != company.usual_cast[role]
  claim has_put(
    old sheet,
    sheet,
    start,
    result,
    wording.changes(company, recast(casting.cast, role, stand_in)),
  )

  breaks = draft.outline.line_breaks
  lines = casting.changed.count_ones()
  above = (casting.changed & masks.first(role)).count_ones()
  below = (casting.changed & masks.after(role)).count_ones()
  proof {
    book.has_its_parts(company)
    the_draft_has_the_other_lines(book, casting, draft, role)
    one_line_is_amended(casting, role, stand_in)
    book.has_the_count(company, above + 1 + below)
    book.has_the_line(company, role, stand_in)
  }

  var at = book.phrases.put(edit sheet, start, book.goes_on[above + 1 + below])
  at = put_part(edit sheet, at, draft.text, breaks[0], breaks[above])
  at = book.phrases.put_short(edit sheet, at, book.changes[role][stand_in])
  if below > 0 {
    at = put_part(edit sheet, at, draft.text, breaks[lines - below], breaks[lines])
  }

  at = book.phrases.put_short(edit sheet, at, book.rehearse_label)
  scenes = draft.outline.scenes.union(book.appearances[role])
  proof book.selects_one_more(company, draft.outline.scenes, casting.changed, role, scenes)
  put_scenes(
    edit sheet,
    at,
    book,
    scenes,
    proof_only(company),
    proof_only(casting.changed | only(role)),
  )
}

// Writes all of a sheet but its heading, and fills in the outline.
simd fn put_verdict(
  edit sheet: [u8],
  start: Size,
  edit outline: Outline,
  book: Phrasebook,
  casting: Casting,
) -> Size {
  spec company = casting.company
  proved require book.is_for(company)
  claim has_put(old sheet, sheet, start, result, wording.body(company, outline.verdict))
  claim casting.has_verdict(outline.verdict)
  claim if casting.vacant == 0 { outline.is_for(book, casting, start) }

  if casting.vacant == 0 {
    outline.verdict = proof_only(:goes_on(casting.cast))
    return put_changes(edit sheet, start, edit outline, book, casting)
  }

  :canceled(shortage) = casting.verdict() else panic("a vacant role cancels the show")
  outline.verdict = proof_only(:canceled(shortage))
  put_shortage(edit sheet, start, book, shortage, proof_only(company), proof_only(casting.absent))
}

inline fn put_changes(
  edit sheet: [u8],
  start: Size,
  edit outline: Outline,
  book: Phrasebook,
  casting: Casting,
) -> Size {
  spec company = casting.company
  spec cast_lines = wording.cast_lines(company, casting.cast)
  proved require book.is_for(company) and casting.vacant == 0
  claim has_put(old sheet, sheet, start, result, wording.changes(company, casting.cast))
  claim outline.is_for(book, casting, start) and outline.verdict == old outline.verdict

  proof {
    book.has_its_parts(company)
    the_changes_are_counted(casting)
    book.has_the_count(company, casting.changed.count_ones())
  }

  var at = book.phrases.put(edit sheet, start, book.goes_on[casting.changed.count_ones()])
  var scenes = book.no_scenes, lines = 0
  outline.line_breaks[0] = Offset(at)
  spec opening = wording.goes_on(casting.changed.count_ones())
  spec var done: Roles = 0
  proof no_lines_have_one_break(outline.line_breaks, cast_lines)
  for role in members(casting.changed) {
    invariant is_partway(casting.changed, done, _rest.remaining) and lines == done.count_ones()
    invariant has_put(old sheet, sheet, start, at, opening + picked(cast_lines, done))
    invariant outline.line_breaks[0] == start + opening.size
    invariant are_breaks(outline.line_breaks, cast_lines, done)
      and book.selects(company, scenes, done)
    invariant outline.verdict == old outline.verdict

    spec (breaks_before, scenes_before) = (outline.line_breaks, scenes)
    proof {
      picking.one_more(cast_lines, done, role)
      masks.adding_makes_one_more(done, role)
      book.has_the_line(company, role, casting.cast[role])
    }

    at = book.phrases.put_short(edit sheet, at, book.changes[role][casting.cast[role]])
    scenes = scenes.union(book.appearances[role])
    lines += 1
    outline.line_breaks[lines] = Offset(at)
    proof one_more_break(breaks_before, outline.line_breaks, cast_lines, done, role)
    proof book.selects_one_more(company, scenes_before, done, role, scenes)
    spec done = done | only(role)
  }

  proof masks.same_members(done, casting.changed)
  proof masks.empty_has_none(done)
  outline.scenes = scenes
  if lines == 0 { return at }
  at = book.phrases.put_short(edit sheet, at, book.rehearse_label)
  put_scenes(edit sheet, at, book, scenes, proof_only(company), proof_only(casting.changed))
}

simd fn put_shortage(
  edit sheet: [u8],
  start: Size,
  book: Phrasebook,
  shortage: Shortage,
  company: ProofOnly<Company>,
  absent: ProofOnly<Performers>,
) -> Size {
  proved require book.is_for(company) and is_shortage(company, absent, shortage)
  claim has_put(old sheet, sheet, start, result, wording.failure(company, shortage))

  proof {
    book.has_its_parts(company)
    a_shortage_is_counted(company, absent, shortage)
    book.has_the_count(company, shortage.available.count_ones())
    book.has_the_count(company, shortage.roles.count_ones())
  }

  var at = book.phrases.put(edit sheet, start, book.cant_go_on[shortage.available.count_ones()])
  at = book.phrases.put(edit sheet, at, book.role_counts[shortage.roles.count_ones()])
  spec opening = wording.cant_go_on(shortage.available.count_ones())
    + wording.role_count(shortage.roles.count_ones())
  var scenes = book.no_scenes
  spec var done: Roles = 0
  for role in members(shortage.roles) {
    invariant is_partway(shortage.roles, done, _rest.remaining)
      and book.selects(company, scenes, done)
    invariant has_put(old sheet, sheet, start, at, opening + company.roles.separated(done))

    spec scenes_before = scenes
    proof picking.one_more(company.roles.items(), done, role)
    at = book.phrases.put_short(edit sheet, at, book.listed_roles[role])
    scenes = scenes.union(book.appearances[role])
    proof book.selects_one_more(company, scenes_before, done, role, scenes)
    spec done = done | only(role)
  }

  proof masks.same_members(done, shortage.roles)
  at = end_list(edit sheet, at)
  spec with_roles = opening + company.roles.listed(shortage.roles) + "\n"
  prove has_put(old sheet, sheet, start, at, with_roles)
  at = book.phrases.put(edit sheet, at, book.available_label)
  at = put_names(
    edit sheet,
    at,
    book,
    book.listed_performers,
    proof_only(company.performers),
    shortage.available,
  )
  at = if shortage.available == 0 {
    book.phrases.put(edit sheet, at, book.nobody)
  } else {
    end_list(edit sheet, at)
  }

  prove has_put(
    old sheet,
    sheet,
    start,
    at,
    with_roles
      + "  Available: "
      + wording.names_line(company.performers, shortage.available, "nobody"),
  )
  at = book.phrases.put(edit sheet, at, book.at_risk_label)
  put_scenes(edit sheet, at, book, scenes, company, proof_only(shortage.roles))
}

// Writes each of the chosen names, with a separator after it.
inline fn put_names(
  edit sheet: [u8],
  start: Size,
  book: Phrasebook,
  listed: phrasebook.ByName,
  names: ProofOnly<Names>,
  chosen: masks.Mask,
) -> Size {
  proved require phrasebook.are_names(book.phrases, listed, names, ", ")
  proved require masks.is_within(chosen, names.all()) and start <= sheet.size
  claim has_put(old sheet, sheet, start, result, names.separated(chosen))

  var at = start
  spec var done: masks.Mask = 0
  for index in members(chosen) {
    invariant is_partway(chosen, done, _rest.remaining)
    invariant has_put(old sheet, sheet, start, at, names.separated(done))

    proof picking.one_more(names.items(), done, index)
    at = book.phrases.put_short(edit sheet, at, listed[index])
    spec done = done | only(index)
  }

  proof masks.same_members(done, chosen)
  at
}

inline fn put_scenes(
  edit sheet: [u8],
  at: Size,
  book: Phrasebook,
  scenes: Selection,
  company: ProofOnly<Company>,
  roles: ProofOnly<Roles>,
) -> Size {
  proved require book.is_for(company) and book.selects(company, scenes, roles)
  claim has_put(old sheet, sheet, at, result, wording.scenes_line(company, roles))

  end = book.phrases.put_list(edit sheet, at, book.scenes, scenes)
  if end == at {
    book.phrases.put(edit sheet, at, book.none_of_them)
  } else {
    end_list(edit sheet, end)
  }
}

// Replaces a list's last separator with the end of the line.
inline fn end_list(edit sheet: [u8], at: Size) -> Size {
  claim has_put(old sheet, sheet, at - separator.size, result, "\n")

  sheet[at - separator.size] = '\n'
  at - separator.size + 1
}
