// Prints the usual cast, and then a short sheet for every set of absences.
//
// That's hundreds of megabytes for a full company, so the sheets are put together from phrases.
// Sets that differ only in their last person have nearly the same sheet. So the sheet for the
// others is drafted once, and each set copies what it can from that.
import ./absences { AbsenceSize }
import ./casting { Casting, Chains }
import ./company { Company, Performer, Performers, Role }
import ./masks { capacity, has, members }
import ./phrasebook { Phrasebook }
import ./phrases { Selection, put_part, separator, slot_size }
import ./sheets
import ./verdict { is_complete }

// Files take output fastest in large, whole blocks. This one still fits in the processor's cache.
const default_block_size = 256 * 1024

// No sheet has more than three lists of names, and a few other phrases.
const max_sheet_size = (3 * capacity + 16) * slot_size

// A sheet is written in a window that's larger than its parts could add up to, so that they don't
// each need a test for room.
const window_size = 4 * max_sheet_size

type Offset = u16 where it <= max_sheet_size

// What a sheet that goes on is made of: where its lines of changes start and end, and its scenes.
type Outline { line_breaks: [Offset; capacity + 1], scenes: Selection }

// The sheet for all but the last of the absent, whose name belongs at `heading_end`.
type Draft {
  text: List<u8>,
  heading_end: Offset = 0,
  end: Offset = 0,
  outline: Outline,
  scratch: Outline,  // for the other sheets, whose outlines aren't needed
} where text.size == window_size

pub fn write<E>(
  company: Company,
  up_to: AbsenceSize,
  add: fn([u8]) fails E,
  block_size: Size = default_block_size,
) {
  proved require is_complete(company)

  book = Phrasebook.of(company) catch _ { return write_plainly(company, up_to, add) }
  outline = Outline { line_breaks: [0; capacity + 1], scenes: book.no_scenes }
  var draft = Draft { text: List.filled(window_size, 0), outline, scratch: outline }

  // The part of the page that's never reached takes no memory.
  opening = usual_sheet(company)
  page_size = max(block_size, opening.size) + capacity * max_sheet_size + window_size
  var page = List.filled(page_size, u8(0)), at = opening.size
  page[..at].copy_from(opening.bytes)
  for size in 1..=up_to {
    absences.each_group(company, size, (others, lasts) => {
      at = put_group(edit page, at, edit draft, book, others, lasts)
      if at < block_size { return }

      blocks_end = at - at % block_size
      add(page[..blocks_end])
      at -= blocks_end
      page.copy_items(blocks_end, 0, at)
    })
  }

  add(page[..at])
}

// This works for names of any length.
fn write_plainly<E>(company: Company, up_to: AbsenceSize, add: fn([u8]) fails E) {
  proved require is_complete(company)

  var text = usual_sheet(company)
  add(text)
  for size in 1..=up_to {
    absences.each_absence(company, size, repaired => {
      text.clear()
      text.add("\n")
      sheets.add_short_sheet(edit text, repaired.company, repaired.absent, repaired.verdict())
      add(text)
    })
  }
}

fn usual_sheet(company: Company) -> Text {
  proved require is_complete(company)

  sheets.full_sheet(company, 0, casting.cover(company, 0))
}

// Writes the sheet for each of `lasts` dropping out of the casting. Like each `put` below, it
// returns where its text ends.
simd fn put_group(
  edit page: [u8],
  start: Size,
  edit draft: Draft,
  book: Phrasebook,
  casting: Casting,
  lasts: Performers,
) -> Size {
  proved require casting.has_all_present(lasts)

  draft.rewrite(book, casting)
  var end = start, chains = Chains.new()
  for last in members(lasts) {
    invariant casting.has_all_present(_rest.remaining) and casting.can_use(chains)

    edit sheet = page[end..][..window_size]
    var at = put_part(edit sheet, 0, draft.text, 0, draft.heading_end)
    at = book.phrases.put_short(edit sheet, at, book.last_performers[last])
    if has(casting.idle, last) {
      at = put_part(edit sheet, at, draft.text, draft.heading_end, draft.end)
    } else if casting.stand_in(last) is some((role, stand_in)) {
      at = put_amended(edit sheet, at, draft, book, casting, role, stand_in)
    } else {
      repaired = casting.dropping(last, edit chains)
      at = put_verdict(edit sheet, at, edit draft.scratch, book, repaired)
    }

    end += at
  }

  end
}

inline fn Draft.rewrite(edit self, book: Phrasebook, casting: Casting) {
  var at = book.phrases.put_short(edit @text[..], 0, book.absent_label)
  for performer in members(casting.absent) {
    at = book.phrases.put_short(edit @text[..], at, book.listed_performers[performer])
  }

  @heading_end = Offset(at)
  @end = Offset(put_verdict(edit @text[..], at, edit @outline, book, casting))
}

// Writes the draft's verdict, with one line of changes added or replaced.
inline fn put_amended(
  edit sheet: [u8],
  start: Size,
  draft: Draft,
  book: Phrasebook,
  casting: Casting,
  role: Role,
  stand_in: Performer,
) -> Size {
  breaks = draft.outline.line_breaks
  lines = casting.changed.count_ones()
  above = (casting.changed & masks.first(role)).count_ones()
  below = (casting.changed & masks.after(role)).count_ones()

  var at = book.phrases.put(edit sheet, start, book.goes_on[above + 1 + below])
  at = put_part(edit sheet, at, draft.text, breaks[0], breaks[above])
  at = book.phrases.put_short(edit sheet, at, book.changes[role][stand_in])
  if below > 0 {
    at = put_part(edit sheet, at, draft.text, breaks[lines - below], breaks[lines])
  }

  at = book.phrases.put_short(edit sheet, at, book.rehearse_label)
  put_scenes(edit sheet, at, book, draft.outline.scenes.union(book.appearances[role]))
}

// Writes all of a sheet but its heading. If the show goes on, it fills in the outline too.
simd fn put_verdict(
  edit sheet: [u8],
  start: Size,
  edit outline: Outline,
  book: Phrasebook,
  casting: Casting,
) -> Size {
  if casting.vacant != 0 { return put_shortage(edit sheet, start, book, casting) }

  var at = book.phrases.put(edit sheet, start, book.goes_on[casting.changed.count_ones()])
  var scenes = book.no_scenes, lines = 0
  outline.line_breaks[0] = Offset(at)
  for role in members(casting.changed) {
    at = book.phrases.put_short(edit sheet, at, book.changes[role][casting.cast[role]])
    scenes = scenes.union(book.appearances[role])
    lines += 1
    outline.line_breaks[lines] = Offset(at)
  }

  outline.scenes = scenes
  if lines == 0 { return at }
  at = book.phrases.put_short(edit sheet, at, book.rehearse_label)
  put_scenes(edit sheet, at, book, scenes)
}

simd fn put_shortage(edit sheet: [u8], start: Size, book: Phrasebook, casting: Casting) -> Size {
  :canceled(shortage) = casting.verdict() else panic("a vacant role cancels the show")
  var at = book.phrases.put(edit sheet, start, book.cant_go_on[shortage.available.count_ones()])
  at = book.phrases.put(edit sheet, at, book.role_counts[shortage.roles.count_ones()])
  var scenes = book.no_scenes
  for role in members(shortage.roles) {
    at = book.phrases.put_short(edit sheet, at, book.listed_roles[role])
    scenes = scenes.union(book.appearances[role])
  }

  at = end_list(edit sheet, at)
  at = book.phrases.put(edit sheet, at, book.available_label)
  for performer in members(shortage.available) {
    at = book.phrases.put_short(edit sheet, at, book.listed_performers[performer])
  }

  at = if shortage.available == 0 {
    book.phrases.put(edit sheet, at, book.nobody)
  } else {
    end_list(edit sheet, at)
  }

  at = book.phrases.put(edit sheet, at, book.at_risk_label)
  put_scenes(edit sheet, at, book, scenes)
}

inline fn put_scenes(edit sheet: [u8], at: Size, book: Phrasebook, scenes: Selection) -> Size {
  end = book.phrases.put_list(edit sheet, at, book.scenes, scenes)
  if end == at {
    book.phrases.put(edit sheet, at, book.none_of_them)
  } else {
    end_list(edit sheet, end)
  }
}

// Replaces a list's last separator with the end of the line.
inline fn end_list(edit sheet: [u8], at: Size) -> Size {
  sheet[at - separator.size] = '\n'
  at - separator.size + 1
}
