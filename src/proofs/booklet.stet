// Why a sheet that's cut from a draft says what it should.
part of booklet

import ../hall

type Breaks = [Offset; capacity + 1]

// The lines for the roles before any cut end at the break for their number.
spec fn are_breaks(breaks: Breaks, lines: [List<u8>], roles: Roles) -> Bool {
  opaque

  every cut: masks.Count { is_a_break(breaks, lines, roles & masks.first(cut)) }
}

spec fn is_a_break(breaks: Breaks, lines: [List<u8>], above: Roles) -> Bool {
  breaks[above.count_ones()] == breaks[0] + picked(lines, above).size
}

// It outlines the casting's changes, as written from `start` on.
spec fn Outline.is_for(self, book: Phrasebook, casting: Casting, start: Int) -> Bool {
  @line_breaks[0] == start + wording.goes_on(casting.changed.count_ones()).size
    and are_breaks(@line_breaks, wording.cast_lines(casting.company, casting.cast), casting.changed)
    and book.selects(casting.company, @scenes, casting.changed)
}

spec fn Draft.is_for(self, book: Phrasebook, casting: Casting) -> Bool {
  opaque

  @heading_end <= @end
    and @text[..@heading_end] == "\nAbsent: " + casting.company.performers.separated(casting.absent)
    and @text[@heading_end..@end] == wording.body(casting.company, @outline.verdict)
    and casting.has_verdict(@outline.verdict)
    and (casting.vacant != 0 or @outline.is_for(book, casting, @heading_end))
}

proof fn sheets_add_up(company: Company, a: [Sheet], b: [Sheet]) {
  claim text_of(company, a + b) == text_of(company, a) + text_of(company, b)
}

proof fn the_last_name_ends_the_heading(
  book: Phrasebook,
  casting: Casting,
  draft: Draft,
  last: Performer,
) {
  spec company = casting.company

  require book.is_for(company), draft.is_for(book, casting)
  require casting.has_present(last), masks.is_within(casting.absent, masks.first(last))

  claim draft.text[..draft.heading_end] + book.phrases.text(book.last_performers[last])
    == "\nAbsent: " + company.performers.listed(casting.absent | only(last)) + "\n"
  claim draft.heading_end <= draft.end and casting.has_verdict(draft.outline.verdict)
  claim draft.text[draft.heading_end..draft.end] == wording.body(company, draft.outline.verdict)

  unfold book.is_for(company)
  unfold book.has_names(company)
  picking.one_more(company.performers.items(), casting.absent, last)
}

proof fn roles_are_counted(company: Company, roles: Roles) {
  require hall.are_roles(company, roles)
  claim roles.count_ones() <= company.roles.count()
}

proof fn the_changes_are_counted(casting: Casting) {
  claim casting.changed == wording.changed_roles(casting.company, casting.cast)
  claim casting.changed.count_ones() <= casting.company.roles.count()

  roles_are_counted(casting.company, casting.changed)
}

proof fn a_shortage_is_counted(company: Company, absent: Performers, shortage: Shortage) {
  require is_shortage(company, absent, shortage)
  claim shortage.roles != 0 and shortage.roles.count_ones() <= company.roles.count()
  claim masks.is_within(shortage.available, company.performers.all())
}

proof fn no_lines_have_one_break(breaks: Breaks, lines: [List<u8>]) {
  claim are_breaks(breaks, lines, 0)
}

proof fn one_more_break(before: Breaks, after: Breaks, lines: [List<u8>], done: Roles, role: Role) {
  spec more = done | only(role)

  require are_breaks(before, lines, done), masks.is_within(done, masks.first(role))
  require every count in 0..done.count_ones() + 1 { after[count] == before[count] }
  require is_a_break(after, lines, more)

  claim are_breaks(after, lines, more)

  unfold are_breaks(before, lines, done)
  prove every cut: masks.Count { is_a_break(after, lines, more & masks.first(cut)) } by {
    if cut > role {
      masks.same_members(more & masks.first(cut), more)
    } else {
      masks.same_members(more & masks.first(cut), done & masks.first(cut))
    }
  }
}

// The draft's lines can be cut in two after those for any number of the first roles.
proof fn cutting_the_draft(book: Phrasebook, casting: Casting, draft: Draft, cut: masks.Count) {
  spec lines = wording.cast_lines(casting.company, casting.cast)
  spec above = casting.changed & masks.first(cut)
  spec below = casting.changed & ~masks.first(cut)
  spec breaks = draft.outline.line_breaks
  spec middle = breaks[above.count_ones()]
  spec end = breaks[casting.changed.count_ones()]

  require draft.is_for(book, casting), casting.vacant == 0

  claim above.count_ones() + below.count_ones() == casting.changed.count_ones()
  claim breaks[0] <= middle <= end
  claim draft.text[breaks[0]..middle] == picked(lines, above)
  claim draft.text[middle..end] == picked(lines, below)

  unfold draft.is_for(book, casting)
  unfold are_breaks(breaks, lines, casting.changed)
  unfold wording.changes(casting.company, casting.cast)
  the_changes_are_counted(casting)
  masks.parts_add_up(casting.changed, above, below)
  picking.in_two_parts(lines, casting.changed, above, cut, below)
  masks.same_members(casting.changed & masks.first(64), casting.changed)
}

proof fn the_draft_has_the_other_lines(
  book: Phrasebook,
  casting: Casting,
  draft: Draft,
  role: Role,
) {
  spec lines = wording.cast_lines(casting.company, casting.cast)
  spec above = casting.changed & masks.first(role)
  spec below = casting.changed & masks.after(role)
  spec breaks = draft.outline.line_breaks
  spec count = casting.changed.count_ones()

  require draft.is_for(book, casting), casting.vacant == 0

  claim breaks[0] <= breaks[above.count_ones()]
  claim draft.text[breaks[0]..breaks[above.count_ones()]] == picked(lines, above)
  claim below.count_ones() <= count and breaks[count - below.count_ones()] <= breaks[count]
  claim draft.text[breaks[count - below.count_ones()]..breaks[count]] == picked(lines, below)
  claim if below.count_ones() == 0 { picked(lines, below) == [] }
  claim book.selects(casting.company, draft.outline.scenes, casting.changed)

  cutting_the_draft(book, casting, draft, role)
  cutting_the_draft(book, casting, draft, Int(role) + 1)
  masks.same_members(below, casting.changed & ~masks.first(Int(role) + 1))
}

proof fn one_line_is_amended(casting: Casting, role: Role, stand_in: Performer) {
  spec company = casting.company
  spec cast = recast(casting.cast, role, stand_in)
  spec lines = wording.cast_lines(company, casting.cast)
  spec above = casting.changed & masks.first(role)
  spec below = casting.changed & masks.after(role)
  spec changed = casting.changed | only(role)
  spec count = above.count_ones() + 1 + below.count_ones()

  require role < company.roles.count(), stand_in != company.usual_cast[role]

  claim count <= company.roles.count()
  claim wording.changes(company, cast)
    == wording.goes_on(count)
      + picked(lines, above)
      + wording.cast_line(company, role, stand_in)
      + picked(lines, below)
      + "  Scenes to rehearse: "
      + wording.scenes_line(company, changed)

  new_lines = wording.cast_lines(company, cast)
  masks.same_members(changed, wording.changed_roles(company, cast))
  masks.adding_makes_one_more(above, role)
  masks.parts_add_up(changed, above | only(role), below)
  roles_are_counted(company, changed)
  picking.in_two_parts(new_lines, changed, above | only(role), Int(role) + 1, below)
  picking.one_more(new_lines, above, role)
  picking.from_like_texts(lines, new_lines, above)
  picking.from_like_texts(lines, new_lines, below)
}
