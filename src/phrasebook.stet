// The pieces of a company's short sheets, each worded once.
import ./company { Company, Performer, Performers, Role, Roles }
import ./masks { capacity, has, is_within, members }
import ./names { Names }
import ./phrases { Listing, Phrase, Phrases, Selection, separator }
import ./wording

part proofs/phrasebook

pub type ByName = [Phrase; capacity]
type ByCount = [Phrase; capacity + 1]

pub data Phrasebook {
  phrases: Phrases,
  listed_roles: ByName,
  listed_performers: ByName,
  last_performers: ByName,      // for the end of a line
  changes: [ByName; capacity],  // by role, for each performer who knows it
  goes_on: ByCount,             // by the number of changes
  cant_go_on: ByCount,          // by the number of performers
  role_counts: ByCount,
  absent_label: Phrase,
  rehearse_label: Phrase,
  available_label: Phrase,
  at_risk_label: Phrase,
  nobody: Phrase,
  none_of_them: Phrase,
  scenes: Listing,
  no_scenes: Selection,
  appearances: [Selection; capacity],  // by role
}

// Each phrase says what the company's sheets should.
pub spec fn Phrasebook.is_for(self, company: Company) -> Bool {
  opaque

  @has_names(company)
    and @has_changes(company)
    and @has_counts(company)
    and @has_labels()
    and @has_scenes(company)
}

pub spec fn Phrasebook.has_names(self, company: Company) -> Bool {
  opaque

  are_names(@phrases, @listed_roles, company.roles, ", ")
    and are_names(@phrases, @listed_performers, company.performers, ", ")
    and are_names(@phrases, @last_performers, company.performers, "\n")
}

pub spec fn Phrasebook.has_changes(self, company: Company) -> Bool {
  opaque

  are_changes(@phrases, @changes, company, company.roles.all())
}

pub spec fn Phrasebook.has_counts(self, company: Company) -> Bool {
  opaque

  every count in 0..company.roles.count() + 1 {
    @phrases.says(@goes_on[count], wording.goes_on(count))
      and @phrases.says(@cant_go_on[count], wording.cant_go_on(count))
      and @phrases.says(@role_counts[count], wording.role_count(count))
  }
}

pub spec fn Phrasebook.has_labels(self) -> Bool {
  @phrases.says(@absent_label, "\nAbsent: ")
    and @phrases.says(@rehearse_label, "  Scenes to rehearse: ")
    and @phrases.says(@available_label, "  Available: ")
    and @phrases.says(@at_risk_label, "  Scenes at risk: ")
    and @phrases.says(@nobody, "nobody\n")
    and @phrases.says(@none_of_them, "none\n")
}

pub spec fn Phrasebook.has_scenes(self, company: Company) -> Bool {
  @phrases.has_listing(@scenes)
    and identical(@scenes.names, company.scenes)
    and @scenes.has_selection(@no_scenes)
    and @no_scenes.names == 0
    and every role in 0..64 {
      @scenes.has_selection(@appearances[role])
        and @appearances[role].names == company.appearances[role]
    }
}

// The selection has the scenes of these roles.
pub spec fn Phrasebook.selects(self, company: Company, scenes: Selection, roles: Roles) -> Bool {
  opaque

  @scenes.has_selection(scenes)
    and scenes.names & company.scenes.all() == wording.scenes_of(company, roles)
}

// Fails if the names are too long for phrases.
pub fn Phrasebook.of(company: Company) -> Phrasebook {
  claim if succeeds { result.is_for(company) }

  var phrases = Phrases.new()
  scenes = phrases.add_listing(company.scenes)
  spec listed = phrases
  var appearances = [scenes.select(0); capacity]
  for role, chosen in company.appearances { appearances[role] = scenes.select(chosen) }

  changes = add_changes(edit phrases, company)
  spec with_changes = phrases
  listed_roles = add_names(edit phrases, company.roles, separator)
  listed_performers = add_names(edit phrases, company.performers, separator)
  last_performers = add_names(edit phrases, company.performers, "\n")
  spec with_names = phrases
  book = Phrasebook {
    listed_roles,
    listed_performers,
    last_performers,
    changes,
    goes_on: add_counts(edit phrases, company, count => {
      number = if count == 0 { "no changes" } else { count.with_noun("change", "changes") }
      "The show goes on, with {number}.\n"
    }),
    cant_go_on: add_counts(edit phrases, company, count => {
      "The show can't go on: {count.with_noun("performer", "performers")} for "
    }),
    role_counts: add_counts(edit phrases, company, count => {
      "{count.with_noun("role", "roles")}.\n  Roles: "
    }),
    absent_label: phrases.add("\nAbsent: "),
    rehearse_label: phrases.add("  Scenes to rehearse: "),
    available_label: phrases.add("  Available: "),
    at_risk_label: phrases.add("  Scenes at risk: "),
    nobody: phrases.add("nobody\n"),
    none_of_them: phrases.add("none\n"),
    no_scenes: scenes.select(0),
    appearances,
    scenes,
    phrases,
  }

  // Adding a phrase leaves the earlier ones alone.
  prove book.phrases.keeps(with_names) and book.phrases.keeps(with_changes)
  proof book.phrases.keeps_the_listing(listed, book.scenes)

  // So the names still read as they did when they were added.
  prove book.has_names(company) by {
    names_are_kept(with_names, book.phrases, listed_roles, company.roles, ", ")
    names_are_kept(with_names, book.phrases, listed_performers, company.performers, ", ")
    names_are_kept(with_names, book.phrases, last_performers, company.performers, "\n")
  }

  // And so does the line for each change.
  prove book.has_changes(company) by {
    changes_are_kept(with_changes, book.phrases, changes, company)
  }

  prove book.has_counts(company)
  book
}

fn add_names(edit phrases: Phrases, names: Names, ending: Str) -> ByName {
  claim phrases.keeps(old phrases)
  claim if succeeds { are_names(phrases, result, names, ending) }

  var added = [Phrase(0); capacity]
  for index in 0..names.count() {
    added[index] = phrases.add("{names.name(u8(index))}{ending}")
  }

  added
}

fn add_changes(edit phrases: Phrases, company: Company) -> [ByName; capacity] {
  claim phrases.keeps(old phrases)
  claim if succeeds { are_changes(phrases, result, company, company.roles.all()) }

  var added = [[Phrase(0); capacity]; capacity]
  for role in members(company.roles.all()) {
    invariant are_changes(phrases, added, company, company.roles.all() & ~_rest.remaining)

    added[role] = add_cast_lines(edit phrases, company, role)
  }

  added
}

fn add_cast_lines(edit phrases: Phrases, company: Company, role: Role) -> ByName {
  claim phrases.keeps(old phrases)
  claim if succeeds {
    are_cast_lines(phrases, result, company, role, company.knowers[role])
  }

  var added = [Phrase(0); capacity]
  for performer in members(company.knowers[role]) {
    invariant are_cast_lines(
      phrases,
      added,
      company,
      role,
      company.knowers[role] & ~_rest.remaining,
    )

    line = "  {company.roles.name(role)}: {company.performers.name(performer)}\n"
    prove line.bytes == wording.cast_line(company, role, performer)
    added[performer] = phrases.add(line)
  }

  added
}

// No number on a sheet is above the number of roles.
fn add_counts(edit phrases: Phrases, company: Company, text: fn(Int) -> Text) -> ByCount {
  claim phrases.keeps(old phrases)
  claim if succeeds {
    every count in 0..company.roles.count() + 1 { phrases.says(result[count], text(count).bytes) }
  }

  var added = [Phrase(0); capacity + 1]
  for count in 0..company.roles.count() + 1 { added[count] = phrases.add(text(count)) }

  added
}

pub spec fn are_names(phrases: Phrases, added: ByName, names: Names, ending: [u8]) -> Bool {
  every index in 0..names.count() { phrases.says(added[index], names.spelling(index) + ending) }
}

spec fn are_changes(
  phrases: Phrases,
  added: [ByName; capacity],
  company: Company,
  roles: Roles,
) -> Bool {
  every role in 0..64 {
    if has(roles, role) {
      are_cast_lines(phrases, added[role], company, role, company.knowers[role])
    }
  }
}

spec fn are_cast_lines(
  phrases: Phrases,
  added: ByName,
  company: Company,
  role: Int,
  people: Performers,
) -> Bool {
  every performer in 0..64 {
    if has(people, performer) {
      phrases.says(added[performer], wording.cast_line(company, role, performer))
    }
  }
}
