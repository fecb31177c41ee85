// The pieces of a company's short sheets, each worded once. Put together, they give the same text
// as `sheets.add_short_sheet`.
import ./company { Company }
import ./masks { capacity, members }
import ./names { Names }
import ./phrases { Listing, Phrase, Phrases, Selection, separator }

type ByName = [Phrase; capacity]
type ByCount = [Phrase; capacity + 1]

pub data Phrasebook {
  phrases: Phrases,
  listed_roles: ByName,
  listed_performers: ByName,
  last_performers: ByName,      // for the end of a line
  changes: [ByName; capacity],  // by role, for each performer who knows it
  goes_on: ByCount,             // by the number of changes
  cant_go_on: ByCount,          // by the number of performers
  role_counts: ByCount,
  absent_label: Phrase,
  rehearse_label: Phrase,
  available_label: Phrase,
  at_risk_label: Phrase,
  nobody: Phrase,
  none_of_them: Phrase,
  scenes: Listing,
  no_scenes: Selection,
  appearances: [Selection; capacity],  // by role
}

// Fails if the names are too long for phrases.
pub fn Phrasebook.of(company: Company) -> Phrasebook {
  var phrases = Phrases.new()
  scenes = phrases.add_listing(company.scenes)
  var appearances = [scenes.select(0); capacity]
  for role, chosen in company.appearances { appearances[role] = scenes.select(chosen) }

  Phrasebook {
    listed_roles: add_names(edit phrases, company.roles, separator),
    listed_performers: add_names(edit phrases, company.performers, separator),
    last_performers: add_names(edit phrases, company.performers, "\n"),
    changes: add_changes(edit phrases, company),
    goes_on: add_counts(edit phrases, company, count => {
      changes = if count == 0 { "no changes" } else { count.with_noun("change", "changes") }
      "The show goes on, with {changes}.\n"
    }),
    cant_go_on: add_counts(edit phrases, company, count => {
      "The show can't go on: {count.with_noun("performer", "performers")} for "
    }),
    role_counts: add_counts(edit phrases, company, count => {
      "{count.with_noun("role", "roles")}.\n  Roles: "
    }),
    absent_label: phrases.add("\nAbsent: "),
    rehearse_label: phrases.add("  Scenes to rehearse: "),
    available_label: phrases.add("  Available: "),
    at_risk_label: phrases.add("  Scenes at risk: "),
    nobody: phrases.add("nobody\n"),
    none_of_them: phrases.add("none\n"),
    no_scenes: scenes.select(0),
    appearances,
    scenes,
    phrases,
  }
}

fn add_names(edit phrases: Phrases, names: Names, ending: Str) -> ByName {
  var added = [Phrase(0); capacity]
  for index in members(names.all()) { added[index] = phrases.add("{names.name(index)}{ending}") }
  added
}

fn add_changes(edit phrases: Phrases, company: Company) -> [ByName; capacity] {
  var added = [[Phrase(0); capacity]; capacity]
  for role in members(company.roles.all()) {
    for performer in members(company.knowers[role]) {
      line = "  {company.roles.name(role)}: {company.performers.name(performer)}\n"
      added[role][performer] = phrases.add(line)
    }
  }

  added
}

// No number on a sheet is above the number of roles.
fn add_counts(edit phrases: Phrases, company: Company, wording: fn(Int) -> Text) -> ByCount {
  var added = [Phrase(0); capacity + 1]
  for count in 0..=company.roles.count() { added[count] = phrases.add(wording(count)) }
  added
}
