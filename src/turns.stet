// Puts on the performer whose turn it is, if that makes no more roles change hands.
import ./casting
import ./company { Cast, Company, Performer, Performers }
import ./masks { members }
import ./verdict { Verdict }

// Returns the verdict with the performer in place of someone, or the ordinary one if they can't be.
pub fn cover(company: Company, absent: Performers, performer: Performer) -> Verdict {
  ordinary = casting.cover(company, absent)
  :goes_on(cast) = ordinary else return ordinary
  if has_turn(company, cast, performer) { return ordinary }

  changed = company.changed_roles(cast)
  for role in members(changed & company.learned[performer]) {
    :goes_on(pinned) = casting.cover(company.pinning(performer, role), absent) else continue

    // This also rules out a cast in which the two have merely traded places, as they have in the
    // pinned company. Undoing that trade would give a cover with two moves fewer.
    if company.changed_roles(pinned).count_ones() == changed.count_ones() {
      return verdict.checked(company, absent, :goes_on(pinned))
    }
  }

  ordinary
}

// Returns what follows the sheet, which is nothing unless the show goes on without their turn.
pub fn footnote(company: Company, verdict: Verdict, performer: Performer) -> Text {
  if verdict is :goes_on(cast) and not has_turn(company, cast, performer) {
    "\nNo turn for {company.performers.name(performer)} tonight.\n"
  } else {
    ""
  }
}

// Does the cast have the performer in place of someone?
fn has_turn(company: Company, cast: Cast, performer: Performer) -> Bool {
  members(company.changed_roles(cast)).any(role => cast[role] == performer)
}
