// Puts on the performer whose turn it is, if that makes no more roles change hands.
import ./casting
import ./company { Cast, Company, Performer, Performers, Role }
import ./masks { has, is_within, members }
import ./verdict {
  Verdict, can_play, has_fewest_moves, is_complete, is_cover, is_present, is_right, moves,
  moves_among, recast,
}

part proofs/turns

// The cast has the performer in place of someone.
spec fn stands_in(company: Company, cast: Cast, performer: Performer) -> Bool {
  any role in 0..company.roles.count() {
    cast[role] == performer and company.usual_cast[role] != performer
  }
}

// The role changes hands in this cast, and the performer plays it in some cover that moves no more
// people.
spec fn will_do(
  company: Company,
  absent: Performers,
  cast: Cast,
  performer: Performer,
  role: Int,
) -> Bool {
  0 <= role < company.roles.count() and cast[role] != company.usual_cast[role] and any other: Cast {
    is_cover(company, absent, other)
      and other[role] == performer
      and moves(company, other) <= moves(company, cast)
  }
}

// Returns the verdict with the performer in place of someone, or the ordinary one if they can't be.
pub fn cover(company: Company, absent: Performers, performer: Performer) -> Verdict {
  proved require is_complete(company) and is_within(absent, company.performers.all())
  proved require is_present(company, absent, performer)
  claim never panics

  // The harm that must never happen: a turn that spoils the cover, or moves people needlessly.
  claim is_right(company, absent, result)
  claim if result is :goes_on(cast) { has_fewest_moves(company, absent, cast) }

  // They take the first role that will do. If there's none, or no need, nothing changes.
  claim if casting.cover(company, absent) is :goes_on(cast)
      and not stands_in(company, cast, performer)
      and any role in 0..64 { will_do(company, absent, cast, performer, role) } {
    result is :goes_on(turned) and any role in 0..64 {
      will_do(company, absent, cast, performer, role)
        and (every earlier in 0..role { not will_do(company, absent, cast, performer, earlier) })
        and turned[role] == performer
        and company.usual_cast[role] != performer
    }
  } else {
    result == casting.cover(company, absent)
  }

  ordinary = casting.cover(company, absent)
  :goes_on(cast) = ordinary else return ordinary
  if has_turn(company, cast, performer) { return ordinary }

  wanted = company.changed_roles(cast) & company.learned[performer]
  for role in members(wanted) {
    invariant masks.is_tail(_rest.remaining, wanted)
    invariant every done in 0..64 {
      if will_do(company, absent, cast, performer, done) { has(_rest.remaining, done) }
    }

    proof nobody_sits_out_their_own_role(company, absent, cast, performer, role)
    if cast_around(company, absent, cast, performer, role) is some(turned) {
      return verdict.checked(company, absent, :goes_on(turned))
    }
  }

  ordinary
}

// Returns a cover that has the performer in this role and moves no more people than `best`, if
// there is one.
fn cast_around(
  company: Company,
  absent: Performers,
  best: Cast,
  performer: Performer,
  role: Role,
) -> Cast? {
  proved require is_complete(company) and is_within(absent, company.performers.all())
  proved require is_cover(company, absent, best) and has_fewest_moves(company, absent, best)
  proved require can_play(company, absent, performer, role)
    and company.usual_cast[role] != performer
  claim never panics
  claim match result {
    some(cast) => is_cover(company, absent, cast)
      and has_fewest_moves(company, absent, cast)
      and moves(company, cast) == moves(company, best)
      and cast[role] == performer
    none => every other: Cast {
      if is_cover(company, absent, other) and other[role] == performer {
        moves(company, other) > moves(company, best)
      }
    }
  }

  pinned = company.pinning(performer, role)
  proof pinning_keeps_it_complete(company, pinned, performer, role)
  found = casting.cover(pinned, absent)
  proof pinning_loses_no_cover(company, pinned, absent, performer, role, found)
  :goes_on(cast) = found else return none
  proof a_pinned_cover_is_real_or_costly(company, pinned, absent, performer, role, best, cast)

  // This also rules out a cast in which the two have merely traded places, as they have in the
  // pinned company. Undoing that trade would give a cover with two moves fewer.
  if move_count(company, cast) != move_count(company, best) { return none }
  cast
}

fn move_count(company: Company, cast: Cast) -> Int {
  claim result == moves(company, cast)

  changed = company.changed_roles(cast)
  proof each_change_is_a_move(company, cast, changed, company.roles.count())
  changed.count_ones()
}

// Returns what follows the sheet, which is nothing unless the show goes on without their turn.
pub fn footnote(company: Company, verdict: Verdict, performer: Performer) -> Text {
  claim if verdict is :goes_on(cast) and not stands_in(company, cast, performer) {
    result.bytes == "\nNo turn for " + company.performers.spelling(performer) + " tonight.\n"
  } else {
    result == ""
  }

  if verdict is :goes_on(cast) and not has_turn(company, cast, performer) {
    "\nNo turn for {company.performers.name(performer)} tonight.\n"
  } else {
    ""
  }
}

fn has_turn(company: Company, cast: Cast, performer: Performer) -> Bool {
  claim result == stands_in(company, cast, performer)

  changed = company.changed_roles(cast)
  any role in 0..masks.capacity { has(changed, role) and cast[role] == performer }
}
