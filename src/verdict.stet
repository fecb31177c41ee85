// The answer for one set of absences, and the check that every answer has to pass.
import ./company { Cast, Company, Performer, Performers, Role, Roles }
import ./masks { capacity, has }

pub type Verdict = goes_on(Cast) | canceled(Shortage)

// A group of roles, and everyone present who knows any of them.
pub data Shortage { roles: Roles, available: Performers }

// Returns the verdict that a search proposes. Only a bug in the search can make it fail the check.
pub inline fn checked(company: Company, absent: Performers, take proposal: Verdict) -> Verdict {
  claim result == old proposal
  claim is_right(company, absent, result)

  passes = match proposal {
    :goes_on(cast) => check_cover(company, absent, cast)
    :canceled(shortage) => check_shortage(company, absent, shortage)
  }

  if not passes { panic("the search proposed a wrong verdict") }
  proposal
}

fn check_cover(company: Company, absent: Performers, cast: Cast) -> Bool {
  claim result == is_cover(company, absent, cast)

  var unused = company.performers.all() & ~absent
  for role in 0..company.roles.count() {
    invariant every performer in 0..64 {
      has(unused, performer)
        == (is_present(company, absent, performer)
          and every earlier in 0..role { cast[earlier] != performer })
    }

    invariant every earlier in 0..role { can_play(company, absent, cast[earlier], earlier) }
    invariant every a in 0..role {
      every b in 0..a { cast[a] != cast[b] }
    }

    performer = cast[role]
    if not has(unused, performer) or not has(company.learned[performer], role) { return false }
    unused = masks.without(unused, performer)
  }

  true
}

fn check_shortage(company: Company, absent: Performers, shortage: Shortage) -> Bool {
  claim result == is_shortage(company, absent, shortage)

  var knowers: Performers = 0
  for performer in 0..capacity {
    invariant every other in 0..64 {
      has(knowers, other) == (other < performer and company.learned[other] & shortage.roles != 0)
    }

    knowers |= u64(company.learned[performer] & shortage.roles != 0) << performer
  }

  shortage.roles & ~company.roles.all() == 0
    and shortage.available == knowers & company.performers.all() & ~absent
    and shortage.available.count_ones() < shortage.roles.count_ones()
}

// The rules, stated for one performer and one role at a time.

pub spec fn is_right(company: Company, absent: Performers, verdict: Verdict) -> Bool {
  match verdict {
    :goes_on(cast) => is_cover(company, absent, cast)
    :canceled(shortage) => is_shortage(company, absent, shortage)
  }
}

pub spec fn is_best(company: Company, absent: Performers, verdict: Verdict) -> Bool {
  opaque

  is_right(company, absent, verdict)
    and (verdict is not :goes_on(cast) or has_fewest_moves(company, absent, cast))
}

// No cast that could perform the show takes fewer roles from their usual performers.
pub spec fn has_fewest_moves(company: Company, absent: Performers, cast: Cast) -> Bool {
  opaque

  every other: Cast {
    if is_cover(company, absent, other) { moves(company, cast) <= moves(company, other) }
  }
}

pub spec fn moves(company: Company, cast: Cast) -> Int {
  moves_among(company, cast, company.roles.count())
}

// How many of the first `count` roles change hands.
pub spec fn moves_among(company: Company, cast: Cast, count: Int) -> Int {
  require 0 <= count <= 64

  if count == 0 { return 0 }
  moves_among(company, cast, count - 1) + Int(cast[count - 1] != company.usual_cast[count - 1])
}

// Some cast could perform the show.
pub spec fn can_go_on(company: Company, absent: Performers) -> Bool {
  opaque

  any cast: Cast { is_cover(company, absent, cast) }
}

// The usual cast can perform the show, and only the company's own people know its own roles.
pub spec fn is_complete(company: Company) -> Bool {
  is_cover(company, 0, company.usual_cast) and has_no_strangers(company)
}

pub spec fn has_no_strangers(company: Company) -> Bool {
  every performer in 0..64 {
    every role in 0..64 {
      if has(company.learned[performer], role) {
        performer < company.performers.count() and role < company.roles.count()
      }
    }
  }
}

// Each role is filled by someone present who knows it, and nobody has two roles.
pub spec fn is_cover(company: Company, absent: Performers, cast: Cast) -> Bool {
  (every role in 0..company.roles.count() { can_play(company, absent, cast[role], role) })
    and every a in 0..company.roles.count() {
      every b in 0..a { cast[a] != cast[b] }
    }
}

// The roles are the show's own, the available performers are exactly those who could play one of
// them, and there are too few.
pub spec fn is_shortage(company: Company, absent: Performers, shortage: Shortage) -> Bool {
  (every role in 0..64 {
    if has(shortage.roles, role) { role < company.roles.count() }
  })
    and (every performer in 0..64 {
      has(shortage.available, performer) == any role in 0..64 {
        has(shortage.roles, role) and can_play(company, absent, performer, role)
      }
    })
    and shortage.available.count_ones() < shortage.roles.count_ones()
}

pub spec fn can_play(company: Company, absent: Performers, performer: Int, role: Int) -> Bool {
  is_present(company, absent, performer) and has(company.learned[performer], role)
}

pub spec fn is_present(company: Company, absent: Performers, performer: Int) -> Bool {
  0 <= performer < company.performers.count() and not has(absent, performer)
}

pub spec fn recast(cast: Cast, role: Role, performer: Performer) -> Cast {
  var next = cast
  next[role] = performer
  next
}

// The harm that must never happen: calling off a show that some cast could have performed.
pub proof fn a_shortage_rules_out_every_cast(
  company: Company,
  absent: Performers,
  shortage: Shortage,
  cast: Cast,
) {
  require is_shortage(company, absent, shortage)
  claim not is_cover(company, absent, cast)

  if is_cover(company, absent, cast) {
    each_role_takes_a_performer(cast, shortage.roles, shortage.available)
  }
}

// The pigeonhole principle, by taking away one role and its performer at a time.
proof fn each_role_takes_a_performer(cast: Cast, roles: Roles, performers: Performers) {
  require every role in 0..64 {
    if has(roles, role) { has(performers, cast[role]) }
  }

  require every a in 0..64 {
    every b in 0..a {
      if has(roles, a) and has(roles, b) { cast[a] != cast[b] }
    }
  }

  claim roles.count_ones() <= performers.count_ones()
  decreases roles.count_ones()

  if roles != 0 {
    role = masks.Index(roles.trailing_zeros())
    masks.removing_leaves_one_fewer(performers, cast[role])
    each_role_takes_a_performer(
      cast,
      masks.without(roles, role),
      masks.without(performers, cast[role]),
    )
  }
}
