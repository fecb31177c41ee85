// Hall's theorem, for the proofs: the show can go on unless some group of roles has too few people.
// So a proof about a shortcut only has to count people, and never has to find a cast.
import ./company { Cast, Company, Performer, Performers, Role, Roles }
import ./masks { has, is_within, lowest, only, without }
import ./verdict { Shortage, can_go_on, can_play, is_cover }

// Everyone present who knows any of the roles.
pub spec fn available(company: Company, absent: Performers, roles: Roles) -> Performers {
  opaque

  claim every performer in 0..64 {
    has(result, performer) == any role in 0..64 {
      has(roles, role) and can_play(company, absent, performer, role)
    }
  }

  masks.set_of(performer => {
    any role in 0..64 {
      has(roles, role) and can_play(company, absent, performer, role)
    }
  })
}

// How many people the roles are short of. It's negative if they have people to spare.
pub spec fn deficit(company: Company, absent: Performers, roles: Roles) -> Int {
  roles.count_ones() - available(company, absent, roles).count_ones()
}

pub spec fn are_roles(company: Company, roles: Roles) -> Bool {
  every role in 0..64 {
    if has(roles, role) { role < company.roles.count() }
  }
}

pub proof fn a_deficit_cancels(company: Company, absent: Performers, roles: Roles) {
  require are_roles(company, roles), deficit(company, absent, roles) > 0
  claim not can_go_on(company, absent)

  shortage = Shortage { roles, available: available(company, absent, roles) }
  prove every cast: Cast { not is_cover(company, absent, cast) } by {
    verdict.a_shortage_rules_out_every_cast(company, absent, shortage, cast)
  }
}

// Returns some roles that have too few people.
pub spec fn culprits(company: Company, absent: Performers) -> Roles {
  opaque

  require not can_go_on(company, absent)
  claim are_roles(company, result) and deficit(company, absent, result) > 0

  (cast, short) = cast_or_culprits(company, absent, company.roles.all())
  prove if short == 0 { is_cover(company, absent, cast) }
  short
}

pub proof fn one_more_absence(
  company: Company,
  absent: Performers,
  person: Performer,
  roles: Roles,
) {
  spec before = available(company, absent, roles)
  claim available(company, absent | only(person), roles) == without(before, person)
  claim deficit(company, absent | only(person), roles)
    == deficit(company, absent, roles) + Int(has(before, person))

  masks.same_members(available(company, absent | only(person), roles), without(before, person))
  if has(before, person) {
    masks.removing_leaves_one_fewer(before, person)
  } else {
    masks.same_members(without(before, person), before)
  }
}

pub proof fn one_more_lesson(
  company: Company,
  absent: Performers,
  pupil: Performer,
  role: Role,
  roles: Roles,
) {
  spec before = available(company, absent, roles)
  spec helps =
    has(roles, role) and verdict.is_present(company, absent, pupil) and not has(before, pupil)
  claim deficit(company.taught(pupil, role), absent, roles)
    == deficit(company, absent, roles) - Int(helps)

  after = available(company.taught(pupil, role), absent, roles)
  if helps {
    masks.same_members(after, before | only(pupil))
  } else {
    masks.same_members(after, before)
  }
}

pub proof fn fewer_absences_do_no_harm(company: Company, fewer: Performers, absent: Performers) {
  require is_within(fewer, absent), can_go_on(company, absent)
  claim can_go_on(company, fewer)
}

spec fn fills(company: Company, absent: Performers, roles: Roles, cast: Cast) -> Bool {
  (every role in 0..64 {
    if has(roles, role) { can_play(company, absent, cast[role], role) }
  })
    and every a in 0..64 {
      every b in 0..64 {
        if has(roles, a) and has(roles, b) and a != b { cast[a] != cast[b] }
      }
    }
}

// Returns a cast for the roles, or else some of them that have too few people. This is Halmos and
// Vaughan's proof. It gives any role to anyone who knows it. If that leaves some other roles short,
// then they need all of their own people, so they and the rest are cast separately.
spec fn cast_or_culprits(company: Company, absent: Performers, roles: Roles) -> (Cast, Roles) {
  opaque

  claim is_within(result.1, roles)
  claim if result.1 == 0 {
    fills(company, absent, roles, result.0)
  } else {
    deficit(company, absent, result.1) > 0
  }

  decreases roles.count_ones()

  if roles == 0 { return (company.usual_cast, 0) }
  role = lowest(roles)
  knowers = available(company, absent, only(role))
  proof masks.empty_has_none(only(role))
  if knowers == 0 { return (company.usual_cast, only(role)) }

  person = lowest(knowers)
  proof masks.removing_leaves_one_fewer(roles, role)
  (rest, tight) = cast_or_culprits(company, absent | only(person), without(roles, role))
  if tight == 0 { return (verdict.recast(rest, role, person), 0) }

  proof masks.a_part_is_no_larger(tight, without(roles, role))
  (inner, short_inside) = cast_or_culprits(company, absent, tight)
  if short_inside != 0 { return (inner, short_inside) }

  needed = available(company, absent, tight)
  proof masks.parts_add_up(roles, tight, roles & ~tight)
  proof masks.empty_has_none(tight)
  (outer, short_outside) = cast_or_culprits(company, absent | needed, roles & ~tight)
  if short_outside == 0 {
    proof merging_fills_both(company, absent, roles, tight, inner, outer)
    return (merged(tight, inner, outer), 0)
  }

  proof one_more_absence(company, absent, person, tight)
  proof deficits_add_up(company, absent, tight, short_outside)
  (outer, tight | short_outside)
}

proof fn deficits_add_up(company: Company, absent: Performers, a: Roles, b: Roles) {
  spec needed = available(company, absent, a)

  require every role in 0..64 { not (has(a, role) and has(b, role)) }

  claim deficit(company, absent, a | b)
    == deficit(company, absent, a) + deficit(company, absent | needed, b)

  masks.parts_add_up(a | b, a, b)
  masks.parts_add_up(
    available(company, absent, a | b),
    needed,
    available(company, absent | needed, b),
  )
}

proof fn merging_fills_both(
  company: Company,
  absent: Performers,
  roles: Roles,
  tight: Roles,
  inner: Cast,
  outer: Cast,
) {
  require fills(company, absent, tight, inner)
  require fills(company, absent | available(company, absent, tight), roles & ~tight, outer)
  claim fills(company, absent, roles, merged(tight, inner, outer))

  prove every role in 0..64 {
    if has(tight, role) { has(available(company, absent, tight), inner[role]) }
  }
}

spec fn merged(inside: Roles, inner: Cast, outer: Cast) -> Cast {
  opaque

  claim every role in 0..64 {
    result[role] == if has(inside, role) { inner[role] } else { outer[role] }
  }

  var cast = outer
  for role in 0..64 {
    invariant every other in 0..64 {
      cast[other] == if other < role and has(inside, other) { inner[other] } else { outer[other] }
    }

    if has(inside, role) { cast[role] = inner[role] }
  }

  cast
}
