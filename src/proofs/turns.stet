// Why searching the pinned company finds a turn just when there is one.
part of turns

// The role that the performer leaves for this one, or this one if they have no usual role.
spec fn role_left(company: Company, performer: Performer, role: Role) -> Role {
  opaque

  require is_complete(company) and role < company.roles.count()
  claim result < company.roles.count()
    and (result == role or company.usual_cast[result] == performer)
  claim every part in 0..company.roles.count() {
    if company.usual_cast[part] == performer { part == result }
  }

  Role(company.usual_cast[..company.roles.count()].find(performer) else role)
}

spec fn moved(company: Company, cast: Cast, role: Int) -> Int {
  require 0 <= role < 64

  Int(cast[role] != company.usual_cast[role])
}

// Two counts of moves differ only by the roles where they disagree, which are at most x and y.
proof fn moves_differ_at(
  a: Company,
  cast_a: Cast,
  b: Company,
  cast_b: Cast,
  x: Role,
  y: Role,
  count: Int,
) {
  require 0 <= count <= 64
  require every role in 0..count {
    role == x or role == y or moved(a, cast_a, role) == moved(b, cast_b, role)
  }

  claim moves_among(a, cast_a, count) - moves_among(b, cast_b, count)
    == (if x < count { moved(a, cast_a, x) - moved(b, cast_b, x) } else { 0 })
      + if y < count and y != x { moved(a, cast_a, y) - moved(b, cast_b, y) } else { 0 }

  if count > 0 { moves_differ_at(a, cast_a, b, cast_b, x, y, count - 1) }
}

proof fn each_change_is_a_move(company: Company, cast: Cast, changed: masks.Mask, count: Int) {
  require 0 <= count <= 64
  require every role in 0..64 {
    has(changed, role) == (role < count and cast[role] != company.usual_cast[role])
  }

  claim changed.count_ones() == moves_among(company, cast, count)

  if count > 0 {
    each_change_is_a_move(company, cast, masks.without(changed, Role(count - 1)), count - 1)
  }
}

proof fn none_moves_fewer(company: Company, absent: Performers, best: Cast, other: Cast) {
  require has_fewest_moves(company, absent, best) and is_cover(company, absent, other)
  claim moves(company, best) <= moves(company, other)
}

// Nobody is idle while another plays their usual role, since giving it back would save a move.
proof fn nobody_sits_out_their_own_role(
  company: Company,
  absent: Performers,
  cast: Cast,
  performer: Performer,
  role: Role,
) {
  require is_complete(company) and can_play(company, absent, performer, role)
  require is_cover(company, absent, cast) and has_fewest_moves(company, absent, cast)
  require cast[role] != company.usual_cast[role] and not stands_in(company, cast, performer)
  claim company.usual_cast[role] != performer

  if company.usual_cast[role] == performer {
    restored = recast(cast, role, performer)
    prove every part in 0..company.roles.count() { cast[part] != performer }
    none_moves_fewer(company, absent, cast, restored)  // Yet no cover has fewer moves.
    moves_differ_at(company, cast, company, restored, role, role, company.roles.count())
  }
}

proof fn pinning_keeps_it_complete(
  company: Company,
  pinned: Company,
  performer: Performer,
  role: Role,
) {
  require is_complete(company) and has(company.learned[performer], role)
  require pinned.is_pinned_from(company, performer, role)
  claim is_complete(pinned)
}

// Every real cover with the performer in the role is a cover of the pinned company, where that role
// no longer counts as a move.
proof fn pinning_loses_no_cover(
  company: Company,
  pinned: Company,
  absent: Performers,
  performer: Performer,
  role: Role,
  found: Verdict,
) {
  require is_complete(company) and has(company.learned[performer], role)
  require pinned.is_pinned_from(company, performer, role) and company.usual_cast[role] != performer
  require is_right(pinned, absent, found)
  require if found is :goes_on(cast) { has_fewest_moves(pinned, absent, cast) }
  claim every other: Cast {
    if is_cover(company, absent, other) and other[role] == performer {
      found is :goes_on(cast) and moves(pinned, cast) < moves(company, other)
    }
  } by {
    prove is_cover(pinned, absent, other)
    left = role_left(company, performer, role)
    moves_differ_at(company, other, pinned, other, role, left, company.roles.count())
    match found {
      :goes_on(cast) => none_moves_fewer(pinned, absent, cast, other)
      :canceled(shortage) =>
        verdict.a_shortage_rules_out_every_cast(pinned, absent, shortage, other)
    }
  }
}

// A cover of the pinned company is a real one, unless it leaves the two in each other's places.
// Then trading back is a real cover, with the moves that the pinned company counts.
proof fn a_pinned_cover_is_real_or_costly(
  company: Company,
  pinned: Company,
  absent: Performers,
  performer: Performer,
  role: Role,
  best: Cast,
  cast: Cast,
) {
  require is_complete(company) and has(company.learned[performer], role)
  require pinned.is_pinned_from(company, performer, role) and company.usual_cast[role] != performer
  require has_fewest_moves(company, absent, best) and is_cover(pinned, absent, cast)
  claim cast[role] == performer
  claim moves(company, best) <= moves(company, cast)
    and moves(company, best) <= moves(pinned, cast) + 1
  claim (moves(company, cast) == moves(company, best))
    == (moves(pinned, cast) < moves(company, best))
  claim if moves(company, cast) == moves(company, best) { is_cover(company, absent, cast) }

  count = company.roles.count()
  left = role_left(company, performer, role)
  replaced = company.usual_cast[role]
  moves_differ_at(company, cast, pinned, cast, role, left, count)
  if cast[left] == replaced {
    restored = recast(recast(cast, role, replaced), left, performer)
    none_moves_fewer(company, absent, best, restored)
    moves_differ_at(company, cast, company, restored, role, left, count)
  } else {
    none_moves_fewer(company, absent, best, cast)
  }
}
