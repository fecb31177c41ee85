// Why `is_dangerous` needn't look at the smaller sets.
part of risks

// If a smaller part cancels the show, so does the set with just one person back.
proof fn one_return_is_enough_to_try(company: Company, set: Performers) {
  require not can_go_on(company, set)
  claim is_a_danger(company, set) == every back: Performer {
    if has(set, back) { can_go_on(company, without(set, back)) }
  }

  if every back: Performer {
    if has(set, back) { can_go_on(company, without(set, back)) }
  } {
    prove every part: Performers {
      if is_within(part, set) and part != set { can_go_on(company, part) }
    } by {
      back = masks.lowest(part ^ set)
      hall.fewer_absences_do_no_harm(company, part, without(set, back))
    }
  }
}

proof fn a_danger_needs_everyone(casting: Casting, shortage: Shortage) {
  spec company = casting.company
  spec knowers = company.knowers_of(shortage.roles)

  require casting.vacant.count_ones() == 1, casting.has_shortage(shortage)

  claim is_a_danger(company, casting.absent) == (casting.absent & ~knowers == 0)

  hall.a_deficit_cancels(company, casting.absent, shortage.roles)
  one_return_is_enough_to_try(company, casting.absent)
  if casting.absent & ~knowers == 0 {
    prove every back: Performer {
      if has(casting.absent, back) { can_go_on(company, without(casting.absent, back)) }
    } by {
      a_knower_saves_the_show(casting, shortage, back)
    }
  }
}

proof fn a_knower_saves_the_show(casting: Casting, shortage: Shortage, back: Performer) {
  spec company = casting.company
  spec fewer = without(casting.absent, back)

  require casting.vacant.count_ones() == 1,
    casting.has_shortage(shortage),
    has(casting.absent, back)

  claim can_go_on(company, fewer) == has(company.knowers_of(shortage.roles), back)

  masks.same_members(fewer | only(back), casting.absent)
  prove has(hall.available(company, fewer, shortage.roles), back)
    == has(company.knowers_of(shortage.roles), back)
  if not has(hall.available(company, fewer, shortage.roles), back) {
    hall.one_more_absence(company, fewer, back, shortage.roles)
    hall.a_deficit_cancels(company, fewer, shortage.roles)
  } else if not can_go_on(company, fewer) {
    roles = hall.culprits(company, fewer)
    hall.one_more_absence(company, fewer, back, roles)
    casting.has_no_worse_roles(roles)
    prove casting.is_at_its_worst(roles)
    prove has(hall.available(company, fewer, roles), back)
  }
}

// The show is canceled even before the last person drops out.
proof fn none_is_a_danger(casting: Casting, lasts: Performers) {
  spec sets = canceling(casting.company, casting.absent, lasts, 1)

  require casting.vacant != 0, casting.has_all_present(lasts)

  claim every set in sets { not is_a_danger(casting.company, set) }

  decreases lasts.count_ones()

  if lasts != 0 {
    last = masks.lowest(lasts)
    casting.goes_on_if_full()
    prove is_within(casting.absent, casting.absent | only(last))
      and casting.absent != casting.absent | only(last)
    none_is_a_danger(casting, without(lasts, last))
  }
}

// Returns a dangerous part of a set that cancels the show.
spec fn danger_in(company: Company, set: Performers) -> Performers {
  opaque

  require is_complete(company), not can_go_on(company, set)
  claim is_within(result, set) and is_a_danger(company, result) and result.count_ones() >= 1
  decreases set.count_ones()

  needless = masks.set_of(
    back => 0 <= back < 64
      and has(set, back)
      and not can_go_on(company, without(set, Performer(back)))
  )
  if needless == 0 {
    prove every back: Performer { not has(needless, back) }
    proof one_return_is_enough_to_try(company, set)
    prove can_go_on(company, 0)
    proof masks.empty_has_none(set)
    return set
  }

  proof masks.removing_leaves_one_fewer(set, masks.lowest(needless))
  danger_in(company, without(set, masks.lowest(needless)))
}
