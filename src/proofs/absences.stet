// Why the sets that `find_canceling` passes over can be left out.
part of absences

spec fn is_extension(
  set: Performers,
  absent: Performers,
  candidates: Performers,
  count: Int,
) -> Bool {
  is_within(absent, set)
    and is_within(set, absent | candidates)
    and set.count_ones() == absent.count_ones() + count
}

spec fn are_apart(a: Performers, b: Performers) -> Bool {
  every person in 0..64 { not (has(a, person) and has(b, person)) }
}

pub proof fn taking_the_first(
  company: Company,
  absent: Performers,
  candidates: Performers,
  count: Int,
) {
  require count != 0
  claim if candidates == 0 {
    canceling(company, absent, candidates, count) == []
  } else {
    first = masks.lowest(candidates)
    later = without(candidates, first)
    canceling(company, absent, candidates, count)
      == canceling(company, absent | only(first), later, count - 1)
        + canceling(company, absent, later, count)
  }
}

proof fn each_extension_is_listed_once(
  company: Company,
  absent: Performers,
  candidates: Performers,
  count: Int,
  set: Performers,
) {
  require are_apart(absent, candidates)
  claim canceling(company, absent, candidates, count).count_of(set)
    == Int(is_extension(set, absent, candidates, count) and not can_go_on(company, set))
  decreases candidates.count_ones()

  unfold canceling(company, absent, candidates, count)
  if is_within(absent, set) { masks.a_part_is_no_larger(absent, set) }
  if count != 0 and candidates == 0 {
    if is_extension(set, absent, candidates, count) { masks.same_members(set, absent) }
  } else if count != 0 {
    first = masks.lowest(candidates)
    later = without(candidates, first)
    masks.removing_leaves_one_fewer(candidates, first)
    masks.adding_makes_one_more(absent, first)
    each_extension_is_listed_once(company, absent | only(first), later, count - 1, set)
    each_extension_is_listed_once(company, absent, later, count, set)
    prove is_extension(set, absent | only(first), later, count - 1)
      == (has(set, first) and is_extension(set, absent, candidates, count))
    prove is_extension(set, absent, later, count)
      == (not has(set, first) and is_extension(set, absent, candidates, count))
  }
}

proof fn too_few_make_no_set(
  company: Company,
  absent: Performers,
  candidates: Performers,
  count: Int,
) {
  claim if candidates.count_ones() < count { canceling(company, absent, candidates, count) == [] }
  decreases candidates.count_ones()

  if candidates != 0 {
    first = masks.lowest(candidates)
    masks.removing_leaves_one_fewer(candidates, first)
    too_few_make_no_set(company, absent | only(first), without(candidates, first), count - 1)
    too_few_make_no_set(company, absent, without(candidates, first), count)
  }
}

// Every set that adds one of the candidates and cancels the show adds one of the lasts.
spec fn has_every_last(
  company: Company,
  absent: Performers,
  candidates: Performers,
  lasts: Performers,
) -> Bool {
  every last: Performer {
    if has(candidates, last) and not has(lasts, last) { can_go_on(company, absent | only(last)) }
  }
}

proof fn narrowing_the_lasts(
  company: Company,
  absent: Performers,
  candidates: Performers,
  lasts: Performers,
) {
  require is_within(lasts, candidates), has_every_last(company, absent, candidates, lasts)
  claim canceling(company, absent, candidates, 1) == canceling(company, absent, lasts, 1)
  decreases candidates.count_ones()

  if candidates != 0 {
    first = masks.lowest(candidates)
    narrowing_the_lasts(company, absent, without(candidates, first), without(lasts, first))
    taking_the_first_last(company, absent, candidates)
    if has(lasts, first) {
      taking_the_first_last(company, absent, lasts)
    } else {
      masks.same_members(without(lasts, first), lasts)
    }
  }
}

pub proof fn taking_the_first_last(company: Company, absent: Performers, lasts: Performers) {
  claim if lasts == 0 {
    canceling(company, absent, lasts, 1) == []
  } else {
    set = absent | only(masks.lowest(lasts))
    rest = canceling(company, absent, without(lasts, masks.lowest(lasts)), 1)
    canceling(company, absent, lasts, 1)
      == if can_go_on(company, set) { rest } else { [set] + rest }
  }
}

proof fn only_lasts_cancel(casting: Casting, candidates: Performers, lasts: Performers) {
  require is_within(lasts, candidates)
  require every last in 0..64 {
    if has(candidates, last) and not has(lasts, last) {
      casting.vacant == 0 and casting.can_spare(last)
    }
  }

  claim canceling(casting.company, casting.absent, candidates, 1)
    == canceling(casting.company, casting.absent, lasts, 1)
  claim if lasts == 0 { canceling(casting.company, casting.absent, lasts, 1) == [] }

  prove every last: Performer {
    if has(candidates, last) and not has(lasts, last) {
      can_go_on(casting.company, casting.absent | only(last))
    }
  } by {
    casting.one_more_goes_on_if_spare(last)
  }

  narrowing_the_lasts(casting.company, casting.absent, candidates, lasts)
}

proof fn only_suspects_cancel(casting: Casting, candidates: Performers, suspects: Performers) {
  spec company = casting.company

  require is_within(suspects, candidates), casting.has_all_present(candidates)
  require casting.has_every_canceling_pair(suspects | ~candidates)

  claim canceling(company, casting.absent, candidates, 2)
    == canceling(company, casting.absent, suspects, 2)

  decreases candidates.count_ones()

  if candidates != 0 {
    first = masks.lowest(candidates)
    later = without(candidates, first)
    absent = casting.absent | only(first)
    masks.removing_leaves_one_fewer(candidates, first)
    only_suspects_cancel(casting, later, without(suspects, first))
    if has(suspects, first) {
      prove masks.lowest(suspects) == first
      narrowing_the_lasts(company, absent, later, without(suspects, first))
    } else {
      masks.same_members(without(suspects, first), suspects)
      narrowing_the_lasts(company, absent, later, 0)
    }
  }
}

pub proof fn each_last_makes_a_set(casting: Casting, lasts: Performers) {
  require casting.is_canceled_by(lasts)
  claim canceling(casting.company, casting.absent, lasts, 1).size == lasts.count_ones()
  decreases lasts.count_ones()

  if lasts != 0 {
    last = masks.lowest(lasts)
    casting.one_more_goes_on_if_spare(last)
    masks.removing_leaves_one_fewer(lasts, last)
    each_last_makes_a_set(casting, without(lasts, last))
  }
}
