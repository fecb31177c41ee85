// Why one pass over the absences scores every lesson, and why the first lesson is the best.
part of lessons

// Counting.

spec fn has_counted(by_role: ByRole, company: Company, sets: [Performers]) -> Bool {
  opaque

  every role: Role {
    every pupil: Performer {
      by_role[role].of(pupil) == saved_of(company, sets, role, pupil)
    }
  }
}

spec fn is_credited(before: ByRole, after: ByRole, roles: Roles, pupils: Performers) -> Bool {
  every role: Role {
    every pupil: Performer {
      after[role].of(pupil) == before[role].of(pupil) + Int(has(roles, role) and has(pupils, pupil))
    }
  }
}

// The lessons that save the set are those that teach one of the roles to one of the pupils.
spec fn is_saved_by(company: Company, set: Performers, roles: Roles, pupils: Performers) -> Bool {
  opaque

  every role: Role {
    every pupil: Performer {
      can_go_on(company.taught(pupil, role), set) == (has(roles, role) and has(pupils, pupil))
    }
  }
}

spec fn group(casting: Casting, lasts: Performers) -> [Performers] {
  canceling(casting.company, casting.absent, lasts, 1)
}

proof fn taking_one_from_a_group(casting: Casting, lasts: Performers) {
  require casting.is_canceled_by(lasts)
  claim group(casting, lasts)
    == if lasts == 0 {
      []
    } else {
      [casting.absent | only(masks.lowest(lasts))]
        + group(casting, without(lasts, masks.lowest(lasts)))
    }

  if lasts != 0 { casting.one_more_goes_on_if_spare(masks.lowest(lasts)) }
}

proof fn counting_one_more(
  before: ByRole,
  after: ByRole,
  company: Company,
  done: [Performers],
  set: Performers,
  roles: Roles,
  pupils: Performers,
) {
  require has_counted(before, company, done), is_credited(before, after, roles, pupils)
  require is_saved_by(company, set, roles, pupils)
  claim has_counted(after, company, done + [set])
}

proof fn savings_add_up(
  company: Company,
  a: [Performers],
  b: [Performers],
  role: Role,
  pupil: Performer,
) {
  claim saved_of(company, a + b, role, pupil)
    == saved_of(company, a, role, pupil) + saved_of(company, b, role, pupil)
}

proof fn the_same_pupils_save_it(
  casting: Casting,
  last: Performer,
  next: Casting,
  short: Roles,
  spare: Performers,
) {
  require identical(next.company, casting.company), next.absent == casting.absent | only(last)
  require casting.vacant == 0, casting.has_present(last), not casting.can_spare(last)
  require next.vacant.count_ones() == 1, next.has_short_roles(short), casting.has_spare(spare)
  claim is_saved_by(casting.company, next.absent, short, spare)

  prove every role: Role {
    every pupil: Performer {
      can_go_on(casting.company.taught(pupil, role), next.absent)
        == (has(short, role) and has(spare, pupil))
    }
  } by {
    casting.keeps_its_spare(last, next, pupil)
    next.is_saved_by_a_spare_pupil(short, role, pupil)
  }
}

proof fn the_same_roles_save_it(
  casting: Casting,
  last: Performer,
  next: Casting,
  short: Roles,
  spare: Performers,
) {
  require identical(next.company, casting.company), next.absent == casting.absent | only(last)
  require casting.vacant.count_ones() == 1, casting.can_spare(last)
  require casting.has_short_roles(short), next.has_spare(spare)
  claim is_saved_by(casting.company, next.absent, short, spare)

  casting.keeps_its_short_roles(last, next, short)
  prove every role: Role {
    every pupil: Performer {
      can_go_on(casting.company.taught(pupil, role), next.absent)
        == (has(short, role) and has(spare, pupil))
    }
  } by {
    next.is_saved_by_a_spare_pupil(short, role, pupil)
  }
}

// Each of the lasts would leave two roles vacant by dropping out, or else there's nobody to teach.
spec fn are_hopeless(casting: Casting, lasts: Performers) -> Bool {
  casting.has_spare(0) or every last in 0..64 {
    if has(lasts, last) {
      casting.vacant.count_ones() + Int(not casting.can_spare(last)) > 1
    }
  }
}

proof fn the_hopeless_add_nothing(
  casting: Casting,
  lasts: Performers,
  kept: Performers,
  role: Role,
  pupil: Performer,
) {
  spec company = casting.company

  require casting.is_canceled_by(lasts),
    is_within(kept, lasts),
    are_hopeless(casting, lasts & ~kept)

  claim saved_of(company, group(casting, lasts), role, pupil)
    == saved_of(company, group(casting, kept), role, pupil)

  decreases lasts.count_ones()

  if lasts != 0 {
    last = masks.lowest(lasts)
    set = casting.absent | only(last)
    the_hopeless_add_nothing(casting, without(lasts, last), without(kept, last), role, pupil)
    taking_one_from_a_group(casting, lasts)
    if has(kept, last) {
      taking_one_from_a_group(casting, kept)
      savings_add_up(company, [set], group(casting, without(kept, last)), role, pupil)
    } else {
      masks.same_members(without(kept, last), kept)
      casting.is_beyond_saving(last, role, pupil)
    }
  }
}

proof fn skipping_the_hopeless(
  by_role: ByRole,
  counted: [Performers],
  casting: Casting,
  lasts: Performers,
  kept: Performers,
) {
  spec company = casting.company

  require casting.is_canceled_by(lasts),
    is_within(kept, lasts),
    are_hopeless(casting, lasts & ~kept)
  require has_counted(by_role, company, counted + group(casting, kept))

  claim has_counted(by_role, company, counted + group(casting, lasts))

  prove every role: Role {
    every pupil: Performer {
      by_role[role].of(pupil) == saved_of(company, counted + group(casting, lasts), role, pupil)
    }
  } by {
    the_hopeless_add_nothing(casting, lasts, kept, role, pupil)
  }
}

proof fn skipping_them_all(
  by_role: ByRole,
  counted: [Performers],
  casting: Casting,
  lasts: Performers,
) {
  require casting.is_canceled_by(lasts), are_hopeless(casting, lasts)
  require has_counted(by_role, casting.company, counted)
  claim has_counted(by_role, casting.company, counted + group(casting, lasts))

  skipping_the_hopeless(by_role, counted, casting, lasts, 0)
}

// Choosing.

// The leaders save what the contest says, and no eligible lesson of the role does better. A role
// with no eligible lesson has no leaders, and saves nothing.
spec fn Contest.is_fair(self, company: Company, among: Performers, role: Role) -> Bool {
  opaque

  (@leaders != 0 or is_without_pupils(company, among, role, @saves))
    and no_pupil_beats(company, among, role, @saves)
    and every pupil: Performer {
      has(@leaders, pupil)
        == (is_eligible(company, among, role, pupil)
          and ties(company, role, pupil, @saves, @saves.size))
    }
}

spec fn is_without_pupils(company: Company, among: Performers, role: Role, saves: [Int]) -> Bool {
  (every pupil: Performer { not is_eligible(company, among, role, pupil) })
    and every count in saves { count == 0 }
}

spec fn are_fair(company: Company, among: Performers, contests: [Contest], up_to: Int) -> Bool {
  contests.size == company.roles.count() and every role in 0..contests.size {
    contests[role].is_fair(company, among, Role(role)) and contests[role].saves.size == up_to
  }
}

proof fn narrowing_is_fair(
  scores: Scores,
  among: Performers,
  role: Role,
  before: Contest,
  after: Contest,
  most: Int,
) {
  spec company = scores.company
  spec counts = scores.by_role[role]
  spec size = before.saves.size + 1

  require before.is_fair(company, among, role), scores.sets == canceling_sets(company, size)
  require after.saves == before.saves + [most],
    if before.leaders == 0 { most == 0 } else { after.leaders != 0 }
  require every pupil in 0..64 {
    has(after.leaders, pupil) == (has(before.leaders, pupil) and counts.of(pupil) == most)
      and (not has(before.leaders, pupil) or counts.of(pupil) <= most)
  }

  claim after.is_fair(company, among, role)

  unfold before.is_fair(company, among, role)

  prove every pupil: Performer {
    has(after.leaders, pupil)
        == (is_eligible(company, among, role, pupil)
          and ties(company, role, pupil, after.saves, size))
      and (not is_eligible(company, among, role, pupil)
        or not beats(company, role, pupil, after.saves))
  }
}

proof fn a_contest_shows_the_worth(
  company: Company,
  among: Performers,
  role: Role,
  contest: Contest,
) {
  require contest.is_fair(company, among, role)
  claim is_worth_teaching(company, among, contest.saves.size, role)
    == any count in contest.saves { count > 0 }
  claim if any count in contest.saves { count > 0 } { contest.leaders != 0 }
  claim no_pupil_beats(company, among, role, contest.saves)
  claim every pupil: Performer {
    if has(contest.leaders, pupil) {
      is_eligible(company, among, role, pupil)
        and ties(company, role, pupil, contest.saves, contest.saves.size)
    }
  }

  if every count in contest.saves { count <= 0 } {
    prove every pupil: Performer {
      if is_eligible(company, among, role, pupil) {
        ties(company, role, pupil, contest.saves, contest.saves.size)
      }
    }
  }
}

// These are the lessons for the first `count` roles.
spec fn are_winners(
  company: Company,
  among: Performers,
  up_to: Int,
  lessons: [Lesson],
  count: Int,
) -> Bool {
  (every lesson in lessons {
    lesson.is_a_winner(company, among, up_to) and lesson.role < count
  })
    and every role in 0..min(count, 64) {
      is_worth_teaching(company, among, up_to, Role(role))
        == any lesson in lessons { lesson.role == role }
    }
}

spec fn Lesson.is_a_winner(self, company: Company, among: Performers, up_to: Int) -> Bool {
  @is_true(company, among, up_to)
    and no_pupil_beats(company, among, @role, @saves)
    and any count in @saves { count > 0 }
}

proof fn the_first_is_unbeaten(company: Company, among: Performers, up_to: Int, lessons: [Lesson]) {
  require are_winners(company, among, up_to, lessons, company.roles.count())
  require every lesson in lessons { not lessons[0].saves < lesson.saves }
  claim every role in 0..company.roles.count() {
    every pupil: Performer {
      if lessons.size > 0 and is_eligible(company, among, Role(role), pupil) {
        not beats(company, Role(role), pupil, lessons[0].saves)
      }
    }
  } by {
    if lessons.first_where(lesson => lesson.role == role) is some(own) {
      beating_the_better(company, Role(role), pupil, lessons[0].saves, own.saves)
    }
  }
}

proof fn beating_the_better(
  company: Company,
  role: Role,
  pupil: Performer,
  better: [Int],
  worse: [Int],
) {
  require better.size == worse.size, not better < worse
  claim if beats(company, role, pupil, better) { beats(company, role, pupil, worse) }
}
