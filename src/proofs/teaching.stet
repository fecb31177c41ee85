// Which lessons would save a show, going by its casting.
part of casting

// A lesson saves the show exactly when one role is vacant, the lesson's role is among those that
// are short, and the pupil can be spared.
pub proof fn Casting.is_saved_by_a_spare_pupil(self, short: Roles, role: Role, pupil: Performer) {
  spec taught = @company.taught(pupil, role)

  require @vacant.count_ones() == 1, @has_short_roles(short)

  claim can_go_on(taught, @absent) == (has(short, role) and @can_spare(pupil))

  if not has(short, role) {
    hall.one_more_lesson(@company, @absent, pupil, role, short)
    hall.a_deficit_cancels(taught, @absent, short)
  } else if not @can_spare(pupil) {
    the_stuck_roles_are_the_worst(self)
    hall.one_more_lesson(@company, @absent, pupil, role, @stuck_roles())
    hall.a_deficit_cancels(taught, @absent, @stuck_roles())
  } else if not can_go_on(taught, @absent) {
    roles = hall.culprits(taught, @absent)
    hall.one_more_lesson(@company, @absent, pupil, role, roles)
    the_worst_roles_spare_nobody(self, roles)
    prove @is_at_its_worst(roles)
  }
}

// After one more absence, a lesson still needs a single vacancy, and a pupil who was spare before.
pub proof fn Casting.is_beyond_saving(self, last: Performer, role: Role, pupil: Performer) {
  require @has_present(last), @vacant != 0 or not @can_spare(last)
  require not @can_spare(pupil) or @vacant.count_ones() + Int(not @can_spare(last)) > 1
  claim not can_go_on(@company.taught(pupil, role), @absent | only(last))

  masks.empty_has_none(@vacant)
  the_stuck_roles_are_the_worst(self)
  hall.one_more_absence(@company, @absent, last, @stuck_roles())
  hall.one_more_lesson(@company, @absent | only(last), pupil, role, @stuck_roles())
  hall.a_deficit_cancels(@company.taught(pupil, role), @absent | only(last), @stuck_roles())
}

// When someone who can't be spared drops out, the same people can be spared as before.
pub proof fn Casting.keeps_its_spare(self, last: Performer, next: Casting, other: Performer) {
  require identical(next.company, @company), next.absent == @absent | only(last)
  require @has_present(last), not @can_spare(last)
  require next.vacant.count_ones() == @vacant.count_ones() + 1
  claim next.can_spare(other) == @can_spare(other)

  the_stuck_roles_are_the_worst(self)
  the_stuck_roles_are_the_worst(next)
  hall.one_more_absence(@company, @absent, last, @stuck_roles())
  hall.one_more_absence(@company, @absent, last, next.stuck_roles())
  the_worst_roles_spare_nobody(self, next.stuck_roles())
  the_worst_roles_spare_nobody(next, @stuck_roles())
}

// When someone who can be spared drops out, the same roles are short as before.
pub proof fn Casting.keeps_its_short_roles(self, last: Performer, next: Casting, short: Roles) {
  require identical(next.company, @company), next.absent == @absent | only(last)
  require @can_spare(last), @has_short_roles(short)
  claim next.vacant.count_ones() == @vacant.count_ones() and next.has_short_roles(short)

  hall.one_more_absence(@company, @absent, last, short)
  the_worst_roles_spare_nobody(self, short)
  prove not has(hall.available(@company, @absent, short), last)
  prove next.vacant.count_ones() == @vacant.count_ones() by {
    next.has_no_worse_roles(short)
    the_stuck_roles_are_the_worst(next)
    hall.one_more_absence(@company, @absent, last, next.stuck_roles())
    the_worst_roles_spare_nobody(self, next.stuck_roles())
  }

  prove every roles: Roles {
    if next.is_at_its_worst(roles) { is_within(short, roles) }
  } by {
    the_worst_roles_meet(next, roles, short)
    hall.one_more_absence(@company, @absent, last, roles & short)
    prove not has(hall.available(@company, @absent, roles & short), last)
    prove @is_at_its_worst(roles & short)
  }
}

proof fn the_worst_roles_meet(casting: Casting, a: Roles, b: Roles) {
  require casting.is_at_its_worst(a), casting.is_at_its_worst(b)
  claim casting.is_at_its_worst(a & b)

  the_worst_roles_are_sealed(casting, a)
  the_worst_roles_are_sealed(casting, b)
  prove casting.seals(a & b) and is_within(casting.vacant, a & b)
  the_worst_roles_are_sealed(casting, a & b)
}
