// What the loops in casting.stet keep true, and what follows from a casting's claims.
part of casting

spec fn Casting.has_able(self, performer: Int, role: Int) -> Bool {
  can_play(@company, @absent, performer, role)
}

spec fn Casting.is_busy(self, performer: Int) -> Bool {
  @has_present(performer) and not has(@idle, performer)
}

spec fn Casting.seals(self, roles: Roles) -> Bool {
  is_sealed(@company, @absent, @idle, @role_of, roles)
}

// The largest sealed set: the roles that no chain leads to.
spec fn Casting.stuck_roles(self) -> Roles {
  opaque

  claim every roles: Roles {
    if @seals(roles) { is_within(roles, result) }
  }

  claim @seals(result) and is_within(@vacant, result)

  masks.set_of(role => any roles: Roles { @seals(roles) and has(roles, role) })
}

spec fn Casting.is_in_every_sealed(self, roles: Roles) -> Bool {
  every other: Roles {
    if @seals(other) and is_within(@vacant, other) { is_within(roles, other) }
  }
}

spec fn Casting.is_least_sealed(self, roles: Roles) -> Bool {
  @seals(roles) and is_within(@vacant, roles) and @is_in_every_sealed(roles)
}

// The people are everyone present but those who play the roles.
spec fn Casting.is_all_but(self, people: Performers, roles: Roles) -> Bool {
  every performer in 0..64 {
    has(people, performer)
      == (@has_present(performer)
        and (has(@idle, performer) or not has(roles, @role_of[performer])))
  }
}

// One link of a chain. It leaves another role open, unless the successor was idle.
proof fn stepping_in(
  company: Company,
  absent: Performers,
  idle: Performers,
  cast: Cast,
  role_of: [Role; capacity],
  vacant: Roles,
  role: Role,
  successor: Performer,
) {
  spec next_cast = recast(cast, role, successor)
  spec next_roles = recast(role_of, successor, role)

  require is_matching(company, absent, idle, cast, role_of, vacant | only(role))
  require not has(vacant, role), can_play(company, absent, successor, role)

  claim if has(idle, successor) {
    is_matching(company, absent, without(idle, successor), next_cast, next_roles, vacant)
  } else {
    is_matching(company, absent, idle, next_cast, next_roles, vacant | only(role_of[successor]))
  }
}

// The search for chains.

spec fn Casting.is_remote(self, role: Int) -> Bool {
  0 <= role < @company.roles.count() and not has(@vacant, role) and every performer in 0..64 {
    if has(@idle, performer) { not has(@company.learned[performer], role) }
  }
}

// The roles that the chains don't lead to.
spec fn Casting.unreached(self, chains: Chains) -> Roles {
  opaque

  claim every role in 0..64 {
    has(result, role)
      == (has(@vacant, role) or (@is_remote(role) and not has(chains.refillable, role)))
  }

  masks.set_of(
    role => has(@vacant, role) or (@is_remote(role) and not has(chains.refillable, role))
  )
}

spec fn Casting.can_refill(self, chains: Chains, role: Int) -> Bool {
  0 <= role < @company.roles.count()
    and not has(@vacant, role)
    and (not @is_remote(role) or (chains.is_searched and has(chains.refillable, role)))
}

// The performer has a role, and the chains can refill it.
spec fn Casting.reaches(self, chains: Chains, performer: Int) -> Bool {
  @is_busy(performer)
    and (has(chains.refillable, @role_of[performer]) or not @is_remote(@role_of[performer]))
}

spec fn Casting.has_reached(self, chains: Chains, people: Performers) -> Bool {
  every performer in 0..64 {
    if has(people, performer) { @reaches(chains, performer) }
  }
}

// Each successor can play their role, and a chain leads to them in turn.
spec fn Casting.has_links(self, chains: Chains) -> Bool {
  every role in 0..64 {
    if has(chains.refillable, role) {
      @is_remote(role)
        and not has(@sealed, role)
        and @has_able(chains.successor[role], role)
        and @reaches(chains, chains.successor[role])
    }
  }
}

proof fn no_chain_is_sealed(casting: Casting, chains: Chains, performer: Performer) {
  require casting.has_links(chains), casting.reaches(chains, performer)
  claim not has(casting.sealed, casting.role_of[performer])
}

spec fn Casting.has_chains(self, chains: Chains) -> Bool {
  @has_links(chains)
    and @seals(@unreached(chains))
    and @has_costs(chains, chains.costs)
    and @has_no_ring(chains.refillable, chains.successor, chains.costs, chains.improvements)
    and @is_settled(chains, chains.costs, 0)
}

spec fn Casting.is_set_up(
  self,
  roles: Roles,
  costs: Costs,
  holders: Performers,
  helpers: Performers,
) -> Bool {
  (every role in 0..64 {
    costs[role] == if has(roles, role) { 255 } else { 1 }
  })
    and (every performer in 0..64 {
      has(holders, performer) == (@is_busy(performer) and has(roles, @role_of[performer]))
    })
    and every performer in 0..64 {
      has(helpers, performer) == any role in 0..64 {
        has(roles, role) and has(@company.learned[performer], role) and performer != @cast[role]
      }
    }
}

spec fn Casting.is_searching(self, remote: Roles, chains: Chains, costs: Costs) -> Bool {
  chains.is_searched
    and @has_links(chains)
    and @has_costs(chains, costs)
    and @has_no_ring(chains.refillable, chains.successor, costs, chains.improvements)
    and every role in 0..64 { has(remote, role) == @is_remote(role) }
}

// A role's cost pays for its chain. No chain is longer than the number of roles that have been
// reached, or cheaper than the casting's prices allow, so no cost overflows.
spec fn Casting.has_costs(self, chains: Chains, costs: Costs) -> Bool {
  every role in 0..64 {
    if has(chains.refillable, role) {
      costs[role] <= 1 + chains.refillable.count_ones()
        and costs[role] >= @offered_cost(costs, chains.successor[role], Role(role))
        and costs[role] >= @prices.cost(@company, Role(role), @cast[role])
    } else {
      costs[role] == if @is_remote(role) { 255 } else { 1 }
    }
  }
}

// What it costs to free a performer who has a role, and to give them this one.
spec fn Casting.offered_cost(self, costs: Costs, performer: Index, role: Index) -> Int {
  own_role = @role_of[performer]
  costs[own_role] - Int(has(@changed, own_role)) + Int(performer != @company.usual_cast[role])
}

// Nobody but those who are still to be visited has a cheaper chain to offer.
spec fn Casting.is_settled(self, chains: Chains, costs: Costs, pending: Performers) -> Bool {
  every performer in 0..64 {
    every role in 0..64 {
      if @reaches(chains, performer)
          and not has(pending, performer)
          and @is_remote(role)
          and has(@company.learned[performer], role) {
        costs[role] <= @offered_cost(costs, Index(performer), Index(role))
      }
    }
  }
}

spec fn Casting.has_offered(
  self,
  performer: Performer,
  roles: Roles,
  before: Costs,
  costs: Costs,
  cheaper: Performers,
) -> Bool {
  every role in 0..64 {
    (costs[role] == before[role] or (costs[role] < before[role] and has(cheaper, @cast[role])))
      and if has(roles, role) and has(@company.learned[performer], role) {
        costs[role] <= @offered_cost(before, performer, Index(role))
      }
  }
}

// If someone whom a chain leads to knew one of the other roles, they'd have been offered for it.
proof fn the_rest_is_sealed(casting: Casting, chains: Chains) {
  spec rest = casting.unreached(chains)

  require casting.has_links(chains), casting.has_costs(chains, chains.costs)
  require casting.is_settled(chains, chains.costs, 0)

  claim casting.seals(rest)

  prove every role in 0..64 {
    every performer in 0..64 {
      if has(rest, role) and casting.has_able(performer, role) {
        not has(casting.idle, performer) and not casting.reaches(chains, performer)
      }
    }
  } by {
    if casting.reaches(chains, performer) {
      no_chain_is_sealed(casting, chains, Performer(performer))
      freeing_costs_the_price(casting, chains, chains.costs, Performer(performer))
    }
  }
}

// Rings. A chain never comes back to a role, so it never calls on the person who dropped out.

// How much more a role's chain costs than its holder does.
spec fn Casting.slack(self, costs: Costs, role: Role) -> Int {
  costs[role] - @prices.cost(@company, role, @cast[role])
}

// Each link of a chain leads to a role with less slack, or to one that got its chain earlier.
spec fn Casting.is_nearer(
  self,
  refillable: Roles,
  costs: Costs,
  improvements: [Role],
  near: Role,
  far: Role,
) -> Bool {
  has(refillable, far)
    and (not has(refillable, near)
      or @slack(costs, near) < @slack(costs, far)
      or (@slack(costs, near) == @slack(costs, far)
        and last_improvement(improvements, near) < last_improvement(improvements, far)))
}

spec fn last_improvement(improvements: [Role], role: Role) -> Int {
  claim 0 <= result <= improvements.size

  last = improvements.last() else return 0
  if last == role {
    improvements.size
  } else {
    last_improvement(improvements[..improvements.size - 1], role)
  }
}

spec fn Casting.has_no_ring(
  self,
  refillable: Roles,
  successor: Cast,
  costs: Costs,
  improvements: [Role],
) -> Bool {
  opaque

  every role: Role {
    if has(refillable, role) {
      @is_nearer(refillable, costs, improvements, @role_of[successor[role]], role)
    }
  }
}

proof fn no_links_make_no_ring(casting: Casting, chains: Chains, costs: Costs) {
  require chains.refillable == 0
  claim casting.has_no_ring(0, chains.successor, costs, chains.improvements)
}

spec fn with_cost(costs: Costs, role: Role, cost: u8) -> Costs {
  var next = costs
  next[role] = cost
  next
}

proof fn a_cheaper_link_makes_no_ring(
  casting: Casting,
  chains: Chains,
  costs: Costs,
  role: Role,
  performer: Performer,
  cost: u8,
) {
  spec refillable = chains.refillable | only(role)
  spec successor = recast(chains.successor, role, performer)
  spec new_costs = with_cost(costs, role, cost)
  spec improvements = chains.improvements + [role]

  require casting.has_no_ring(chains.refillable, chains.successor, costs, chains.improvements)
  require casting.is_remote(role), casting.is_busy(performer), casting.has_able(performer, role)
  require casting.has_links(chains)
  require cost == casting.offered_cost(costs, performer, role), cost < costs[role]

  claim casting.has_no_ring(refillable, successor, new_costs, improvements)

  prove casting.prices.is_cheapest(casting.company, casting.absent, role, casting.cast[role])

  // The new link leads to a role with no more slack, which got its own chain earlier.
  prove casting.slack(new_costs, casting.role_of[performer]) <= casting.slack(new_costs, role)
}

// Nobody on the rest of the chain from this role has dropped out or been moved.
spec fn Casting.has_left_alone(
  self,
  chains: Chains,
  role: Role,
  leaver: Performer,
  role_of: [Role; capacity],
) -> Bool {
  opaque

  every other: Performer {
    if @is_nearer(chains.refillable, chains.costs, chains.improvements, @role_of[other], role) {
      other != leaver and role_of[other] == @role_of[other]
    }
  }
}

proof fn a_chain_starts_untouched(casting: Casting, chains: Chains, leaver: Performer) {
  claim casting.has_left_alone(chains, casting.role_of[leaver], leaver, casting.role_of)
}

proof fn the_choice_is_a_successor(casting: Casting, chains: Chains, role: Role) {
  spec volunteers = casting.company.knowers[role] & casting.idle

  require casting.can_refill(chains, role)

  claim if volunteers != 0 {
    casting.is_successor(chains, role, volunteers.trailing_zeros())
  } else {
    casting.is_successor(chains, role, chains.successor[role])
  }
}

proof fn a_chain_never_doubles_back(
  casting: Casting,
  chains: Chains,
  role: Role,
  leaver: Performer,
  role_of: [Role; capacity],
  successor: Performer,
) {
  spec next_role = casting.role_of[successor]

  require casting.can_use(chains), casting.can_refill(chains, role)
  require casting.has_left_alone(chains, role, leaver, role_of)
  require casting.is_busy(leaver), casting.is_successor(chains, role, successor)

  claim can_play(casting.company, casting.absent | only(leaver), successor, role)
  claim if not has(casting.idle, successor) {
    role_of[successor] == next_role
      and casting.has_left_alone(chains, next_role, leaver, recast(role_of, successor, role))
  }

  if casting.is_remote(role) {
    prove casting.is_nearer(chains.refillable, chains.costs, chains.improvements, next_role, role)
  }
}

// Prices.

proof fn freeing_costs_the_price(
  casting: Casting,
  chains: Chains,
  costs: Costs,
  performer: Performer,
) {
  spec role = casting.role_of[performer]

  require casting.has_costs(chains, costs), casting.reaches(chains, performer)

  claim costs[role] - Int(has(casting.changed, role)) >= casting.prices.of(performer)
  claim costs[role] <= 1 + chains.refillable.count_ones()

  prove casting.prices.is_cheapest(casting.company, casting.absent, role, performer)
}

// A performer's new price is what it costs to free them. For those whom no chain leads to, it goes
// up by more than any chain costs.
spec fn Casting.prices_after(self, chains: Chains) -> Prices {
  opaque

  claim every performer in 0..64 {
    result.of(performer) == @price_after(chains, Performer(performer))
  }

  Prices.given_by(performer => if 0 <= performer < 64 {
    @price_after(chains, Performer(performer))
  } else {
    0
  })
}

spec fn Casting.price_after(self, chains: Chains, performer: Performer) -> Int {
  role = @role_of[performer]
  if has(@idle, performer) { return 0 }
  if @reaches(chains, performer) {
    chains.costs[role] - Int(has(@changed, role))
  } else {
    @prices.of(performer) + 255
  }
}

// The performer is one whom a repair could give the role.
spec fn Casting.is_successor(self, chains: Chains, role: Role, performer: Int) -> Bool {
  if @is_remote(role) {
    has(chains.refillable, role) and performer == chains.successor[role]
  } else {
    @is_volunteer(role, performer)
  }
}

spec fn Casting.is_volunteer(self, role: Role, performer: Int) -> Bool {
  has(@idle, performer) and @has_able(performer, role)
}

// Nobody idle is a filled role's usual performer, and anyone else costs at least as much as they
// do.
proof fn a_volunteer_is_cheapest(casting: Casting, role: Role) {
  spec company = casting.company

  require role < company.roles.count(), not has(casting.vacant, role)

  claim every other in 0..64 {
    if casting.has_able(other, role) and other != casting.cast[role] {
      casting.prices.cost(company, role, other) >= 1
    }
  }

  claim every volunteer in 0..64 {
    if casting.is_volunteer(role, volunteer) {
      volunteer != company.usual_cast[role]
        and casting.prices.is_cheapest(
          company,
          casting.absent | only(casting.cast[role]),
          role,
          volunteer,
        )
    }
  }
}

proof fn the_costs_make_new_prices(casting: Casting, chains: Chains) {
  spec company = casting.company
  spec new_prices = casting.prices_after(chains)

  require casting.has_chains(chains)

  claim new_prices.support(company, casting.absent, casting.idle, casting.cast, casting.vacant)
  claim every role in 0..company.roles.count() {
    every successor in 0..64 {
      if not has(casting.vacant, role) and casting.is_successor(chains, Role(role), successor) {
        new_prices.is_cheapest(company, casting.absent, Role(role), successor)
      }
    }
  } by {
    no_knower_is_cheaper(casting, chains, Role(role))
  }

  prove every performer in 0..64 { new_prices.of(performer) >= casting.prices.of(performer) } by {
    if casting.reaches(chains, performer) {
      freeing_costs_the_price(casting, chains, chains.costs, Performer(performer))
    }
  }

  prove every role in 0..company.roles.count() {
    if not has(casting.vacant, role) {
      new_prices.is_cheapest(company, casting.absent, Role(role), casting.cast[role])
    }
  } by {
    no_knower_is_cheaper(casting, chains, Role(role))
  }
}

proof fn no_knower_is_cheaper(casting: Casting, chains: Chains, role: Role) {
  spec company = casting.company
  spec new_prices = casting.prices_after(chains)
  spec holder = casting.cast[role]

  require casting.has_chains(chains), role < company.roles.count(), not has(casting.vacant, role)

  claim new_prices.is_cheapest(company, casting.absent, role, holder)
  claim every successor in 0..64 {
    if casting.is_successor(chains, role, successor) {
      new_prices.is_cheapest(company, casting.absent, role, successor)
    }
  }

  prove casting.is_busy(holder) and casting.role_of[holder] == role
  a_volunteer_is_cheapest(casting, role)
  if casting.reaches(chains, holder) {
    prove new_prices.cost(company, role, holder) == chains.costs[role]
    prove every other in 0..64 {
      if casting.has_able(other, role) {
        chains.costs[role] <= new_prices.cost(company, role, other)
      }
    } by {
      if casting.reaches(chains, other) {
        freeing_costs_the_price(casting, chains, chains.costs, Performer(other))
      }
    }
  }
}

proof fn nothing_beats_the_prices(
  given: Prices,
  company: Company,
  absent: Performers,
  idle: Performers,
  cast: Cast,
  role_of: [Role; capacity],
) {
  require is_matching(company, absent, idle, cast, role_of, 0),
    given.support(company, absent, idle, cast, 0)
  claim is_cover(company, absent, cast) and has_fewest_moves(company, absent, cast)

  prove every other: Cast {
    if is_cover(company, absent, other) {
      verdict.moves(company, cast) <= verdict.moves(company, other)
    }
  } by {
    given.rule_out_fewer_moves(company, absent, idle, cast, other)
  }
}

proof fn a_stand_in_moves_the_fewest(casting: Casting, leaver: Performer, stand_in: Performer) {
  spec company = casting.company
  spec role = casting.role_of[leaver]
  spec absent = casting.absent | only(leaver)
  spec cast = recast(casting.cast, role, stand_in)

  require casting.vacant == 0, casting.is_busy(leaver), casting.is_volunteer(role, stand_in)

  claim stand_in != company.usual_cast[role]
  claim is_cover(company, absent, cast) and has_fewest_moves(company, absent, cast)

  a_volunteer_is_cheapest(casting, role)
  stepping_in(company, absent, casting.idle, casting.cast, casting.role_of, 0, role, stand_in)
  nothing_beats_the_prices(
    casting.prices,
    company,
    absent,
    without(casting.idle, stand_in),
    cast,
    recast(casting.role_of, stand_in, role),
  )
}

// Counting. These tie a casting to Hall's theorem.

spec fn Casting.holders(self, roles: Roles) -> Performers {
  opaque

  claim every performer in 0..64 {
    has(result, performer) == (@is_busy(performer) and has(roles, @role_of[performer]))
  }

  masks.set_of(
    performer => 0 <= performer < 64 and @is_busy(performer) and has(roles, @role_of[performer])
  )
}

// Those who could play one of the roles, and aren't playing any of them.
spec fn Casting.outsiders(self, roles: Roles) -> Performers {
  opaque

  claim every performer in 0..64 {
    has(result, performer)
      == (has(hall.available(@company, @absent, roles), performer)
        and not has(@holders(roles), performer))
  }

  hall.available(@company, @absent, roles) & ~@holders(roles)
}

proof fn each_filled_role_has_a_holder(casting: Casting, roles: Roles) {
  require are_roles(casting.company, roles)
  require every role in 0..64 {
    if has(roles, role) { not has(casting.vacant, role) }
  }

  claim casting.holders(roles).count_ones() == roles.count_ones()
  decreases roles.count_ones()

  if roles != 0 {
    role = masks.lowest(roles)
    holder = casting.cast[role]
    each_filled_role_has_a_holder(casting, without(roles, role))
    masks.removing_leaves_one_fewer(casting.holders(roles), holder)
    masks.same_members(
      without(casting.holders(roles), holder),
      casting.holders(without(roles, role)),
    )
  }
}

proof fn deficit_is_vacancies_less_outsiders(casting: Casting, roles: Roles) {
  require are_roles(casting.company, roles)
  claim deficit(casting.company, casting.absent, roles)
    == (roles & casting.vacant).count_ones() - casting.outsiders(roles).count_ones()

  filled = roles & ~casting.vacant
  everyone = hall.available(casting.company, casting.absent, roles)
  masks.parts_add_up(roles, filled, roles & casting.vacant)
  each_filled_role_has_a_holder(casting, filled)
  masks.same_members(casting.holders(roles), casting.holders(filled))
  prove is_within(casting.holders(roles), everyone)
  masks.parts_add_up(everyone, casting.holders(roles), casting.outsiders(roles))
}

// No roles are short of more people than there are vacancies, and those that are that short are
// the sealed sets that have every vacancy.
proof fn the_worst_roles_are_sealed(casting: Casting, roles: Roles) {
  spec short_by = deficit(casting.company, casting.absent, roles)

  require are_roles(casting.company, roles)

  claim short_by <= casting.vacant.count_ones()
  claim (short_by == casting.vacant.count_ones())
    == (casting.seals(roles) and is_within(casting.vacant, roles))

  deficit_is_vacancies_less_outsiders(casting, roles)
  masks.a_part_is_no_larger(roles & casting.vacant, casting.vacant)
  masks.empty_has_none(casting.outsiders(roles))
  if is_within(casting.vacant, roles) { masks.same_members(roles & casting.vacant, casting.vacant) }
  if casting.seals(roles) { masks.same_members(casting.outsiders(roles), 0) }
  if casting.outsiders(roles) == 0 { prove casting.seals(roles) }
}

proof fn the_least_sealed_roles_are_short(casting: Casting, least: Roles) {
  require casting.is_least_sealed(least)
  claim casting.is_at_its_worst(least)
  claim every roles: Roles {
    if casting.is_at_its_worst(roles) { is_within(least, roles) }
  } by {
    the_worst_roles_are_sealed(casting, roles)
  }

  the_worst_roles_are_sealed(casting, least)
}

pub proof fn Casting.has_no_worse_roles(self, roles: Roles) {
  require are_roles(@company, roles)
  claim deficit(@company, @absent, roles) <= @vacant.count_ones()

  the_worst_roles_are_sealed(self, roles)
}

// A role is vacant only if no cast at all could perform the show.
pub proof fn Casting.goes_on_if_full(self) {
  claim can_go_on(@company, @absent) == (@vacant == 0)

  if @vacant == 0 {
    a_full_casting_is_a_cover(self)
  } else {
    the_worst_roles_are_sealed(self, @sealed)
    masks.empty_has_none(@vacant)
    hall.a_deficit_cancels(@company, @absent, @sealed)
  }
}

// Those who can't be spared are the people of the largest set of roles that's at its worst.
proof fn the_stuck_roles_are_the_worst(casting: Casting) {
  spec stuck = casting.stuck_roles()
  claim are_roles(casting.company, stuck)
  claim deficit(casting.company, casting.absent, stuck) == casting.vacant.count_ones()
  claim every performer in 0..64 {
    has(hall.available(casting.company, casting.absent, stuck), performer)
      == (casting.has_present(performer) and not casting.can_spare(performer))
  }

  the_worst_roles_are_sealed(casting, stuck)
}

proof fn the_worst_roles_spare_nobody(casting: Casting, roles: Roles) {
  require are_roles(casting.company, roles)
  claim deficit(casting.company, casting.absent, roles) <= casting.vacant.count_ones()
  claim if deficit(casting.company, casting.absent, roles) == casting.vacant.count_ones() {
    is_within(roles, casting.stuck_roles()) and every performer in 0..64 {
      if has(hall.available(casting.company, casting.absent, roles), performer) {
        not casting.can_spare(performer)
      }
    }
  }

  the_worst_roles_are_sealed(casting, roles)
}

// The show survives one more absence exactly when it goes on now, and that person can be spared.
pub proof fn Casting.one_more_goes_on_if_spare(self, last: Performer) {
  spec absent = @absent | only(last)

  require @has_present(last)

  claim can_go_on(@company, absent) == (@vacant == 0 and @can_spare(last))

  masks.empty_has_none(@vacant)
  if @vacant != 0 or not @can_spare(last) {
    the_stuck_roles_are_the_worst(self)
    hall.one_more_absence(@company, @absent, last, @stuck_roles())
    hall.a_deficit_cancels(@company, absent, @stuck_roles())
  } else if not can_go_on(@company, absent) {
    roles = hall.culprits(@company, absent)
    hall.one_more_absence(@company, @absent, last, roles)
    the_worst_roles_spare_nobody(self, roles)
  }
}

proof fn an_idler_is_not_missed(casting: Casting, found: Verdict, idler: Performer) {
  spec company = casting.company
  spec absent = casting.absent | only(idler)

  require casting.has_verdict(found), has(casting.idle, idler)

  claim verdict.is_best(company, absent, found)

  match found {
    :goes_on(cast) => {
      a_full_casting_is_a_cover(casting)
      prove is_cover(company, absent, cast)
    }
    :canceled(shortage) => {
      masks.empty_has_none(casting.vacant)
      the_worst_roles_spare_nobody(casting, shortage.roles)
      hall.one_more_absence(company, casting.absent, idler, shortage.roles)
      masks.same_members(without(shortage.available, idler), shortage.available)
    }
  }
}

// Bottlenecks.

// The roles would be sealed, but for one person.
spec fn Casting.seals_but_for(self, roles: Roles, bottleneck: Int) -> Bool {
  are_roles(@company, roles) and every role in 0..64 {
    every performer in 0..64 {
      if has(roles, role) and @has_able(performer, role) and performer != bottleneck {
        not has(@idle, performer) and has(roles, @role_of[performer])
      }
    }
  }
}

spec fn Casting.is_behind(self, role: Int, bottleneck: Int) -> Bool {
  opaque

  claim if result { 0 <= role < @company.roles.count() }

  any roles: Roles { has(roles, role) and @seals_but_for(roles, bottleneck) }
}

// A role is behind a bottleneck only if the roles of everyone else who knows it are.
proof fn bottlenecks_pass_back(casting: Casting, role: Role, cover: Performer) {
  require has(casting.company.knowers[role], cover), not has(casting.absent, cover)
  claim every bottleneck in 0..64 {
    if casting.is_behind(role, bottleneck) { casting.has_bottleneck(cover, bottleneck) }
  }

  prove has(casting.company.learned[cover], role)
}

spec fn Casting.has_all_that_are_behind(self, roles: Roles) -> Bool {
  every role in 0..64 {
    every bottleneck in 0..64 {
      if @is_behind(role, bottleneck) { has(roles, role) }
    }
  }
}

proof fn only_the_bottleneck_is_safe(
  casting: Casting,
  suspects: Roles,
  safe: Performers,
  role: Role,
) {
  spec covers = casting.company.knowers[role] & safe

  require casting.has_all_that_are_behind(suspects), is_within(safe, ~casting.absent)
  require every other in 0..64 {
    if has(suspects, other) { not has(safe, casting.cast[other]) }
  }

  claim every bottleneck in 0..64 {
    if casting.is_behind(role, bottleneck) { covers.count_ones() < 2 }
  } by {
    prove every cover in 0..64 {
      if has(covers, cover) { cover == bottleneck }
    } by {
      bottlenecks_pass_back(casting, role, Performer(cover))
    }
  }
}

// Each set has the performer themselves, and at least their real bottlenecks.
spec fn Casting.has_bottlenecks(self, sets: [Performers; capacity]) -> Bool {
  every performer in 0..64 {
    every bottleneck in 0..64 {
      if @has_bottleneck(performer, bottleneck) { has(sets[performer], bottleneck) }
    }
  }
}

spec fn Casting.has_bottleneck(self, performer: Int, bottleneck: Int) -> Bool {
  performer == bottleneck or (@is_busy(performer) and @is_behind(@role_of[performer], bottleneck))
}

// The set has the holder of each of the roles that's behind someone else, and that person too.
spec fn Casting.exposes(self, exposed: Performers, roles: Roles) -> Bool {
  every role in 0..64 {
    every bottleneck in 0..64 {
      if has(roles, role) and @is_behind(role, bottleneck) and @cast[role] != bottleneck {
        has(exposed, @cast[role]) and has(exposed, bottleneck)
      }
    }
  }
}

proof fn exposing_is_enough(casting: Casting, exposed: Performers, doubtful: Roles) {
  require casting.vacant == 0,
    casting.has_all_that_are_behind(doubtful),
    casting.exposes(exposed, doubtful)
  claim casting.has_every_canceling_pair(exposed)

  prove every a: Performer {
    every b: Performer {
      if casting.has_present(a)
          and casting.has_present(b)
          and a != b
          and not can_go_on(casting.company, casting.absent | only(a) | only(b)) {
        has(exposed, a) and has(exposed, b)
      }
    }
  } by {
    a_canceling_pair_is_exposed(casting, exposed, a, b)
  }
}

// If two absences cancel the show, then the roles that they leave short had at most one outsider.
proof fn a_canceling_pair_is_exposed(
  casting: Casting,
  exposed: Performers,
  a: Performer,
  b: Performer,
) {
  spec absent = casting.absent | only(a) | only(b)

  require casting.vacant == 0, casting.exposes(exposed, u64.max_value())
  require casting.has_present(a), casting.has_present(b), a != b
  require not can_go_on(casting.company, absent)

  claim has(exposed, a) and has(exposed, b)

  roles = hall.culprits(casting.company, absent)
  outsiders = casting.outsiders(roles)
  hall.one_more_absence(casting.company, casting.absent, a, roles)
  hall.one_more_absence(casting.company, casting.absent | only(a), b, roles)
  deficit_is_vacancies_less_outsiders(casting, roles)
  masks.empty_has_none(outsiders)
  prove (roles & casting.vacant).count_ones() == 0
  if outsiders == 0 {
    prove every performer in 0..64 { not has(outsiders, performer) }
    holders_are_exposed(casting, exposed, roles, a)
    holders_are_exposed(casting, exposed, roles, b)
    prove has(casting.holders(roles), a) or has(casting.holders(roles), b)
  } else {
    outsider = masks.lowest(outsiders)
    masks.removing_leaves_one_fewer(outsiders, outsider)
    masks.empty_has_none(without(outsiders, outsider))
    prove every performer in 0..64 { not has(without(outsiders, outsider), performer) }
    holders_are_exposed(casting, exposed, roles, outsider)
    prove has(casting.holders(roles), a) or a == outsider
    prove has(casting.holders(roles), b) or b == outsider
  }
}

proof fn holders_are_exposed(
  casting: Casting,
  exposed: Performers,
  roles: Roles,
  bottleneck: Performer,
) {
  require casting.exposes(exposed, u64.max_value()), are_roles(casting.company, roles)
  require every other in 0..64 {
    if has(casting.outsiders(roles), other) { other == bottleneck }
  }

  claim every holder in 0..64 {
    if has(casting.holders(roles), holder) and holder != bottleneck {
      has(exposed, holder) and has(exposed, bottleneck)
    }
  }

  prove casting.seals_but_for(roles, bottleneck)
  prove every role in 0..64 {
    if has(roles, role) { casting.is_behind(role, bottleneck) }
  }
}
