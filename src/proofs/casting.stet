// What the loops in casting.stet keep true, and what follows from a casting's claims.
part of casting

spec fn Casting.has_able(self, performer: Int, role: Int) -> Bool {
  can_play(@company, @absent, performer, role)
}

spec fn Casting.is_busy(self, performer: Int) -> Bool {
  @has_present(performer) and not has(@idle, performer)
}

spec fn Casting.seals(self, roles: Roles) -> Bool {
  is_sealed(@company, @absent, @idle, @role_of, roles)
}

// The largest sealed set: the roles that no chain leads to.
spec fn Casting.stuck_roles(self) -> Roles {
  opaque

  claim every roles: Roles {
    if @seals(roles) { is_within(roles, result) }
  }

  claim @seals(result) and is_within(@vacant, result)

  masks.set_of(role => any roles: Roles { @seals(roles) and has(roles, role) })
}

spec fn Casting.is_in_every_sealed(self, roles: Roles) -> Bool {
  every other: Roles {
    if @seals(other) and is_within(@vacant, other) { is_within(roles, other) }
  }
}

spec fn Casting.is_least_sealed(self, roles: Roles) -> Bool {
  @seals(roles) and is_within(@vacant, roles) and @is_in_every_sealed(roles)
}

// The people are everyone present but those who play the roles.
spec fn Casting.is_all_but(self, people: Performers, roles: Roles) -> Bool {
  every performer in 0..64 {
    has(people, performer)
      == (@has_present(performer)
        and (has(@idle, performer) or not has(roles, @role_of[performer])))
  }
}

// One link of a chain. It leaves another role open, unless the successor was idle.
proof fn stepping_in(
  company: Company,
  absent: Performers,
  idle: Performers,
  cast: Cast,
  role_of: [Role; capacity],
  vacant: Roles,
  role: Role,
  successor: Performer,
) {
  spec next_cast = recast(cast, role, successor)
  spec next_roles = recast(role_of, successor, role)

  require is_matching(company, absent, idle, cast, role_of, vacant | only(role))
  require not has(vacant, role), can_play(company, absent, successor, role)

  claim if has(idle, successor) {
    is_matching(company, absent, without(idle, successor), next_cast, next_roles, vacant)
  } else {
    is_matching(company, absent, idle, next_cast, next_roles, vacant | only(role_of[successor]))
  }
}

// The search for chains.

spec fn Casting.is_remote(self, role: Int) -> Bool {
  0 <= role < @company.roles.count() and not has(@vacant, role) and every performer in 0..64 {
    if has(@idle, performer) { not has(@company.learned[performer], role) }
  }
}

// The roles that the chains don't lead to.
spec fn Casting.unreached(self, chains: Chains) -> Roles {
  opaque

  claim every role in 0..64 {
    has(result, role)
      == (has(@vacant, role) or (@is_remote(role) and not has(chains.refillable, role)))
  }

  masks.set_of(
    role => has(@vacant, role) or (@is_remote(role) and not has(chains.refillable, role))
  )
}

spec fn Casting.can_refill(self, chains: Chains, role: Int) -> Bool {
  0 <= role < @company.roles.count()
    and not has(@vacant, role)
    and (not @is_remote(role) or (chains.is_searched and has(chains.refillable, role)))
}

// The performer has a role, and the chains can refill it.
spec fn Casting.reaches(self, chains: Chains, performer: Int) -> Bool {
  @is_busy(performer)
    and (has(chains.refillable, @role_of[performer]) or not @is_remote(@role_of[performer]))
}

spec fn Casting.has_reached(self, chains: Chains, people: Performers) -> Bool {
  every performer in 0..64 {
    if has(people, performer) { @reaches(chains, performer) }
  }
}

// Each successor can play their role, and a chain leads to them in turn.
spec fn Casting.has_links(self, chains: Chains) -> Bool {
  every role in 0..64 {
    if has(chains.refillable, role) {
      @is_remote(role)
        and not has(@sealed, role)
        and @has_able(chains.successor[role], role)
        and @reaches(chains, chains.successor[role])
    }
  }
}

proof fn no_chain_is_sealed(casting: Casting, chains: Chains, performer: Performer) {
  require casting.has_links(chains), casting.reaches(chains, performer)
  claim not has(casting.sealed, casting.role_of[performer])
}

spec fn Casting.has_chains(self, chains: Chains) -> Bool {
  @has_links(chains) and @seals(@unreached(chains))
}

spec fn Casting.is_set_up(
  self,
  roles: Roles,
  costs: Costs,
  holders: Performers,
  helpers: Performers,
) -> Bool {
  (every role in 0..64 {
    costs[role] == if has(roles, role) { 255 } else { 1 }
  })
    and (every performer in 0..64 {
      has(holders, performer) == (@is_busy(performer) and has(roles, @role_of[performer]))
    })
    and every performer in 0..64 {
      has(helpers, performer) == any role in 0..64 {
        has(roles, role) and has(@company.learned[performer], role) and performer != @cast[role]
      }
    }
}

// No chain is longer than the number of roles that have been reached, so no cost overflows.
spec fn Casting.is_searching(self, remote: Roles, chains: Chains, costs: Costs) -> Bool {
  chains.is_searched
    and @has_links(chains)
    and (every role in 0..64 { has(remote, role) == @is_remote(role) })
    and every role in 0..64 {
      if has(chains.refillable, role) {
        costs[role] <= 1 + chains.refillable.count_ones()
      } else {
        costs[role] == if has(remote, role) { 255 } else { 1 }
      }
    }
}

// What it costs to free a performer who has a role, and to give them this one.
spec fn Casting.offered_cost(self, costs: Costs, performer: Index, role: Index) -> Int {
  own_role = @role_of[performer]
  costs[own_role] - Int(has(@changed, own_role)) + Int(performer != @company.usual_cast[role])
}

// Nobody but those who are still to be visited has a cheaper chain to offer.
spec fn Casting.is_settled(
  self,
  remote: Roles,
  chains: Chains,
  costs: Costs,
  pending: Performers,
) -> Bool {
  every performer in 0..64 {
    every role in 0..64 {
      if @reaches(chains, performer)
          and not has(pending, performer)
          and has(remote, role)
          and has(@company.learned[performer], role) {
        costs[role] <= @offered_cost(costs, Index(performer), Index(role))
      }
    }
  }
}

spec fn Casting.has_offered(
  self,
  performer: Performer,
  roles: Roles,
  before: Costs,
  costs: Costs,
  cheaper: Performers,
) -> Bool {
  every role in 0..64 {
    (costs[role] == before[role] or (costs[role] < before[role] and has(cheaper, @cast[role])))
      and if has(roles, role) and has(@company.learned[performer], role) {
        costs[role] <= @offered_cost(before, performer, Index(role))
      }
  }
}
