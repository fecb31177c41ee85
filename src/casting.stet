// Repairs the casting as people drop out, one at a time.
//
// A casting is a matching of roles to performers. It always fills as many roles as can be filled,
// and gives as few of those as possible to someone other than their usual performer. When a
// performer drops out, a chain of people each step into the last one's role, ending with someone
// who was idle. Taking the cheapest such chain keeps both properties.
import ./company { Cast, Company, Performer, Performers, Role, Roles }
import ./hall { are_roles, deficit }
import ./masks { Index, capacity, has, is_within, members, only, without }
import ./prices { Prices }
import ./verdict {
  has_fewest_moves, Shortage, Verdict, can_go_on, can_play, is_complete, is_cover, is_present,
  recast,
}

part proofs/casting, proofs/teaching

pub type Casting {
  pub readonly company: read Company,
  pub readonly cast: Cast,    // for the roles that aren't vacant
  role_of: [Role; capacity],  // for the performers who aren't absent or idle
  pub readonly idle: Performers,
  pub readonly changed: Roles,  // those whose entry in `cast` isn't their usual performer
  pub readonly absent: Performers,
  pub readonly vacant: Roles,
  sealed: ProofOnly<Roles>,
  prices: ProofOnly<Prices>,
}
  claim is_complete(@company) and is_within(@absent, @company.performers.all())
  claim is_matching(@company, @absent, @idle, @cast, @role_of, @vacant)

  // No chain leads to a vacant role, so no casting is fuller.
  claim is_within(@vacant, @sealed) and is_sealed(@company, @absent, @idle, @role_of, @sealed)

  // No casting of the same roles moves fewer people.
  claim @prices.support(@company, @absent, @idle, @cast, @vacant)

  claim every role in 0..64 {
    has(@changed, role) == (@cast[role] != @company.usual_cast[role])
  }

  claim are_roles(@company, @changed)

// Each role is vacant, or played by someone present who knows it and has no other. Everyone else
// who's present is idle.
spec fn is_matching(
  company: Company,
  absent: Performers,
  idle: Performers,
  cast: Cast,
  role_of: [Role; capacity],
  vacant: Roles,
) -> Bool {
  are_roles(company, vacant)
    and (every role in 0..company.roles.count() {
      has(vacant, role) or is_filled(company, absent, idle, cast, role_of, role)
    })
    and every performer in 0..64 {
      if has(idle, performer) {
        is_present(company, absent, performer)
      } else if is_present(company, absent, performer) {
        role = role_of[performer]
        role < company.roles.count() and not has(vacant, role) and cast[role] == performer
      } else {
        true
      }
    }
}

spec fn is_filled(
  company: Company,
  absent: Performers,
  idle: Performers,
  cast: Cast,
  role_of: [Role; capacity],
  role: Int,
) -> Bool {
  0 <= role < 64
    and can_play(company, absent, cast[role], role)
    and role_of[cast[role]] == role
    and not has(idle, cast[role])
}

// Everyone present who knows one of the roles is already playing one of them.
spec fn is_sealed(
  company: Company,
  absent: Performers,
  idle: Performers,
  role_of: [Role; capacity],
  roles: Roles,
) -> Bool {
  are_roles(company, roles) and every role in 0..64 {
    every performer in 0..64 {
      if has(roles, role) and can_play(company, absent, performer, role) {
        not has(idle, performer) and has(roles, role_of[performer])
      }
    }
  }
}

pub spec fn Casting.has_present(self, performer: Int) -> Bool {
  is_present(@company, @absent, performer)
}

pub spec fn Casting.has_all_present(self, people: Performers) -> Bool {
  every performer in 0..64 {
    if has(people, performer) { @has_present(performer) }
  }
}

// Each of these people is present, and the show is canceled once any one of them drops out.
pub spec fn Casting.is_canceled_by(self, people: Performers) -> Bool {
  every performer in 0..64 {
    if has(people, performer) {
      @has_present(performer) and (@vacant != 0 or not @can_spare(performer))
    }
  }
}

pub spec fn Casting.has_every_canceling_pair(self, people: Performers) -> Bool {
  every a: Performer {
    every b: Performer {
      if @has_present(a)
          and @has_present(b)
          and a != b
          and not can_go_on(@company, @absent | only(a) | only(b)) {
        has(people, a) and has(people, b)
      }
    }
  }
}

pub spec fn Casting.has_verdict(self, verdict: Verdict) -> Bool {
  match verdict {
    :goes_on(cast) => @vacant == 0 and cast == @cast
    :canceled(shortage) => @vacant != 0 and @has_shortage(shortage)
  }
}

// The shortage is the smallest set of roles that's short of as many people as there are vacancies.
pub spec fn Casting.has_shortage(self, shortage: Shortage) -> Bool {
  @has_short_roles(shortage.roles)
    and shortage.available == hall.available(@company, @absent, shortage.roles)
}

pub spec fn Casting.has_short_roles(self, short: Roles) -> Bool {
  @is_at_its_worst(short) and every roles: Roles {
    if @is_at_its_worst(roles) { is_within(short, roles) }
  }
}

pub spec fn Casting.is_at_its_worst(self, roles: Roles) -> Bool {
  are_roles(@company, roles) and deficit(@company, @absent, roles) == @vacant.count_ones()
}

pub spec fn Casting.has_spare(self, spare: Performers) -> Bool {
  every performer in 0..64 { has(spare, performer) == @can_spare(performer) }
}

// They can drop out without leaving another role vacant.
pub spec fn Casting.can_spare(self, performer: Int) -> Bool {
  @has_present(performer)
    and (has(@idle, performer) or not has(@stuck_roles(), @role_of[performer]))
}

// The chains are new, or they're this casting's.
pub spec fn Casting.can_use(self, chains: Chains) -> Bool {
  not chains.is_searched or @has_chains(chains)
}

// So a sheet can be printed from a casting with no further check.
pub proof fn a_full_casting_is_a_cover(casting: Casting) {
  require casting.vacant == 0
  claim is_cover(casting.company, casting.absent, casting.cast)
  claim has_fewest_moves(casting.company, casting.absent, casting.cast) by {
    nothing_beats_the_prices(
      casting.prices, casting.company, casting.absent, casting.idle, casting.cast, casting.role_of,
    )
  }
}

// The casting's verdict is the right one, and it still is once someone idle drops out.
pub proof fn Casting.verdict_is_best(self, found: Verdict) {
  require @has_verdict(found)
  claim verdict.is_best(@company, @absent, found)
  claim every idler: Performer {
    if has(@idle, idler) { verdict.is_best(@company, @absent | only(idler), found) }
  } by {
    an_idler_is_not_missed(self, found, idler)
  }

  masks.empty_has_none(@vacant)
  if @vacant == 0 { a_full_casting_is_a_cover(self) }
}

// The cheapest chains for the roles that nobody idle knows. Most repairs need no chain, so these
// are only searched for when one does.
pub type Chains {
  is_searched: Bool = false,
  refillable: Roles = 0,            // the roles that a chain leads to
  successor: Cast = [0; capacity],  // who steps into each of those
  costs: ProofOnly<Costs> = proof_only([0; capacity]),

  // Each role, whenever it got a cheaper chain.
  improvements: ProofOnly<List<Role>> = proof_only([]),
}

type Costs = [u8; capacity]  // by role

pub fn Chains.new() -> Chains { Chains {} }

// Returns the cover for one set of absences, or the reason that there is none.
pub fn cover(company: Company, absent: Performers) -> Verdict {
  proved require is_complete(company) and is_within(absent, company.performers.all())
  claim verdict.is_right(company, absent, result)

  // The search always passes its checks.
  claim never panics

  // Nobody is moved when nobody is absent, and otherwise as few roles as possible change hands.
  claim if absent == 0 { result == :goes_on(company.usual_cast) }
  claim if result is :goes_on(cast) { has_fewest_moves(company, absent, cast) }

  var casting = Casting.usual(company)
  for performer in members(absent) {
    invariant identical(casting.company, company) and is_within(_rest.remaining, absent)
    invariant casting.absent == absent & ~_rest.remaining
    invariant if absent == 0 { casting.vacant == 0 and casting.cast == company.usual_cast }

    var chains = Chains.new()
    casting.drop_out(performer, edit chains)
  }

  proof if casting.vacant == 0 { a_full_casting_is_a_cover(casting) }
  verdict.checked(company, absent, casting.proposal())
}

pub fn Casting.usual(company: Company) -> Casting {
  proved require is_complete(company)
  claim identical(result.company, company) and result.cast == company.usual_cast
  claim result.absent == 0 and result.vacant == 0

  _ = verdict.checked(company, 0, :goes_on(company.usual_cast))
  var role_of = [Role(0); capacity], idle = company.performers.all()
  for role in 0..company.roles.count() {
    invariant every earlier in 0..role {
      is_filled(company, 0, idle, company.usual_cast, role_of, earlier)
    }

    invariant every performer in 0..64 {
      if has(idle, performer) {
        is_present(company, 0, performer)
      } else {
        not is_present(company, 0, performer)
          or (role_of[performer] < role and company.usual_cast[role_of[performer]] == performer)
      }
    }

    role_of[company.usual_cast[role]] = Role(role)
    idle = without(idle, company.usual_cast[role])
  }

  Casting {
    company,
    cast: company.usual_cast,
    role_of,
    idle,
    changed: 0,
    absent: 0,
    vacant: 0,
    sealed: proof_only(0),
    prices: proof_only(Prices { by_performer: [] }),
  }
}

// Returns the casting after one more performer drops out.
pub inline fn Casting.dropping(self, performer: Performer, edit chains: Chains) -> Casting {
  proved require @has_present(performer) and @can_use(chains)
  claim identical(result.company, @company) and result.absent == @absent | only(performer)
  claim @can_use(chains)
  claim never panics

  var next = self
  next.drop_out(performer, edit chains)
  next
}

inline fn Casting.drop_out(edit self, performer: Performer, edit chains: Chains) {
  require not has(@absent, performer)
  proved require @has_present(performer) and @can_use(chains)
  claim identical(@company, old @company) and @absent == old @absent | only(performer)
  claim (old self).can_use(chains)
  claim never panics

  spec before = self
  if has(@idle, performer) {
    @absent |= only(performer)
    @idle = without(@idle, performer)
    return
  }

  var role = @role_of[performer]
  if @company.knowers[role] & @idle == 0 {
    if not chains.is_searched { chains = @search() }
    proof the_costs_make_new_prices(self, chains)
    @sealed = proof_only(before.unreached(chains))
    @prices = proof_only(before.prices_after(chains))
    if not has(chains.refillable, role) {
      @vacant |= only(role)
      @absent |= only(performer)
      return
    }
  }

  prove every other in 0..64 {
    if before.can_refill(chains, other) { not has(@sealed, other) }
  }

  @absent |= only(performer)
  spec first_role = role
  proof a_chain_starts_untouched(before, chains, performer)
  proof if not before.is_remote(role) { a_volunteer_is_cheapest(before, role) }
  loop {
    invariant before.is_remote(first_role) or role == first_role
    invariant @prices.support(@company, @absent, @idle, @cast, @vacant | only(role))
    invariant @idle == before.idle and before.can_refill(chains, role)
    invariant is_matching(@company, @absent, @idle, @cast, @role_of, @vacant | only(role))
    invariant every other in 0..64 {
      if before.is_busy(other) and @role_of[other] != before.role_of[other] {
        before.can_refill(chains, before.role_of[other])
          and before.can_refill(chains, @role_of[other])
      }
    }

    invariant before.has_left_alone(chains, role, performer, @role_of)
    invariant are_roles(@company, @changed)
    invariant every other in 0..64 {
      has(@changed, other) == (@cast[other] != @company.usual_cast[other])
    }

    volunteers = @company.knowers[role] & @idle
    successor = if volunteers != 0 {
      Performer(volunteers.trailing_zeros())
    } else {
      chains.successor[role]
    }

    prove before.is_successor(chains, role, successor) by {
      the_choice_is_a_successor(before, chains, role)
    }

    proof a_chain_never_doubles_back(before, chains, role, performer, @role_of, successor)
    prove can_play(@company, @absent, successor, role)
    prove has(@company.performers.all() & ~@absent, successor)

    // This check is proved to pass, and is kept as a second line of defense.
    if not has(@company.performers.all() & ~@absent, successor)
        or not has(@company.learned[successor], role) {
      panic("the search proposed someone who can't play the role")
    }

    prove has(@idle, successor)
      or (before.is_busy(successor) and before.can_refill(chains, before.role_of[successor]))
    prove @prices.is_cheapest(@company, @absent, role, successor)
    role_left = @role_of[successor]
    proof stepping_in(@company, @absent, @idle, @cast, @role_of, @vacant, role, successor)
    @cast[role] = successor
    @role_of[successor] = role
    @changed = without(@changed, role) | (u64(successor != @company.usual_cast[role]) << role)
    if has(@idle, successor) {
      @idle = without(@idle, successor)
      return
    }

    role = role_left
  }
}

// If the show goes on without this busy performer, and someone idle takes their role, returns the
// role and who takes it. That's what `dropping` would do, but this doesn't build a casting.
pub inline fn Casting.stand_in(self, performer: Performer) -> (Role, Performer)? {
  require not has(@idle, performer)
  proved require @has_present(performer)
  claim if result is some((role, stand_in)) {
    @vacant == 0
      and role < @company.roles.count()
      and stand_in != @company.usual_cast[role]
      and is_cover(@company, @absent | only(performer), recast(@cast, role, stand_in))
      and has_fewest_moves(@company, @absent | only(performer), recast(@cast, role, stand_in))
  }

  role = @role_of[performer]
  volunteers = @company.knowers[role] & @idle
  if volunteers == 0 or @vacant != 0 { return none }
  proof a_stand_in_moves_the_fewest(self, performer, masks.lowest(volunteers))
  (role, Performer(volunteers.trailing_zeros()))
}

// Returns the casting after someone who isn't spare drops out.
pub inline fn Casting.vacating(self, performer: Performer) -> Casting {
  require not has(@idle, performer)
  proved require @has_present(performer) and not @can_spare(performer)
  claim identical(result.company, @company) and result.absent == @absent | only(performer)
  claim result.vacant.count_ones() == @vacant.count_ones() + 1

  proof masks.adding_makes_one_more(@vacant, @role_of[performer])
  Casting {
    ..self,
    absent: @absent | only(performer),
    vacant: @vacant | only(@role_of[performer]),
    sealed: proof_only(@stuck_roles()),
  }
}

// Finds the cheapest chains to all the roles at once, by searching outward from the idle
// performers.
//
// A chain's cost is how many more roles it takes from their usual performers. A link that sends
// someone back to their usual role can lower that, so this is Bellman-Ford, in which a performer is
// visited again whenever their cost drops. Since the casting is the cheapest, no role can be
// refilled for less than 1, which is what someone idle costs. So only the other roles are searched.
//
// The order of the visits decides between chains that cost the same.
simd fn Casting.search(self) -> Chains {
  claim result.is_searched and @has_chains(result)

  remote = @remote_roles()
  var cost_to_refill = [u8(1); capacity], holders: Performers = 0, helpers: Performers = 0
  for role in members(remote) {
    invariant is_within(_rest.remaining, remote)
    invariant @is_set_up(remote & ~_rest.remaining, cost_to_refill, holders, helpers)

    cost_to_refill[role] = u8.max_value()
    holders |= only(@cast[role])
    helpers |= without(@company.knowers[role], @cast[role])
  }

  var chains = Chains { is_searched: true }, wave = helpers & ~holders & ~@absent
  proof no_links_make_no_ring(self, chains, cost_to_refill)
  while wave != 0 {
    invariant @is_searching(remote, chains, cost_to_refill) and @has_reached(chains, wave)
    invariant @is_settled(chains, cost_to_refill, wave)

    var next_wave: Performers = 0
    for performer in members(wave) {
      invariant @is_searching(remote, chains, cost_to_refill)
      invariant @has_reached(chains, _rest.remaining | next_wave)
      invariant @is_settled(chains, cost_to_refill, _rest.remaining | next_wave)

      next_wave |= @offer(performer, remote, edit chains, edit cost_to_refill)
    }

    wave = next_wave & helpers
  }

  chains.costs = proof_only(cost_to_refill)
  proof the_rest_is_sealed(self, chains)
  chains
}

// Offers a performer for each remote role that they know. Returns the holders of the roles that
// this gives a cheaper chain.
inline fn Casting.offer(
  self,
  performer: Performer,
  remote: Roles,
  edit chains: Chains,
  edit cost_to_refill: Costs,
) -> Performers {
  proved require @is_searching(remote, chains, cost_to_refill) and @reaches(chains, performer)
  claim @is_searching(remote, chains, cost_to_refill)
  claim is_within(old chains.refillable, chains.refillable) and @has_reached(chains, result)
  claim @has_offered(performer, remote, old cost_to_refill, cost_to_refill, result)

  proof no_chain_is_sealed(self, chains, performer)
  proof freeing_costs_the_price(self, chains, cost_to_refill, performer)
  own_role = @role_of[performer]
  cost_to_free = cost_to_refill[own_role] - u8(has(@changed, own_role))
  var cheaper: Performers = 0
  for role in members(@company.learned[performer] & remote) {
    invariant is_within(_rest.remaining, @company.learned[performer] & remote)
    invariant @is_searching(remote, chains, cost_to_refill)
    invariant is_within(old chains.refillable, chains.refillable) and @has_reached(chains, cheaper)
    invariant cost_to_refill[own_role] == old cost_to_refill[own_role]
    invariant @has_offered(
      performer,
      remote & ~_rest.remaining,
      old cost_to_refill,
      cost_to_refill,
      cheaper,
    )

    cost = cost_to_free + u8(performer != @company.usual_cast[role])
    if cost >= cost_to_refill[role] { continue }

    prove cost >= @prices.cost(@company, role, @cast[role])
    prove @has_able(performer, role) and not has(@sealed, role)
    prove @is_busy(@cast[role]) and @role_of[@cast[role]] == role
    proof if not has(chains.refillable, role) {
      masks.adding_makes_one_more(chains.refillable, role)
    }

    proof a_cheaper_link_makes_no_ring(self, chains, cost_to_refill, role, performer, cost)
    cost_to_refill[role] = cost
    chains.successor[role] = performer
    chains.refillable |= only(role)
    chains.improvements = proof_only(chains.improvements + [role])
    cheaper |= only(@cast[role])
  }

  cheaper
}

// Returns the filled roles that nobody idle knows.
inline fn Casting.remote_roles(self) -> Roles {
  claim every role in 0..64 { has(result, role) == @is_remote(role) }

  @company.roles.all() & ~@vacant & ~masks.union_of(@company.learned, @idle)
}

pub inline fn Casting.verdict(self) -> Verdict {
  claim verdict.is_right(@company, @absent, result)
  claim never panics
  claim @has_verdict(result)

  verdict.checked(@company, @absent, @proposal())
}

inline fn Casting.proposal(self) -> Verdict {
  claim verdict.is_right(@company, @absent, result)
  claim @has_verdict(result)

  proof masks.empty_has_none(@vacant)
  if @vacant == 0 { :goes_on(@cast) } else { :canceled(@shortage()) }
}

// The shortage has every role that some fullest casting would leave vacant, so it doesn't depend on
// which of them this casting did. Those are the vacant roles, the roles of everyone who knows one
// of them, and so on. None of those people is idle, or the casting could be fuller.
pub inline fn Casting.shortage(self) -> Shortage {
  claim @has_shortage(result)

  var roles = @vacant, available: Performers = 0, wave = @vacant
  while wave != 0 {
    invariant is_within(@vacant, roles) and is_within(wave, roles) and @is_in_every_sealed(roles)
    invariant every performer in 0..64 {
      if has(available, performer) {
        has(hall.available(@company, @absent, roles), performer) and has(roles, @role_of[performer])
      }
    }

    invariant every role in 0..64 {
      every performer in 0..64 {
        if has(roles, role) and not has(wave, role) and @has_able(performer, role) {
          has(available, performer)
        }
      }
    }

    found = @company.knowers_of(wave) & ~@absent & ~available
    available |= found
    wave = 0
    prove @is_in_every_sealed(roles) and every performer in 0..64 {
      if has(found, performer) { has(hall.available(@company, @absent, roles), performer) }
    }

    for performer in members(found) {
      invariant is_within(_rest.remaining, found) and @is_in_every_sealed(wave)
      invariant every done in 0..64 {
        if has(found, done) and not has(_rest.remaining, done) { has(wave, @role_of[done]) }
      }

      wave |= only(@role_of[performer])
    }

    roles |= wave
  }

  prove is_within(roles, @sealed)
  proof the_least_sealed_roles_are_short(self, roles)
  proof masks.same_members(available, hall.available(@company, @absent, roles))
  Shortage { roles, available }
}

// Returns everyone who can drop out without leaving another role vacant.
pub inline fn Casting.spare(self) -> Performers {
  claim @has_spare(result)
  claim never panics

  var stuck = @remote_roles(), spare = @company.performers.all() & ~@absent
  for role in members(stuck) {
    invariant is_within(_rest.remaining, stuck) and @is_all_but(spare, stuck & ~_rest.remaining)

    spare = without(spare, @cast[role])
  }

  var pending = stuck
  while pending != 0 {
    invariant is_within(pending, stuck) and is_within(stuck, @company.roles.all() & ~@vacant)
    invariant @is_all_but(spare, stuck) and is_within(@stuck_roles(), stuck | @vacant)
    invariant every role in 0..64 {
      every performer in 0..64 {
        if has(stuck, role) and not has(pending, role) and @has_able(performer, role) {
          not has(spare, performer)
        }
      }
    }

    role = masks.pop(edit pending)
    if @company.knowers[role] & spare == 0 { continue }

    // Someone who isn't stuck knows the role, so it isn't stuck either.
    spec cover = masks.lowest(@company.knowers[role] & spare)
    prove @has_able(cover, role) and has(spare, cover)
    prove has(@idle, cover) or not has(@stuck_roles(), @role_of[cover])
    prove not has(@stuck_roles(), role)
    spare |= only(@cast[role])
    stuck = without(stuck, role)
    pending |= @company.learned[@cast[role]] & stuck
  }

  prove is_within(@vacant, @stuck_roles()) and @seals(stuck | @vacant)
  spare
}

// Returns a set that has both people of every pair whose dropping out would cancel the show. It's
// everyone, if one person alone could cancel it.
//
// Two people can both drop out if there are chains to them that have nobody in common. By Menger's
// theorem there are, unless some one person is on every chain to either. So this finds each
// performer's bottlenecks: the people who are on every chain to them, including themselves.
pub inline fn Casting.exposed(self) -> Performers {
  claim @has_every_canceling_pair(result)
  claim never panics

  everyone = u64.max_value()
  if @vacant != 0 or @idle.count_ones() < 2 { return everyone }
  doubtful = @doubtful_roles()
  proof if doubtful == 0 { exposing_is_enough(self, 0, doubtful) }
  if doubtful == 0 { return 0 }

  var bottlenecks = each_alone
  for role in members(doubtful) {
    invariant every performer in 0..64 { has(bottlenecks[performer], performer) }
    invariant every done in 0..64 {
      if has(doubtful, done) and not has(_rest.remaining, done) {
        bottlenecks[@cast[done]] == everyone
      }
    }

    bottlenecks[@cast[role]] = everyone
  }

  var pending = doubtful
  while pending != 0 {
    invariant is_within(pending, doubtful) and @has_bottlenecks(bottlenecks)

    role = masks.pop(edit pending)
    holder = @cast[role]
    var shared = everyone
    for cover in members(without(@company.knowers[role] & ~@absent, holder)) {
      invariant is_within(_rest.remaining, @company.knowers[role] & ~@absent)
      invariant every bottleneck in 0..64 {
        if @is_behind(role, bottleneck) { has(shared, bottleneck) }
      }

      proof bottlenecks_pass_back(self, role, cover)
      shared &= bottlenecks[cover]
      if shared == 0 { break }
    }

    if shared | only(holder) == bottlenecks[holder] { continue }
    prove @is_busy(holder) and @role_of[holder] == role
    prove every bottleneck in 0..64 {
      if @has_bottleneck(holder, bottleneck) { has(shared | only(holder), bottleneck) }
    }

    bottlenecks[holder] = shared | only(holder)
    pending |= without(@company.learned[holder] & doubtful, role)
  }

  var exposed: Performers = 0
  for role in members(doubtful) {
    invariant is_within(_rest.remaining, doubtful)
      and @exposes(exposed, doubtful & ~_rest.remaining)

    prove @is_busy(@cast[role]) and @role_of[@cast[role]] == role
    found = bottlenecks[@cast[role]]
    prove has(found, @cast[role]) and every bottleneck in 0..64 {
      if @is_behind(role, bottleneck) { has(found, bottleneck) }
    }

    exposed |= if found == only(@cast[role]) { 0 } else { found }
  }

  proof exposing_is_enough(self, exposed, doubtful)
  exposed
}

// Quickly rules out most of the roles whose performers have no bottleneck but themselves: those
// that two idle people know, and then those that two of the people already ruled out know.
inline fn Casting.doubtful_roles(self) -> Roles {
  proved require @vacant == 0
  claim are_roles(@company, result) and @has_all_that_are_behind(result)

  var once: Roles = 0, twice: Roles = 0
  for performer in members(@idle) {
    invariant is_within(_rest.remaining, @idle)
    invariant every role in 0..64 {
      every bottleneck in 0..64 {
        if @is_behind(role, bottleneck) and has(once, role) {
          has(@idle, bottleneck) and not has(_rest.remaining, bottleneck)
        }
      }
    }

    prove every role in 0..64 {
      if has(@company.learned[performer], role) {
        every bottleneck in 0..64 {
          if @is_behind(role, bottleneck) { performer == bottleneck }
        }
      }
    } by {
      bottlenecks_pass_back(self, Role(role), performer)
    }

    twice |= once & @company.learned[performer]
    once |= @company.learned[performer]
  }

  suspects = @company.roles.all() & ~twice
  var safe = ~@absent, doubtful: Roles = 0
  for role in members(suspects) {
    invariant every done in 0..64 {
      if has(suspects, done) and not has(_rest.remaining, done) { not has(safe, @cast[done]) }
    }

    safe = without(safe, @cast[role])
  }

  for role in members(suspects) {
    invariant is_within(_rest.remaining, suspects) and is_within(doubtful, suspects)
    invariant @has_all_that_are_behind(doubtful | _rest.remaining)

    proof only_the_bottleneck_is_safe(self, suspects, safe, role)
    doubtful |= u64((@company.knowers[role] & safe).count_ones() < 2) << role
  }

  doubtful
}

const each_alone = sets_of_one()

fn sets_of_one() -> [Performers; capacity] {
  var sets = [Performers(0); capacity]
  for index in members(masks.first(capacity)) { sets[index] = only(index) }
  sets
}
