// Repairs the casting as people drop out, one at a time.
//
// A casting is a matching of roles to performers. It always fills as many roles as can be filled,
// and gives as few of those as possible to someone other than their usual performer. When a
// performer drops out, a chain of people each step into the last one's role, ending with someone
// who was idle. Taking the cheapest such chain keeps both properties.
import hint
import ./company { Cast, Company, Performer, Performers, Role, Roles }
import ./masks { Index, Mask, capacity, has, members, only, without }
import ./verdict { Shortage, Verdict }

pub type Casting {
  cast: Cast,                 // for the roles that aren't vacant
  role_of: [Role; capacity],  // for the performers who aren't absent or idle
  idle: Performers,
  changed: Roles,  // those whose entry in `cast` isn't their usual performer
  pub readonly absent: Performers,
  pub readonly vacant: Roles,
}

// The cheapest chains for the roles that nobody idle knows. Most repairs need no chain, so these
// are only searched for when one does.
pub type Chains {
  is_searched: Bool = false,
  refillable: Roles = 0,            // the roles that a chain leads to
  successor: Cast = [0; capacity],  // who steps into each of those
}

pub fn Chains.new() -> Chains { Chains {} }

// Returns the cover for one set of absences, or the reason that there is none.
pub fn cover(company: Company, absent: Performers) -> Verdict {
  claim verdict.is_right(company, absent, result)

  // Nobody is moved when nobody is absent.
  claim if absent == 0 { result == :goes_on(company.usual_cast) }

  var casting = Casting.usual(company)
  for performer in members(absent) {
    var chains = Chains.new()
    casting = casting.dropping(company, performer, edit chains)
  }

  verdict.checked(company, absent, casting.proposal(company))
}

pub fn Casting.usual(company: Company) -> Casting {
  var role_of = [Role(0); capacity], idle = company.performers.all()
  for role in members(company.roles.all()) {
    role_of[company.usual_cast[role]] = role
    idle = without(idle, company.usual_cast[role])
  }

  Casting { cast: company.usual_cast, role_of, idle, changed: 0, absent: 0, vacant: 0 }
}

// Returns the casting after one more performer drops out. The chains have to be new, or left from
// an earlier call on this casting.
pub inline fn Casting.dropping(
  self,
  company: Company,
  performer: Performer,
  edit chains: Chains,
) -> Casting {
  require not has(@absent, performer)

  var next = Casting { ..self, absent: @absent | only(performer) }, last = performer
  while not has(@idle, last) {
    role = @role_of[last]
    volunteers = company.knowers[role] & @idle
    if volunteers != 0 {
      last = Performer(volunteers.trailing_zeros())
    } else {
      if not chains.is_searched { chains = @search(company) }
      if not has(chains.refillable, role) {
        next.vacant |= only(role)
        return next
      }

      last = chains.successor[role]
    }

    next.cast[role] = last
    next.role_of[last] = role
    next.changed = without(next.changed, role) | (u64(last != company.usual_cast[role]) << role)
  }

  next.idle = without(@idle, last)
  next
}

// Finds the cheapest chains to all the roles at once, by searching outward from the idle
// performers.
//
// A chain's cost is how many more roles it takes from their usual performers. A link that sends
// someone back to their usual role can lower that, so this is Bellman-Ford, in which a performer is
// visited again whenever their cost drops. Since the casting is the cheapest, no role can be
// refilled for less than 1, which is what someone idle costs. So only the other roles are searched.
//
// The order of the visits decides between chains that cost the same.
simd fn Casting.search(self, company: Company) -> Chains {
  hint.no_inline()

  remote = @remote_roles(company)
  var cost_to_refill = [u8(1); capacity], holders: Performers = 0, helpers: Performers = 0
  for role in members(remote) {
    cost_to_refill[role] = u8.max_value()
    holders |= only(@cast[role])
    helpers |= without(company.knowers[role], @cast[role])
  }

  var chains = Chains { is_searched: true }, wave = helpers & ~holders & ~@absent
  while wave != 0 {
    var next_wave: Performers = 0
    for performer in members(wave) {
      own_role = @role_of[performer]
      cost_to_free = cost_to_refill[own_role] - u8(has(@changed, own_role))
      for role in members(company.learned[performer] & remote) {
        cost = cost_to_free + u8(performer != company.usual_cast[role])
        if cost >= cost_to_refill[role] { continue }

        cost_to_refill[role] = cost
        chains.successor[role] = performer
        chains.refillable |= only(role)
        next_wave |= only(@cast[role])
      }
    }

    wave = next_wave & helpers
  }

  chains
}

// Returns the filled roles that nobody idle knows.
inline fn Casting.remote_roles(self, company: Company) -> Roles {
  company.roles.all() & ~@vacant & ~masks.union_of(company.learned, @idle)
}

pub inline fn Casting.verdict(self, company: Company) -> Verdict {
  claim verdict.is_right(company, @absent, result)

  verdict.checked(company, @absent, @proposal(company))
}

inline fn Casting.proposal(self, company: Company) -> Verdict {
  if @vacant == 0 { :goes_on(@cast) } else { :canceled(@shortage(company)) }
}

// The shortage has every role that some fullest casting would leave vacant, so it doesn't depend on
// which of them this casting did.
pub fn Casting.shortage(self, company: Company) -> Shortage {
  (roles, available) = reach(@vacant, company.knowers, ~@absent, @role_of)
  Shortage { roles, available }
}

// Returns everyone whom some fullest casting would leave idle.
pub fn Casting.spare(self, company: Company) -> Performers {
  reach(@idle, company.learned, company.roles.all(), @cast).0
}

// Follows paths that alternate between an edge and the matching, from the unmatched `start`.
// Returns what they reach on that side, and what they reach on the other, where they keep to
// `allowed`. All of the latter is matched, or the matching could be larger.
inline fn reach(
  start: Mask,
  edges: [Mask; capacity],
  allowed: Mask,
  partner: [Index; capacity],
) -> (Mask, Mask) {
  var near = start, far: Mask = 0, wave = start
  while wave != 0 {
    found = masks.union_of(edges, wave) & allowed & ~far
    far |= found
    wave = 0
    for index in members(found) { wave |= only(partner[index]) }
    near |= wave
  }

  (near, far)
}
