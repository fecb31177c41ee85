// Repairs the casting as people drop out, one at a time.
//
// A casting is a matching of roles to performers. It always fills as many roles as can be filled,
// and gives as few of those as possible to someone other than their usual performer. When a
// performer drops out, a chain of people each step into the last one's role, ending with someone
// who was idle. Taking the cheapest such chain keeps both properties.
import ./company { Cast, Company, Performer, Performers, Role, Roles }
import ./masks { Index, Mask, capacity, has, members, only, without }
import ./verdict { Shortage, Verdict }

pub type Casting {
  cast: Cast,                 // for the roles that aren't vacant
  role_of: [Role; capacity],  // for the performers who aren't absent or idle
  idle: Performers,
  pub readonly absent: Performers,
  pub readonly vacant: Roles,
}

// The cheapest repair for each performer who might drop out next.
pub type Repairs {
  spare: Performers,  // those who can drop out without leaving another role vacant
  successor: Cast,    // who steps into the role of a spare performer
}

// Returns the cover for one set of absences, or the reason that there is none.
pub fn cover(company: Company, absent: Performers) -> Verdict {
  claim verdict.is_right(company, absent, result)

  // Nobody is moved when nobody is absent.
  claim if absent == 0 { result == :goes_on(company.usual_cast) }

  var casting = Casting.usual(company)
  for performer in members(absent) {
    casting = casting.dropping(performer, casting.repairs(company))
  }

  verdict.checked(company, absent, casting.proposal(company))
}

pub fn Casting.usual(company: Company) -> Casting {
  var role_of = [Role(0); capacity], idle = company.performers.all()
  for role in members(company.roles.all()) {
    role_of[company.usual_cast[role]] = role
    idle = without(idle, company.usual_cast[role])
  }

  Casting { cast: company.usual_cast, role_of, idle, absent: 0, vacant: 0 }
}

// Finds the cheapest chains to all the performers at once, by searching outward from the idle ones.
//
// A chain's cost is how many more roles it takes from their usual performers. A link that sends
// someone back to their usual role can lower that, so this is Bellman-Ford, in which a performer is
// visited again whenever their cost drops. No cost is negative, since the casting is the cheapest.
pub fn Casting.repairs(self, company: Company) -> Repairs {
  var repairs = Repairs { spare: @idle, successor: @cast }
  var cost_to_free = [u8(0); capacity]
  var offered_within = [Roles(0); capacity + 1]  // the roles on offer at each cost or less
  var wave = @idle
  while wave != 0 {
    var next_wave: Performers = 0
    for performer in members(wave) {
      base = cost_to_free[performer]
      offers = [(company.usual_role[performer], base), (company.learned[performer], base + 1)]
      for (roles, cost) in offers {
        cheaper = roles & ~offered_within[cost]
        if cheaper == 0 { continue }

        for edit offered in offered_within[cost..] { offered |= cheaper }
        for role in members(cheaper) {
          holder = @cast[role]
          repairs.successor[role] = performer
          cost_to_free[holder] = cost - u8(holder != company.usual_cast[role])
          next_wave |= only(holder)
        }
      }
    }

    repairs.spare |= next_wave
    wave = next_wave
  }

  repairs
}

// Returns the casting after one more performer drops out. The repairs have to be this casting's.
pub inline fn Casting.dropping(self, performer: Performer, repairs: Repairs) -> Casting {
  require not has(@absent, performer)

  var next = Casting { ..self, absent: @absent | only(performer) }
  if not has(repairs.spare, performer) {
    next.vacant |= only(@role_of[performer])
    return next
  }

  var last = performer
  while not has(@idle, last) {
    role = @role_of[last]
    last = repairs.successor[role]
    next.cast[role] = last
    next.role_of[last] = role
  }

  next.idle = without(@idle, last)
  next
}

pub inline fn Casting.verdict(self, company: Company) -> Verdict {
  claim verdict.is_right(company, @absent, result)

  verdict.checked(company, @absent, @proposal(company))
}

inline fn Casting.proposal(self, company: Company) -> Verdict {
  if @vacant == 0 { :goes_on(@cast) } else { :canceled(@shortage(company)) }
}

// The shortage has every role that some fullest casting would leave vacant, so it doesn't depend on
// which of them this casting did.
pub fn Casting.shortage(self, company: Company) -> Shortage {
  (roles, available) = reach(@vacant, company.knowers, ~@absent, @role_of)
  Shortage { roles, available }
}

// Returns everyone whom some fullest casting would leave idle. `repairs` finds the same people, but
// takes longer, since it also finds the cheapest way to free each one.
pub fn Casting.spare(self, company: Company) -> Performers {
  reach(@idle, company.learned, company.roles.all(), @cast).0
}

// Follows paths that alternate between an edge and the matching, from the unmatched `start`.
// Returns what they reach on that side, and what they reach on the other, where they keep to
// `allowed`. All of the latter is matched, or the matching could be larger.
inline fn reach(
  start: Mask,
  edges: [Mask; capacity],
  allowed: Mask,
  partner: [Index; capacity],
) -> (Mask, Mask) {
  var near = start, far: Mask = 0, wave = start
  while wave != 0 {
    found = masks.union_of(edges, wave) & allowed & ~far
    far |= found
    wave = 0
    for index in members(found) { wave |= only(partner[index]) }
    near |= wave
  }

  (near, far)
}
